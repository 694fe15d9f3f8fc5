// Runs in the built page, before its own script, for largest.py. With a draft, it edits that and
// walks it as busily as it can. Without one, it saves the sound of the link that it was opened at.
(() => {
  const { draft } = JSON.parse(document.currentScript.dataset.plan);
  const report = {};

  // Each frame is as long as the page allows, and it has no speakers to fall behind.
  delete window.AudioContext;
  let frames = [];
  let now = 0;
  window.requestAnimationFrame = (callback) => frames.push(callback);

  const settle = () => new Promise((resolve) => setTimeout(resolve));
  const find = (selector) => document.querySelector(selector);
  const click = (label) =>
    [...document.querySelectorAll("button")].find((it) => it.textContent.includes(label)).click();
  const press = (code) =>
    find("main").dispatchEvent(new KeyboardEvent("keydown", { code, bubbles: true }));

  async function playFrame() {
    now += 250;
    for (const callback of frames.splice(0)) callback(now);
    await settle();
  }

  async function timed(name, work) {
    const start = performance.now();
    await work();
    report[name] = Math.round(performance.now() - start);
  }

  async function editAndWalk() {
    click("Write a carol");
    await playFrame();
    await timed("edit_ms", async () => {
      find("#tune-1").value = find("#tune-1").value.replace("C4", "D4");
      find("#tune-1").dispatchEvent(new Event("input", { bubbles: true }));
      await playFrame();
    });

    click("Walk this carol");
    await playFrame();
    await timed("walk_ms", async () => {
      for (let frame = 0; !find(".finale"); frame++) {
        press(frame % 9 < 5 ? "ArrowUp" : "ArrowDown");
        await playFrame();
      }
    });
  }

  async function saveSound() {
    const saved = new Promise((resolve) => {
      URL.createObjectURL = (file) => (resolve(file), "#");
    });
    HTMLAnchorElement.prototype.click = () => {};
    await timed("save_ms", async () => {
      click("Save sound");
      report.wav_bytes = (await saved).size;
    });
  }

  async function run() {
    while (!find("main")) await settle();
    report.open_ms = Math.round(performance.now());
    await (draft ? editAndWalk() : saveSound());
    report.query = location.search;
    report.summary = find("hgroup p").textContent;
    report.notes = [...document.querySelectorAll(".note")].map((it) => it.getAttribute("y")).join();
    return JSON.stringify(report);
  }

  if (draft) localStorage.setItem("draft", JSON.stringify(draft));
  run().then(
    (body) => fetch("/report", { method: "POST", body }),
    (error) => fetch("/error", { method: "POST", body: error.stack }),
  );
})();
