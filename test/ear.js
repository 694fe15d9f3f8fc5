// Runs in the built page, before its own script, for speakers.py. It plays a walk, and posts what
// was on the screen at each frame, and every sample that reached the speakers.
//
// The page gets an AudioContext that renders a frame's worth of sound at a time, so the picture and
// the sound keep exact step on a machine of any speed. Everything else is the browser's own.
(() => {
  const { sampleRate, frameMs, lengthMs, steps } = JSON.parse(document.currentScript.dataset.plan);
  const voices = ["bass", "tenor", "alto", "soprano"];

  let audio = null;

  // Until a step gives one, the browser has no report of how late its speakers are.
  let delaySeconds;

  window.AudioContext = class extends OfflineAudioContext {
    // As on a phone, there's no sound until the page asks, and an interruption takes it away again.
    isAllowed = false;
    playedMs = 0;

    constructor() {
      super(2, (sampleRate * (lengthMs + frameMs)) / 1000, sampleRate);
      audio = this;
    }

    get state() {
      return this.isAllowed ? "running" : "suspended";
    }

    get outputLatency() {
      return delaySeconds;
    }

    async resume() {
      this.isAllowed = true;
    }

    async playFrame() {
      this.playedMs += frameMs;

      // The browser rounds this up to a block of samples, and a frame is a whole number of those.
      const stopped = this.suspend((this.playedMs - 1) / 1000);
      if (this.rendered) super.resume();
      else this.rendered = this.startRendering();
      await stopped;
    }

    async finish() {
      super.resume();
      return await this.rendered;
    }
  };

  let waiting = new Map();
  let requests = 0;
  window.requestAnimationFrame = (callback) => (waiting.set(++requests, callback), requests);
  window.cancelAnimationFrame = (request) => waiting.delete(request);

  const settle = () => new Promise((resolve) => setTimeout(resolve));

  async function drawFrame(timeMs) {
    const callbacks = waiting;
    waiting = new Map();
    for (const callback of callbacks.values()) callback(timeMs);
    await settle();
  }

  function take({ click, press, key, interrupt, delay_ms }) {
    if (delay_ms !== undefined) delaySeconds = delay_ms / 1000;
    if (interrupt) audio.isAllowed = false;
    if (click) {
      const nameOf = (button) => button.ariaLabel ?? button.textContent;
      [...document.querySelectorAll("button")].find((it) => nameOf(it).includes(click)).click();
    }

    for (const type of press ? ["keydown", "keyup"] : []) {
      const event = new KeyboardEvent(type, { code: press, key, bubbles: true, cancelable: true });
      document.querySelector("main").dispatchEvent(event);
    }
  }

  // Where each sounding ribbon's bright edge really is, after the style sheets have had their say.
  function look() {
    if (document.querySelector(".finale")) return {};
    const wrenX = document.querySelector(".wren").getScreenCTM().e;
    const ribbons = voices.map((voice) => {
      const edge = document.querySelector(`.${voice} .sounding .edge`);
      const box = edge.getBoundingClientRect();
      const isShown = edge.checkVisibility({ opacityProperty: true, visibilityProperty: true });
      return { y: box.y, left: box.left - wrenX, right: box.right - wrenX, is_shown: isShown };
    });

    return { ribbons, lit: document.querySelectorAll(".lantern.lit").length };
  }

  const tuneHeight = () => document.querySelector(".soprano .sounding")?.getBoundingClientRect().y;

  const post = (path, body) => fetch(path, { method: "POST", body });

  async function play() {
    while (!document.querySelector("button")) await settle();
    const frames = [];
    for (let timeMs = 0; timeMs < lengthMs; timeMs += frameMs) {
      for (const step of steps.filter((it) => it.at === timeMs)) take(step);
      await settle();

      // A step that keeps the page busy holds up its frame, which still has the time that it began.
      const slow = steps.find((it) => it.at <= timeMs && timeMs <= it.at + it.busy_ms);
      if (!slow) await drawFrame(timeMs);
      else if (timeMs === slow.at + slow.busy_ms) await drawFrame(slow.at);

      frames.push({ ...look(), tune_y: tuneHeight(), played_ms: audio.playedMs, is_playing: audio.isAllowed });
      if (audio.isAllowed) await audio.playFrame();
    }

    if (!audio.rendered) throw new Error("the page never asked for its sound to start");
    const sound = await audio.finish();
    await post("/left", sound.getChannelData(0));
    await post("/right", sound.getChannelData(1));
    await post("/frames", JSON.stringify(frames));
  }

  addEventListener("load", () => play().catch((error) => post("/error", error.stack)));
})();
