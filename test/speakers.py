#!/usr/bin/env python3
"""Listens to the built page's real speakers, in Chromium, and compares them with the screen.

The other tests stop at the Speakers port. This one measures the samples that come out behind it,
through a walk with bends, a lantern, muting and a pause, and then through slow starts, slow
speakers and interruptions. ear.js plays each of those and records it.
"""

import array
import cmath
import html
import http.server
import json
import math
import operator
import os
import pathlib
import queue
import re
import shutil
import subprocess
import sys
import tempfile
import threading

SAMPLE_RATE = 25_600  # The browser renders 128 samples at a time, which is then 5 ms.
FRAME_MS = 20
LENGTH_MS = 15_000

MUTE_MS, UNMUTE_MS, PAUSE_MS, INTERRUPT_MS, RESUME_MS = 7000, 8000, 9000, 12_000, 12_200
STEPS = [
    {"at": 0, "click": "Silent Night"},
    # The tenor has been pressed down once by now, and this hop keeps it there for the lantern.
    {"at": 2000, "press": "ArrowRight"},
    {"at": 4000, "press": "ArrowDown"},
    {"at": 4500, "press": "ArrowUp"},
    {"at": 5500, "press": "ArrowUp"},
    {"at": MUTE_MS, "click": "Mute"},
    {"at": UNMUTE_MS, "click": "Unmute"},
    {"at": PAUSE_MS, "click": "Pause"},
    {"at": INTERRUPT_MS, "interrupt": True},
    {"at": RESUME_MS, "click": "Walk on"},
]


def record(steps, length_ms, query=""):
    plan = {"sampleRate": SAMPLE_RATE, "frameMs": FRAME_MS, "lengthMs": length_ms, "steps": steps}
    return run_in_page("ear.js", plan, query, last_post="frames")


def run_in_page(script, plan, query, last_post):
    """Serves the site with a script in it, opens it, and returns what the script posts."""
    site = pathlib.Path(os.environ["SITE"])
    tag = f'<script src="/{script}" data-plan="{html.escape(json.dumps(plan))}"></script>'
    page = (site / "index.html").read_text().replace("<title>", tag + "<title>", 1)

    # The page's own policy needn't let it post anything.
    page = re.sub('<meta http-equiv="Content-Security-Policy"[^>]*>', "", page)
    posts = queue.Queue()

    class Handler(http.server.BaseHTTPRequestHandler):
        def do_GET(self):
            if self.path == "/" + query:
                self.reply("text/html", page.encode())
            elif self.path == "/" + script:
                self.reply("text/javascript", (pathlib.Path(__file__).parent / script).read_bytes())
            elif self.path.endswith(".js"):
                self.reply("text/javascript", (site / self.path[1:]).read_bytes())
            else:
                self.send_error(404)

        def do_POST(self):
            body = self.rfile.read(int(self.headers["Content-Length"]))
            self.reply("text/plain", b"")
            posts.put((self.path[1:], body))

        def reply(self, content_type, body):
            self.send_response(200)
            self.send_header("Content-Type", content_type)
            self.end_headers()
            self.wfile.write(body)

        def log_message(self, *_):
            pass

    server = http.server.ThreadingHTTPServer(("127.0.0.1", 0), Handler)
    threading.Thread(target=server.serve_forever, daemon=True).start()
    with tempfile.TemporaryDirectory(ignore_cleanup_errors=True) as profile:
        browser = open_chromium(f"http://127.0.0.1:{server.server_port}/{query}", profile)

        def report_exit():
            posts.put(("error", f"Chromium exited with {browser.wait()}".encode()))

        threading.Thread(target=report_exit, daemon=True).start()
        try:
            posted = {}
            while last_post not in posted:
                name, body = posts.get(timeout=300)
                if name == "error":
                    sys.exit(f"The walk couldn't be recorded: {body.decode()}")
                posted[name] = body
            return posted
        finally:
            browser.terminate()
            browser.wait()


def open_chromium(address, profile):
    names = [os.environ.get("CHROME"), os.environ.get("CHROME_PATH"), "chromium", "google-chrome"]
    program = next((name for name in names if name and shutil.which(name)), None)
    if program is None:
        sys.exit("This needs Chromium, on PATH or named by CHROME_PATH.")

    flags = ["--headless", "--window-size=1280,800", "--disable-background-networking"]
    if os.environ.get("STET_NO_BROWSER_SANDBOX") == "1":
        flags.append("--no-sandbox")
    return subprocess.Popen(
        [program, *flags, f"--user-data-dir={profile}", address],
        stdout=subprocess.DEVNULL,
        stderr=subprocess.DEVNULL,
    )


class Walk:
    """What was seen and heard. Its times are milliseconds of sound, which stop in an interruption."""

    def __init__(self, posted):
        self.sides = [array.array("f", posted[side]) for side in ["left", "right"]]
        frames = json.loads(posted["frames"])
        self.frames = [frame for frame in frames if frame["is_playing"]]
        self.silent_frames = [frame for frame in frames if not frame["is_playing"]]

    def samples(self, start_ms, end_ms):
        span = slice(round(start_ms * SAMPLE_RATE / 1000), round(end_ms * SAMPLE_RATE / 1000))
        return [side[span] for side in self.sides]

    def peak(self, start_ms, end_ms):
        return max(max(map(abs, side)) for side in self.samples(start_ms, end_ms))

    def strength(self, hertz, start_ms):
        """How strong one frequency is over 100 ms. The echo may cancel it in one channel."""
        count = SAMPLE_RATE // 10
        turn = -2j * math.pi * hertz / SAMPLE_RATE

        # Fading the ends keeps a note that's over 20 Hz away from counting.
        wave = [(1 - math.cos(math.tau * at / count)) * cmath.exp(turn * at) for at in range(count)]
        sides = self.samples(start_ms, start_ms + 100)
        return sum(abs(sum(map(operator.mul, side, wave))) for side in sides) / count

    def chord(self, time_ms):
        """The frequencies that the four sounding ribbons are drawn at."""
        # Silent Night opens with the bass on C3 and the soprano on G4, which is 11 steps higher.
        bass, _, _, soprano = (ribbon["y"] for ribbon in self.frames[0]["ribbons"])
        ribbons = self.frames[time_ms // FRAME_MS]["ribbons"]
        return [white_key(7 + 11 * (bass - ribbon["y"]) / (bass - soprano)) for ribbon in ribbons]


def white_key(step):
    assert abs(step - round(step)) < 0.01, f"a ribbon is between two notes, at step {step}"
    octave, letter = divmod(round(step), 7)
    return [65.406, 73.416, 82.407, 87.307, 97.999, 110.0, 123.471][letter] * 2**octave


# A voice measures about 0.06, and a note that nobody sings under 0.01.
SUNG, UNSUNG = 0.02, 0.01

# The choir's first note is due a frame and 121 ms after the click, and a beat comes every 400 ms.
FIRST_NOTE_MS = FRAME_MS + 121
BEAT_MS = 400


def beats(start_ms, end_ms):
    """When each beat begins that lies wholly between these times, before the pause."""
    return [at for at in range(FIRST_NOTE_MS, end_ms - BEAT_MS, BEAT_MS) if at >= start_ms]


def check_the_sound_starts_as_the_ribbons_do(walk):
    assert walk.peak(0, FIRST_NOTE_MS - 1) == 0
    assert walk.peak(FIRST_NOTE_MS, FIRST_NOTE_MS + 20) > 0.05
    moving = next(frame for frame in walk.frames if frame["ribbons"][0]["left"] < -0.5)
    assert 0 <= moving["played_ms"] - FIRST_NOTE_MS < FRAME_MS


def check_each_sounding_ribbon_shows_under_the_wren(walk):
    for frame in walk.frames:
        for ribbon in frame["ribbons"]:
            assert ribbon["is_shown"] and ribbon["left"] <= 0.1 and ribbon["right"] >= -0.1, frame


def check_each_ribbon_is_heard_all_through_its_beats(walk):
    for at in beats(0, MUTE_MS) + beats(UNMUTE_MS, PAUSE_MS):
        for hertz in walk.chord(at + BEAT_MS // 2):
            for start in [at + 60, at + BEAT_MS - 100]:
                assert walk.strength(hertz, start) > SUNG, (hertz, start)


def check_no_note_comes_early_or_stays_late(walk):
    growths = []
    for at in beats(BEAT_MS, MUTE_MS):
        before, after = walk.chord(at - BEAT_MS // 2), walk.chord(at + BEAT_MS // 2)
        for hertz in before + after:
            growth = walk.strength(hertz, at + 60) / walk.strength(hertz, at - 100)
            if stands_out(hertz, before):
                growths.append((growth, hertz, at))
            elif stands_out(hertz, after):
                growths.append((1 / growth, hertz, at))

    # Each note is more than twice as strong on its own side of the beat. The rest is the echo.
    assert len(growths) >= 10 and min(growths)[0] > 2, growths


def stands_out(hertz, chord):
    """Whether a note is below the loudest of the echo, and clear of a chord and its overtones."""
    return hertz < 350 and all(abs(hertz - n * note) > 20 for note in chord for n in range(1, 6))


def check_muting_silences_it(walk):
    assert walk.peak(MUTE_MS + 200, UNMUTE_MS) < 0.001


def check_a_pause_leaves_only_the_echo(walk):
    for hertz in walk.chord(PAUSE_MS)[:2]:
        assert walk.strength(hertz, PAUSE_MS + 100) < UNSUNG, hertz
    assert walk.peak(PAUSE_MS + 2800, INTERRUPT_MS) < 0.001


def check_the_choir_comes_back_after_an_interruption(walk):
    assert len(walk.frames) * FRAME_MS == LENGTH_MS - (RESUME_MS - INTERRUPT_MS)
    for start in [INTERRUPT_MS + 60, INTERRUPT_MS + 2500]:
        for hertz in walk.chord(start):
            assert walk.strength(hertz, start) > SUNG, (hertz, start)


def check_a_lantern_rings_as_it_lights(walk):
    lit_ms = next(frame["played_ms"] for frame in walk.frames if frame["lit"])
    bell = 4 * walk.chord(lit_ms)[1]
    assert walk.strength(bell, lit_ms) > walk.strength(bell, lit_ms - 100) + SUNG


def check_the_wrens_singer_is_brought_forward(walk):
    # The wren is on the tenor for the first chord, and on the bass from 4 seconds.
    def bass_over_tenor(start):
        bass, tenor, _, _ = walk.chord(start)
        return walk.strength(bass, start) / walk.strength(tenor, start)

    assert bass_over_tenor(300) < 0.8 and bass_over_tenor(4300) > 1.25


def test_a_slow_start_leaves_the_first_note_as_long_as_its_ribbon():
    paused = [{"at": 0, "click": "Silent Night"}, {"at": 20, "click": "Pause"}]
    for query, earlier, button in [
        ("", [], "Silent Night"),
        ("", paused, "Walk on"),
        ("?carol=silent_night", [], "Sing it"),
    ]:
        # Building the hall's echo can take 200 ms on a slow device.
        for busy_ms in [60, 200, 400]:
            steps = earlier + [{"at": 20 * len(earlier), "click": button, "busy_ms": busy_ms}]
            length_ms = first_note_ms(Walk(record(steps, 2000, query)))
            assert 0 <= length_ms - 3 * BEAT_MS <= FRAME_MS, (button, busy_ms, length_ms)


def test_the_picture_waits_for_slow_speakers():
    for query, button in [("", "Silent Night"), ("?carol=silent_night", "Sing it")]:
        for reported_ms, delay_ms in [(250, 250), (900, 500), (-40, 0)]:
            steps = [{"at": 0, "click": button, "delay_ms": reported_ms}]
            length_ms = first_note_ms(Walk(record(steps, 2400, query)), delay_ms)
            assert 0 <= length_ms - 3 * BEAT_MS <= FRAME_MS, (button, reported_ms, length_ms)


def test_the_last_chord_ends_on_time_through_slow_speakers():
    # We Three Kings ends with a singer on G3, and its first note is due 140 ms after the click.
    end_ms = 140 + 99 * 420
    steps = [{"at": 0, "click": "Sing it", "delay_ms": 500}]
    walk = Walk(record(steps, end_ms + 600, "?carol=three_kings"))
    assert walk.strength(196.0, end_ms - 100) > SUNG and walk.strength(196.0, end_ms + 60) < UNSUNG


def first_note_ms(walk, delay_ms=0):
    """How long it is from hearing the first sound to the frame that shows the tune's second note."""
    began_ms = delay_ms + next(at for at in range(2000) if walk.peak(at, at + 1) > 0)
    heights = [(it["played_ms"], it["tune_y"]) for it in walk.frames if it["played_ms"] > began_ms]
    return next(at for at, y in heights if y != heights[0][1]) - began_ms


def test_nothing_is_sung_unheard_while_the_browser_takes_the_sound_away():
    for query, start, restart in [
        ("", "Silent Night", "Walk on"),
        ("?carol=silent_night", "Sing it", "Sing it"),
    ]:
        # These are before the first note, in the middle of it, and with the next one on its way.
        for at in [60, 600, 1280]:
            steps = [
                {"at": 0, "click": start},
                {"at": at, "interrupt": True},
                {"at": at + 1500, "click": restart},
            ]
            walk = Walk(record(steps, at + 2000, query))
            _, first, *later = walk.silent_frames
            assert all(frame == first for frame in later), (start, at)
            assert walk.peak(at + 400, at + 500) > 0.05, (start, at)


def test_the_key_that_types_m_mutes_on_a_french_keyboard():
    # Stet's own test steps only have a US keyboard. There, this key types a semicolon.
    steps = [
        {"at": 0, "click": "Silent Night"},
        {"at": 400, "press": "Semicolon", "key": ";"},
        {"at": 800, "press": "Semicolon", "key": "m"},
        {"at": 1200, "press": "Semicolon", "key": "m"},
    ]
    walk = Walk(record(steps, 1600))
    assert walk.peak(700, 800) > 0.05
    assert walk.peak(1100, 1200) < 0.001
    assert walk.peak(1500, 1600) > 0.05


if __name__ == "__main__":
    # Each check_ is given the same long walk, and each test_ records its own.
    heard = Walk(record(STEPS, LENGTH_MS))
    for name, function in list(globals().items()):
        kind, _, title = name.partition("_")
        if kind in ["check", "test"]:
            function(heard) if kind == "check" else function()
            print("ok:", title.replace("_", " "))
