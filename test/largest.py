#!/usr/bin/env python3
"""Runs the largest carol that can be written through the built page, in Chromium.

It's edited and walked in one browser, and its link is opened and saved in another. The times are
printed and not judged, since they depend on the machine.
"""

import json
import sys

sys.dont_write_bytecode = True
from speakers import run_in_page

LINE = {"tune": "C4 A5 " * 16, "words": "snow " * 32}
DRAFT = {"title": "é" * 40, "scale": "g_major", "bar_beats": "2", "beat_ms": "1000", "lines": [LINE] * 8}


def visit(plan, query):
    report = json.loads(run_in_page("largest.js", plan, query, last_post="report")["report"])
    print({name: value for name, value in report.items() if name.endswith("_ms")})
    return report


mine = visit({"draft": DRAFT}, "")
print(mine["summary"], "The link has", len(mine["query"]), "characters.")
theirs = visit({}, mine["query"])
assert mine["summary"].endswith(theirs["summary"]) and mine["notes"] == theirs["notes"]

# There are 96 bytes to a millisecond, and the echo takes 2.4 seconds to die away.
assert theirs["wav_bytes"] - 44 - (256_000 + 2400) * 96 in [0, 4], theirs["wav_bytes"]
print("ok: the largest carol can be edited, walked, sent and saved")
