#!/usr/bin/env python3
"""Runs the built program, $PROGRAM, on the largest screen, and on the edges of what fits."""
from pathlib import Path

from saved_frames import consume_show

STRIP_BLUE = bytes.fromhex("10222e")


def show(drawing, width, height):
    Path("scene").write_text(drawing)
    return consume_show(["--frames=1"], width, height)


# A small tank stops at scale 256, in the middle of the 1,836 rows above the strip.
lines, pixels = show("~@~\n===\n", 3840, 2160)
assert lines[1] == "120 frames at scale 256, lasting 0:10.", lines
rows = [pixels[3 * 3840 * y : 3 * 3840 * (y + 1)] for y in range(1836)]
assert [y for y, row in enumerate(rows) if row != STRIP_BLUE * 3840] == list(range(662, 1174))
inside = [x for x in range(3840) if rows[1000][3 * x : 3 * x + 3] != STRIP_BLUE]
assert inside == list(range(1536, 2304))

# The largest drawing that the smallest screen takes.
lines, _ = show("@" + "~" * 399 + "\n" + ("=" * 400 + "\n") * 163, 400, 200)
assert lines[1] == "120 frames at scale 1, lasting 0:10.", lines

# A strip may leave room for the tank, but not for a label or a whole ring.
lines, _ = show("~@~\n=m=\n", 2400, 218)
assert " frames at scale 1, " in lines[1], lines
