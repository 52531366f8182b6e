#!/usr/bin/env python3
"""Runs the built program, $PROGRAM, on the largest screen, and on the edges of what fits."""
import os
import subprocess
import time
from pathlib import Path

STRIP_BLUE = bytes.fromhex("10222e")


def show(drawing, width, height):
    """Checks the size of each frame, and returns the printed lines and the last frame's pixels.

    A frame can take 25 MB, so each is removed once it has been read.
    """
    Path("scene").write_text(drawing)
    command = [os.environ["PROGRAM"], "scene", "out", f"--screen={width}x{height}", "--frames=1"]
    header = f"P6\n{width} {height}\n255\n".encode()
    count = 0
    with subprocess.Popen(command, stdout=subprocess.PIPE, text=True) as program:
        while True:
            has_ended = program.poll() is not None
            path = Path(f"out/frame-{count + 1:05}.ppm")
            if path.exists():
                frame = path.read_bytes()
                path.unlink()
                count += 1
                assert frame.startswith(header) and len(frame) == len(header) + 3 * width * height
            elif has_ended:
                break
            else:
                time.sleep(0.01)
        lines = program.stdout.read().splitlines()

    assert program.returncode == 0 and os.listdir("out") == ["diary.txt"]
    assert len(lines) == 2 and lines[1].startswith(f"{count} frames "), lines
    return lines, frame[len(header) :]


# A small tank stops at scale 256, in the middle of the 1,836 rows above the strip.
lines, pixels = show("~@~\n===\n", 3840, 2160)
assert lines[1] == "120 frames at scale 256, lasting 0:10.", lines
rows = [pixels[3 * 3840 * y : 3 * 3840 * (y + 1)] for y in range(1836)]
assert [y for y, row in enumerate(rows) if row != STRIP_BLUE * 3840] == list(range(662, 1174))
inside = [x for x in range(3840) if rows[1000][3 * x : 3 * x + 3] != STRIP_BLUE]
assert inside == list(range(1536, 2304))

# The largest drawing that the smallest screen takes.
lines, _ = show("@" + "~" * 399 + "\n" + ("=" * 400 + "\n") * 163, 400, 200)
assert lines[1] == "120 frames at scale 1, lasting 0:10.", lines

# A strip may leave room for the tank, but not for a label or a whole ring.
lines, _ = show("~@~\n=m=\n", 2400, 218)
assert " frames at scale 1, " in lines[1], lines
