#!/usr/bin/env python3
"""Runs the built program, $PROGRAM, in an empty folder, on the longest show that --length allows.

It takes minutes, so the gate leaves it out. The frames would take 24 GB, so each is removed once
it has been counted.
"""
import os
import subprocess
import time
from pathlib import Path

# So many visits make over 2,000 captions, and the film's pace makes a show that has to be cut.
script = "".join(f"predator shark at {minute}:00 for 0:20 from left\n" for minute in range(1, 701))
Path("scene").write_text(script + "~~~~~@~~~~~\n===========\n====mmm====\n")
command = [os.environ["PROGRAM"], "scene", "out", "--screen=400x200", "--frames=99999"]
refused = subprocess.run(command, capture_output=True, text=True)
assert refused.returncode == 2 and "99,999 is the most" in refused.stderr, refused

count = 0
with subprocess.Popen(command + ["--length=2:18:53"], stdout=subprocess.PIPE, text=True) as program:
    while True:
        has_ended = program.poll() is not None
        path = Path(f"out/frame-{count + 1:05}.ppm")
        if path.exists():
            assert path.stat().st_size == len("P6\n400 200\n255\n") + 3 * 400 * 200
            path.unlink()
            count += 1
        elif has_ended:
            break
        else:
            time.sleep(0.01)
    lines = program.stdout.read().splitlines()

assert program.returncode == 0 and os.listdir("out") == ["diary.txt"]
assert count == 99_996 and lines[1] == "99996 frames at scale 36, lasting 2:18:53.", (count, lines)
