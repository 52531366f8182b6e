#!/usr/bin/env python3
"""Runs the built program, $PROGRAM, in an empty folder, on the longest show that --length allows.

It takes minutes, so the gate leaves it out. The frames would take 24 GB, so each is removed once
it has been counted.
"""
import os
import subprocess
import sys
from pathlib import Path

sys.path.append(str(Path(__file__).resolve().parent.parent / "test"))
from saved_frames import consume_show

# So many visits make over 2,000 captions, and the film's pace makes a show that has to be cut.
script = "".join(f"predator shark at {minute}:00 for 0:20 from left\n" for minute in range(1, 701))
Path("scene").write_text(script + "~~~~~@~~~~~\n===========\n====mmm====\n")
command = [os.environ["PROGRAM"], "scene", "out", "--screen=400x200", "--frames=99999"]
refused = subprocess.run(command, capture_output=True, text=True)
assert refused.returncode == 2 and "99,999 is the most" in refused.stderr, refused

lines, _ = consume_show(["--frames=99999", "--length=2:18:53"], 400, 200)
assert lines[1] == "99996 frames at scale 36, lasting 2:18:53.", lines
