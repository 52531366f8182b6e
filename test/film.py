#!/usr/bin/env python3
"""Runs the built program, $PROGRAM, in an empty folder, and reads what it saves."""
import os
import subprocess
from pathlib import Path


def layered_scene(width, water, ground, chambers):
    """Bands of sand and mud, with a chamber for each (left, top, width, height)."""
    rows = [["~"] * width for _ in range(water)]
    rows += [[".="[y // 6 % 2]] * width for y in range(ground)]
    rows[water - 1][width // 2] = "@"
    rows[water + 3][width // 2] = "#"
    for left, top, across, down in chambers:
        for row in rows[water + top : water + top + down]:
            row[left : left + across] = [{".": "s", "=": "m"}[c] for c in row[left : left + across]]
    return "\n".join("".join(row) for row in rows)


def film(drawing, folder, frames, scale):
    """Checks a finished film's files, and returns them by name."""
    Path("scene").write_text("predator shark at 3:00 for 0:40 from left\n" + drawing)
    command = [os.environ["PROGRAM"], "scene", folder, f"--frames={frames}", f"--scale={scale}"]
    printed = subprocess.run(command, check=True, capture_output=True, text=True).stdout
    assert printed.endswith("The burrow is finished.\n"), printed

    files = {path.name: path.read_bytes() for path in Path(folder).iterdir()}
    names = [f"frame-{number:05}.ppm" for number in range(1, frames + 1)]
    assert sorted(files) == ["diary.txt"] + names

    sizes = set()
    for name in names:
        magic, size, depth, pixels = files[name].split(b"\n", 3)
        width, height = map(int, size.split())
        assert (magic, depth, len(pixels)) == (b"P6", b"255", 3 * width * height)
        assert width == scale * drawing.index("\n")
        sizes.add(size)
    assert len(sizes) == 1

    diary = files["diary.txt"].decode()
    assert "The lookout spots a shark" in diary and "Repairs are done" in diary
    counts = [line.split() for line in diary.splitlines()[-3:]]
    for line, (material, symbols) in zip(counts, [("sand", ".s"), ("mud", "=m"), ("stone", "#")]):
        drawn = str(sum(drawing.count(symbol) for symbol in symbols))
        assert line == [material, drawn, drawn], line
    return files


small = layered_scene(48, 12, 16, [(8, 7, 7, 3), (30, 12, 8, 3)])
assert film(small, "first", 24, 8) == film(small, "again", 24, 8)

# This fills a high-definition screen.
large = layered_scene(240, 45, 90, [(30, 25, 30, 10), (110, 55, 30, 10), (180, 35, 30, 10)])
film(large, "large", 3, 8)

# A tank may be 8,192 pixels wide, and no wider.
Path("wide").write_text(f"{'~' * 32}\n{'~' * 15}@{'~' * 16}\n{'=' * 32}\n{'=' * 14}mm{'=' * 16}\n")
command = [os.environ["PROGRAM"], "wide", "widest", "--frames=1", "--scale=256"]
printed = subprocess.run(command, check=True, capture_output=True, text=True).stdout
assert printed == "0:26 The burrow is finished.\n", printed
assert Path("widest/frame-00001.ppm").read_bytes().startswith(b"P6\n8192 ")
