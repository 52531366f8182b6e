"""A helper for the scripts whose shows are too large to keep on the disk."""
import os
import subprocess
import time
from pathlib import Path


def consume_show(options, width, height):
    """Makes a show of the file "scene", and checks and removes each frame as soon as it's saved.

    Returns the printed lines and the last frame's pixels.
    """
    command = [os.environ["PROGRAM"], "scene", "out", f"--screen={width}x{height}", *options]
    header = f"P6\n{width} {height}\n255\n".encode()
    count = 0
    with subprocess.Popen(command, stdout=subprocess.PIPE, text=True) as program:
        while True:
            has_ended = program.poll() is not None
            path = Path(f"out/frame-{count + 1:05}.ppm")
            if path.exists():
                frame = path.read_bytes()
                path.unlink()
                count += 1
                assert frame.startswith(header) and len(frame) == len(header) + 3 * width * height
            elif has_ended:
                break
            else:
                time.sleep(0.01)
        lines = program.stdout.read().splitlines()

    assert program.returncode == 0 and os.listdir("out") == ["diary.txt"]
    assert len(lines) == 2 and lines[1].startswith(f"{count} frames "), (count, lines)
    return lines, frame[len(header) :]
