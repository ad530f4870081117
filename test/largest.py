#!/usr/bin/env python3
"""Runs each command on the largest plate, with the largest and the most intricate outlines."""
import os
import subprocess

SIDE = 2000


def plate(*arguments, picture=""):
    command = [os.environ["PROGRAM"], *arguments]
    done = subprocess.run(command, input=picture, capture_output=True, text=True, timeout=120)
    assert done.returncode == 0, (arguments, done.stderr)
    return done.stdout


def submit(name, rows):
    options = ["--height=10000", "--alloy=Ti64", "--due=9999-12-31"]
    return plate("submit", name, "-", *options, picture="\n".join(rows))


def stripes(width):
    """Diagonal lines, in which no two cells share an edge."""
    return [("#..." * SIDE)[y % 4 :][:width] for y in range(SIDE)]


plate("init", f"--width={SIDE}", f"--depth={SIDE}", "--clearance=0", "--max-height=10000")
assert "plate=1 " in submit("slab", ["#" * SIDE] * SIDE)
assert "plate=2 " in submit("stripes", stripes(SIDE))
assert "plate=2 " in submit("between", stripes(SIDE - 1))
assert "plate=3 " in submit("n" * 200, ["#" * 5] * 5)
assert "pinned=yes" in plate("pin", "between")
assert "pinned=no" in plate("unpin", "between")
assert len(plate("list").splitlines()) == 4
assert "<title>between</title>" in plate("draw", "2")
plate("seal", "2")
assert "plate=2 status=sealed" in plate("find", "stripes")
