#!/usr/bin/env python3
"""Runs each command on the largest plate, with the largest and the most intricate outlines."""
import os
import subprocess

SIDE = 2000


def plate(*arguments, picture=""):
    command = [os.environ["PROGRAM"], *arguments]
    done = subprocess.run(command, input=picture, capture_output=True, text=True, timeout=120)
    assert done.returncode == 0, (arguments, done.stderr)
    return done.stdout


def submit(name, rows):
    options = ["--height=10000", "--alloy=Ti64", "--due=9999-12-31"]
    return plate("submit", name, "-", *options, picture="\n".join(rows))


def stripes(width):
    """Diagonal lines, in which no two cells share an edge."""
    return [("#..." * SIDE)[y % 4 :][:width] for y in range(SIDE)]


plate("init", f"--width={SIDE}", f"--depth={SIDE}", "--clearance=0", "--max-height=10000")
assert "plate=1 " in submit("slab", ["#" * SIDE] * SIDE)
assert "plate=2 " in submit("stripes", stripes(SIDE))
assert "plate=2 " in submit("between", stripes(SIDE - 1))
assert "plate=3 " in submit("n" * 200, ["#" * 5] * 5)
assert "pinned=yes" in plate("pin", "between")
assert "pinned=no" in plate("unpin", "between")
assert len(plate("list").splitlines()) == 4
assert "<title>between</title>" in plate("draw", "2")
plate("seal", "2")
assert "plate=2 status=sealed" in plate("find", "stripes")

# The longest name and the largest outlines are revised, change plates and are withdrawn.
assert "plate=3 " in plate("revise", "n" * 200, "--alloy=316L")
assert "plate=4 " in submit("comb", stripes(SIDE))
assert "plate=4 " in submit("teeth", stripes(SIDE - 1))
assert "plate=4 " in plate("revise", "teeth", "--outline=-", picture="\n".join(stripes(SIDE - 2)))
assert "plate=4 " in plate("revise", "n" * 200, "--alloy=Ti64", "--outline=-", picture="#")
assert "plate=5 " in plate("revise", "n" * 200, "--alloy=IN718")
assert "plate=5 " in plate("revise", "comb", "--alloy=IN718")
assert "plate=4 " in plate("revise", "n" * 200, "--alloy=Ti64", "--plate=4")
assert "plate=5 " in plate("revise", "teeth", "--alloy=IN718", "--plate=5")
for name in ["n" * 200, "comb", "teeth"]:
    assert "status=withdrawn" in plate("withdraw", name)
assert len(plate("list").splitlines()) == 2
