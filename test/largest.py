#!/usr/bin/env python3
"""Runs each command on the largest plate, with the largest and the most intricate outlines."""
import json
import os
import resource
from pathlib import Path

from program import plate, submitting

SIDE = 2000


def submit(name, rows):
    return plate(*submitting(name, "-", height=10000, due="9999-12-31"), picture="\n".join(rows))


def stripes(width):
    """Diagonal lines, in which no two cells share an edge."""
    return [("#..." * SIDE)[y % 4 :][:width] for y in range(SIDE)]


plate("init", f"--width={SIDE}", f"--depth={SIDE}", "--clearance=0", "--max-height=10000")
assert "plate=1 " in submit("slab", ["#" * SIDE] * SIDE)
assert "plate=2 " in submit("stripes", stripes(SIDE))
assert "plate=2 " in submit("between", stripes(SIDE - 1))
assert "plate=3 " in submit("n" * 200, ["#" * 5] * 5)
assert "pinned=yes" in plate("pin", "between")
assert "pinned=no" in plate("unpin", "between")
assert len(plate("list").splitlines()) == 4
assert "<title>between</title>" in plate("draw", "2")
plate("seal", "2")
assert "plate=2 status=sealed" in plate("find", "stripes")

# The longest name and the largest outlines are revised, change plates and are withdrawn.
assert "plate=3 " in plate("revise", "n" * 200, "--alloy=316L")
assert "plate=4 " in submit("comb", stripes(SIDE))
assert "plate=4 " in submit("teeth", stripes(SIDE - 1))
assert "plate=4 " in plate("revise", "teeth", "--outline=-", picture="\n".join(stripes(SIDE - 2)))
assert "plate=4 " in plate("revise", "n" * 200, "--alloy=Ti64", "--outline=-", picture="#")
assert "plate=5 " in plate("revise", "n" * 200, "--alloy=IN718")
assert "plate=5 " in plate("revise", "comb", "--alloy=IN718")
assert "plate=4 " in plate("revise", "n" * 200, "--alloy=Ti64", "--plate=4")
assert "plate=5 " in plate("revise", "teeth", "--alloy=IN718", "--plate=5")
for name in ["n" * 200, "comb", "teeth"]:
    assert "status=withdrawn" in plate("withdraw", name)
assert len(plate("list").splitlines()) == 2

# A plate with more parts than a process may have open files is put back, renumbered and sealed.
os.environ["PLATE_SHOP"] = "many"
plate("init", "--width=40", "--depth=40", "--max-height=10000", "--clearance=0")
submit("p0", ["#"])
saved = json.loads(Path("many/open/1/plate.json").read_text())
first = saved["parts"].pop()
del first["part"]["serial"]  # As older versions left it, which makes every part doubtful.
for index in range(1600):
    part = {**first["part"], "name": f"p{index}"}
    spot = {**first["spot"], "x": index % 40, "y": index // 40}
    saved["parts"].append({**first, "part": part, "spot": spot})
    os.makedirs(f"many/parts/p{index}", exist_ok=True)
    Path(f"many/parts/p{index}/last.json").write_text('{"plate":1}')
Path("many/open/1/plate.json").write_text(json.dumps(saved))
os.rename("many/open/1", "many/sealed/7")
resource.setrlimit(resource.RLIMIT_NOFILE, (1024, 1024))
assert plate("draw", "7").count("<title>") == 1600
assert Path(plate("seal", "7")).exists()
