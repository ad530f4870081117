#!/usr/bin/env python3
"""Holds a plate's real flock, to see what the commands do without it and what they wait for."""
import fcntl
import os
import time
from pathlib import Path

from program import finish, output, plate, start, submitting


def wait_for(path):
    deadline = time.monotonic() + 50
    while not os.path.exists(path):
        assert time.monotonic() < deadline, f"{path} never appeared"
        time.sleep(0.01)


Path("peg").write_text("#")
plate("init")
plate(*submitting("a", "peg"))
saved = Path("shop/open/1/plate.json").read_text()

# A shared lock only keeps out those who ask for an exclusive one.
folder = os.open("shop/open/1", os.O_RDONLY)
fcntl.flock(folder, fcntl.LOCK_SH)

# Neither the search nor the rename needs the lock.
submission = start(*submitting("b", "peg"))
wait_for("shop/parts/b/last.json")
sealing = start("seal", "1")
wait_for("shop/sealed/1")

# Saving and drawing both wait for it.
time.sleep(0.5)
assert submission.poll() is None and sealing.poll() is None
assert os.listdir("shop/sealed/1") == ["plate.json"]

os.close(folder)
assert "plate=2 " in output(submission)
drawing = Path(output(sealing)).read_text()
assert "<title>a</title>" in drawing and "<title>b</title>" not in drawing
assert Path("shop/sealed/1/plate.json").read_text() == saved

# A revision that waits for the other plate is refused if its own is sealed meanwhile.
plate(*submitting("c", "peg"))
plate("revise", "c", "--alloy=316L")
folder = os.open("shop/open/3", os.O_RDONLY)
fcntl.flock(folder, fcntl.LOCK_SH)
revision = start("revise", "b", "--alloy=316L")
time.sleep(0.5)
assert revision.poll() is None and len(plate("list").splitlines()) == 3
os.rename("shop/open/2", "shop/sealed/2")

os.close(folder)
assert finish(revision).returncode == 1
drawing = Path(plate("seal", "2")).read_text()
assert "Ti64" in drawing and "<title>b</title>" in drawing

# Revisions that go opposite ways don't wait for each other if a plate is renumbered between them.
for attempt in range(6):
    os.environ["PLATE_SHOP"] = shop = f"renumbered{attempt}"
    plate("init")
    for name, alloy in [("a", "A"), ("b", "A"), ("y", "Q"), ("z", "Q")]:
        plate(*submitting(name, "peg", alloy=alloy))
    folder = os.open(f"{shop}/open/2", os.O_RDONLY)
    fcntl.flock(folder, fcntl.LOCK_SH)
    first = start("revise", "a", "--alloy=Q", "--plate=2")
    time.sleep(0.3)
    os.rename(f"{shop}/open/1", f"{shop}/open/3")
    second = start("revise", "z", "--alloy=A", "--plate=3")
    time.sleep(0.3)

    os.close(folder)
    assert "plate=2 status=open" in output(first) and "plate=3 status=open" in output(second)
