#!/usr/bin/env python3
"""Scripts keep sending the same parts, while an operator takes plates out of the shop, many after a
seal that was killed. In the end, each part has to be on just one of the archived drawings."""
import os
import random
import re
import time
from concurrent.futures import ThreadPoolExecutor
from pathlib import Path

from program import plate, run, submitting

NAMES = [f"p{index}" for index in range(40)]
rng = random.Random(1)
deadline = time.monotonic() + 200


def send_until_archived(name):
    while time.monotonic() < deadline:
        done = run(*submitting(name, "peg"))
        if done.returncode != 0:
            assert done.returncode == 1 and "archived" in done.stderr, done
            return re.search(r"plate (\d+)", done.stderr)[1]
    raise AssertionError(f"{name} was never archived")


def seal_and_take_out(number, to):
    os.rename(f"shop/open/{number}", f"shop/sealed/{number}")
    run("seal", number, kill_after=rng.random() * 0.02 if rng.random() < 0.7 else None)
    os.rename(f"shop/sealed/{number}", to)


Path("peg").write_text("#")
plate("init", "--width=2", "--depth=1", "--clearance=0")
os.mkdir("archive")
taken_out = []
with ThreadPoolExecutor(4) as pool:
    jobs = {name: pool.submit(send_until_archived, name) for name in NAMES}
    while not all(job.done() for job in jobs.values()):
        for number in os.listdir("shop/open"):
            folder = Path(f"archive/{len(taken_out)}")
            seal_and_take_out(number, folder)
            taken_out.append((number, folder / "layout.svg"))
        time.sleep(0.001)

drawn = [(number, file.read_text()) for number, file in taken_out if file.exists()]
assert len({number for number, _ in drawn}) == len(drawn), "a number was used again"
for name, job in jobs.items():
    numbers = [number for number, drawing in drawn if f"<title>{name}</title>" in drawing]
    assert numbers == [job.result()], f"{name} is on the drawings of plates {numbers}"

print(f"{len(drawn)} plates were archived, and {len(taken_out) - len(drawn)} had no drawing")
