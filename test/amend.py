#!/usr/bin/env python3
"""Scripts keep revising their parts, so that they change plates, send some to plates that they name, and
withdraw some. Many commands are killed and never run again, while an operator seals plates, half by a
plain rename. In the end, each part has to be on just one drawing, in a version that agrees with every
answer."""
import os
import random
import re
import time
from concurrent.futures import ThreadPoolExecutor
from pathlib import Path

from program import plate, run, submitting

ALLOYS = ["Ti64", "316L", "IN718"]
WITHDRAWN = None


def amend(name):
    """Returns the versions that the part may have now. Each is an alloy and a height."""
    rng = random.Random(name)
    started = time.monotonic()
    plate(*submitting(name, "stick1", height=1))
    usual_seconds = time.monotonic() - started

    possible = {("Ti64", 1)}
    for height in rng.sample(range(2, 99), 12):
        named = None
        if rng.random() < 0.05:
            version, arguments = WITHDRAWN, ["withdraw", name]
        else:
            version = (rng.choice(ALLOYS), height)
            arguments = ["revise", name, f"--alloy={version[0]}", f"--height={height}"]
            arguments.append(f"--outline=stick{rng.randint(1, 4)}")
            if rng.random() < 0.4:
                named = named_plates[name, height] = rng.choice(os.listdir("shop/open") or ["1"])
                arguments.append(f"--plate={named}")

        kill_after = rng.random() * 2 * usual_seconds if rng.random() < 0.5 else None
        done = run(*arguments, kill_after=kill_after)
        code, printed = done.returncode, done.stdout + done.stderr
        if code == 0:
            assert named is None or f"plate={named} " in printed, (name, named, printed)
            possible = {version}
        elif code < 0:
            possible.add(version)
        elif code == 1 and "withdrawn" in printed:
            assert WITHDRAWN in possible, (name, printed)
            return {WITHDRAWN}
        elif named is not None:
            refusal = rf"plate {named}( is empty|: .*(alloy|room))|plate \d+ is sealed"
            assert code == 1 and re.search(refusal, printed), (name, code, printed)
            possible.discard(WITHDRAWN)
        else:
            assert code == 1 and "sealed" in printed, (name, code, printed)
            return possible - {WITHDRAWN}
    return possible


def seal(number, is_by_hand):
    if is_by_hand:
        try:
            os.rename(f"shop/open/{number}", f"shop/sealed/{number}")
        except FileNotFoundError:
            pass  # It has just lost its last part.
    done = run("seal", number)
    if done.returncode == 0:
        drawings[number] = Path(done.stdout.strip()).read_text()
    else:
        assert done.returncode == 1 and "empty" in done.stderr, done


for length in range(1, 5):
    Path(f"stick{length}").write_text("#" * length)
plate("init", "--width=6", "--depth=1", "--clearance=0")
operator = random.Random(1)
drawings = {}
named_plates = {}  # For a part and a height, the plate that this version was sent to.
with ThreadPoolExecutor(6) as pool:
    jobs = {f"p{index}": pool.submit(amend, f"p{index}") for index in range(120)}
    for job in list(jobs.values())[::3]:
        job.result()
        plate("list")
        if numbers := os.listdir("shop/open"):
            seal(operator.choice(numbers), operator.random() < 0.5)

for number in os.listdir("shop/open"):
    seal(number, False)

for name, job in jobs.items():
    drawn = [
        (number, re.search(r"Plate \d+: (\S+)", drawing)[1], int(height))
        for number, drawing in drawings.items()
        for height in re.findall(rf"\. {name}: (\d+) mm", drawing)
    ]
    assert len(drawn) <= 1, f"{name} is drawn as {drawn}"
    assert (drawn[0][1:] if drawn else WITHDRAWN) in job.result(), (name, drawn, job.result())
    for number, _, height in drawn:
        assert named_plates.get((name, height), number) == number, (name, drawn)
    expected = f"plate={drawn[0][0]} status=sealed" if drawn else "was withdrawn"
    found = run("find", name)
    assert expected in found.stdout + found.stderr, found

emptied = len(list(Path("shop/drawn").glob("*/emptied")))
print(f"{len(jobs)} parts on {len(drawings)} drawings, and {emptied} plates were emptied")
