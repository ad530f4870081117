#!/usr/bin/env python3
"""Scripts that submit at once all plan the same spot, so most have to search again. That mustn't
cost much more than submitting one after another, even when a full plate is slow to rule out."""
import fcntl
import os
import resource
import time
from pathlib import Path

from program import output, plate, start, submitting

RADIUS = 45
SCRIPTS = 16


def cpu_seconds():
    usage = resource.getrusage(resource.RUSAGE_CHILDREN)
    return usage.ru_utime + usage.ru_stime


def submit_together(names):
    """Holds the second plate's lock until they have all planned their spot on it."""
    folder = os.open("shop/open/2", os.O_RDONLY)
    fcntl.flock(folder, fcntl.LOCK_EX)
    processes = [start(*submitting(name, "disc")) for name in names]
    deadline = time.monotonic() + 200
    while not all(os.path.exists(f"shop/parts/{name}/last.json") for name in names):
        assert time.monotonic() < deadline, "a search never ended"
        time.sleep(0.01)
    os.close(folder)
    return [output(process) for process in processes]


span = range(-RADIUS, RADIUS + 1)
rows = ["".join("#" if x * x + y * y <= RADIUS**2 else "." for x in span) for y in span]
Path("disc").write_text("\n".join(rows))
plate("init", "--width=800", "--depth=800")
assert any("plate=2 " in plate(*submitting(f"p{index}", "disc")) for index in range(100))

spent = cpu_seconds()
for index in range(4):
    plate(*submitting(f"alone{index}", "disc"))
in_turn = (cpu_seconds() - spent) / 4 * SCRIPTS

spent = cpu_seconds()
receipts = submit_together([f"together{index}" for index in range(SCRIPTS)])
at_once = cpu_seconds() - spent

assert all("plate=2 " in receipt for receipt in receipts)
print(f"{SCRIPTS} submissions take {in_turn:.1f} s of CPU in turn, and {at_once:.1f} s at once")
assert at_once < 3 * in_turn
