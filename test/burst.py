#!/usr/bin/env python3
"""Scripts that submit at once all plan the same spot, so most have to search again. That mustn't
cost much more than submitting one after another, even when a full plate is slow to rule out."""
import fcntl
import os
import resource
import subprocess
import time
from pathlib import Path

PROGRAM = os.environ["PROGRAM"]
RADIUS = 45
SCRIPTS = 16


def submit(name):
    options = ["--height=10", "--alloy=Ti64", "--due=2027-03-15"]
    command = ["timeout", "300", PROGRAM, "submit", name, "disc", *options]
    return subprocess.Popen(command, stdout=subprocess.PIPE, text=True)


def output(process):
    printed, _ = process.communicate()
    assert process.returncode == 0, process.args
    return printed


def cpu_seconds():
    usage = resource.getrusage(resource.RUSAGE_CHILDREN)
    return usage.ru_utime + usage.ru_stime


def submit_together(names):
    """Holds the second plate's lock until they have all planned their spot on it."""
    folder = os.open("shop/open/2", os.O_RDONLY)
    fcntl.flock(folder, fcntl.LOCK_EX)
    processes = [submit(name) for name in names]
    deadline = time.monotonic() + 200
    while not all(os.path.exists(f"shop/parts/{name}/last.json") for name in names):
        assert time.monotonic() < deadline, "a search never ended"
        time.sleep(0.01)
    os.close(folder)
    return [output(process) for process in processes]


span = range(-RADIUS, RADIUS + 1)
rows = ["".join("#" if x * x + y * y <= RADIUS**2 else "." for x in span) for y in span]
Path("disc").write_text("\n".join(rows))
subprocess.run([PROGRAM, "init", "--width=800", "--depth=800"], check=True)
assert any("plate=2 " in output(submit(f"p{index}")) for index in range(100))

start = cpu_seconds()
for index in range(4):
    output(submit(f"alone{index}"))
in_turn = (cpu_seconds() - start) / 4 * SCRIPTS

start = cpu_seconds()
receipts = submit_together([f"together{index}" for index in range(SCRIPTS)])
at_once = cpu_seconds() - start

assert all("plate=2 " in receipt for receipt in receipts)
print(f"{SCRIPTS} submissions take {in_turn:.1f} s of CPU in turn, and {at_once:.1f} s at once")
assert at_once < 3 * in_turn
