#!/usr/bin/env python3
"""On the default printer, a batch of discs that fits in rows takes one plate."""
import os
import subprocess


def plate(*arguments, picture=""):
    command = [os.environ["PROGRAM"], *arguments]
    done = subprocess.run(command, input=picture, capture_output=True, text=True, timeout=120)
    assert done.returncode == 0, (arguments, done.stderr)
    return done.stdout


def disc(diameter):
    span = range(1 - diameter, diameter, 2)
    rows = ["".join("#" if x * x + y * y <= diameter**2 else "." for x in span) for y in span]
    return "\n".join(rows)


for count, diameter in [(4, 110), (9, 80), (16, 60)]:
    shop = f"--shop=discs{diameter}"
    plate(shop, "init")
    for index in range(count):
        options = ["--height=20", "--alloy=Ti64", "--due=2027-03-15"]
        receipt = plate(shop, "submit", f"d{index}", "-", *options, picture=disc(diameter))
        assert "plate=1 " in receipt, (diameter, receipt)
