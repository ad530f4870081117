#!/usr/bin/env python3
"""On the default printer, a batch of discs that fits in rows takes one plate."""
from program import plate, submitting


def disc(diameter):
    span = range(1 - diameter, diameter, 2)
    rows = ["".join("#" if x * x + y * y <= diameter**2 else "." for x in span) for y in span]
    return "\n".join(rows)


for count, diameter in [(4, 110), (9, 80), (16, 60)]:
    shop = f"--shop=discs{diameter}"
    plate(shop, "init")
    for index in range(count):
        receipt = plate(shop, *submitting(f"d{index}", "-", height=20), picture=disc(diameter))
        assert "plate=1 " in receipt, (diameter, receipt)
