#!/usr/bin/env python3
"""Real processes submit and pin parts at once, while an operator seals plates, some by a plain
rename. Some submissions are killed and sent again. The drawings are then checked cell by cell."""
import os
import random
import re
from concurrent.futures import ThreadPoolExecutor
from xml.etree import ElementTree

from program import plate, run, submitting

SVG = "{http://www.w3.org/2000/svg}"
SIDE = 40
rng = random.Random(1)


def make_part(name):
    width, depth, thickness = rng.randint(2, 14), rng.randint(2, 14), rng.randint(1, 6)
    cells = {(x, y) for x in range(width) for y in range(depth) if min(x, y) < thickness}
    with open(name, "w") as file:
        for y in range(depth):
            print("".join("#" if (x, y) in cells else "." for x in range(width)), file=file)
    return {
        "name": name,
        "cells": cells,
        "alloy": rng.choice(["Ti64", "316L"]),
        "height": rng.randint(5, 90),
        "clearance": rng.choice([1, 1, 2]),
        "is_pinned": rng.random() < 0.2,
        "kill_after": rng.random() * 0.03 if rng.random() < 0.3 else None,
    }


def submit(part):
    arguments = submitting(part["name"], part["name"], part["height"], part["alloy"])
    arguments.append(f"--clearance={part['clearance']}")
    if part["kill_after"] is not None:
        run(*arguments, kill_after=part["kill_after"])
    line = plate(*arguments)
    if part["is_pinned"]:
        pin = run("pin", part["name"])
        assert pin.returncode == 0 or (pin.returncode == 1 and "is sealed" in pin.stderr), pin
        line += " " + pin.stdout
    return dict(field.split("=") for field in line.split())


def seal(number):
    if int(number) % 2 == 0:
        os.rename(f"shop/open/{number}", f"shop/sealed/{number}")
    return ElementTree.parse(plate("seal", number))


def drawn_cells(path):
    rects = [map(int, rect) for rect in re.findall(r"M(\d+) (\d+)H(\d+)V(\d+)", path.get("d"))]
    return {(x, y) for x1, y1, x2, y2 in rects for x in range(x1, x2) for y in range(y1, y2)}


def laid(cells, degrees, left, top):
    for _ in range(degrees // 90):
        cells = {(-y, x) for x, y in cells}
    least_x, least_y = min(x for x, _ in cells), min(y for _, y in cells)
    return {(x - least_x + left, y - least_y + top) for x, y in cells}


def check_drawing(number, drawing):
    paths = drawing.findall(f".//{SVG}path[{SVG}title]")
    shapes = [(path[0].text, drawn_cells(path)) for path in paths]
    accepted = [name for name, receipt in receipts.items() if receipt["plate"] == number]
    assert sorted(name for name, _ in shapes) == sorted(accepted), f"plate {number}'s parts"

    for name, cells in shapes:
        part, receipt = parts[name], receipts[name]
        assert part["alloy"] in drawing.find(SVG + "text").text, f"{name}'s alloy"
        assert all(0 <= x < SIDE and 0 <= y < SIDE for x, y in cells), f"{name} is off the plate"
        turns = [laid(part["cells"], degrees, 0, 0) for degrees in (0, 90, 180, 270)]
        assert laid(cells, 0, 0, 0) in turns, f"{name}'s shape"
        if receipt["pinned"] == "yes":
            spot = [int(receipt[key]) for key in ["turn", "x", "y"]]
            assert cells == laid(part["cells"], *spot), f"{name} was pinned, and moved"

        steps = range(-part["clearance"], part["clearance"] + 1)
        margin = {(x + dx, y + dy) for x, y in cells for dx in steps for dy in steps}
        for other, other_cells in shapes:
            assert other == name or margin.isdisjoint(other_cells), f"{other} is too near {name}"


plate("init", f"--width={SIDE}", f"--depth={SIDE}", "--clearance=1")
parts = {f"p{index}": make_part(f"p{index}") for index in range(200)}
drawings = {}
with ThreadPoolExecutor(8) as pool:
    jobs = {name: pool.submit(submit, part) for name, part in parts.items()}
    for job in list(jobs.values())[30::30]:
        busy = job.result()["plate"]
        if busy not in drawings:
            drawings[busy] = seal(busy)

receipts = {name: job.result() for name, job in jobs.items()}
for number in os.listdir("shop/open"):
    drawings[number] = seal(number)

assert {receipt["plate"] for receipt in receipts.values()} == set(drawings)
for number, drawing in drawings.items():
    check_drawing(number, drawing)

rearranged = sum(receipt["moved"] != "0" for receipt in receipts.values())
print(f"{len(parts)} parts on {len(drawings)} plates, with {rearranged} rearrangements")
