#!/usr/bin/env python3
"""Opens plans with far more boxes than anyone would draw in the built program, $PROGRAM, saves
them as they are and scaled, and checks the coordinates in the file."""
import fcntl
import json
import math
import os
import pty
import random
import struct
import subprocess
import termios
import time
from fractions import Fraction

SHAPES = [("Banner", 3, 1, 35, 30), ("Tile", 1, 1, 10, 5), ("Phone", 9, 16, 80, 12), ("Card", 1200, 630, 50, 20)]


def crowded_plan(width, height, marks, largest_share):
    rng = random.Random(len(marks))
    side = int(height * largest_share)
    boxes = [
        {
            "name": f"Box {number}",
            "mark": mark,
            "area": {
                "x": rng.randrange(width - side),
                "y": rng.randrange(height - side),
                "width": rng.randint(1, side),
                "height": rng.randint(1, side),
            },
        }
        for number, mark in enumerate(marks)
    ]
    shapes = [
        {"name": name, "ratio": {"width": a, "height": b}, "headline_percent": {"width": c, "height": d}}
        for name, a, b, c, d in SHAPES
    ]
    return {"photo": {"width": width, "height": height}, "boxes": boxes, "shapes": shapes}


def with_exceptions(plan):
    """Has every shape make an exception for every box, listed last box first."""
    rng = random.Random(0)
    for shape in plan["shapes"]:
        shape["exceptions"] = [
            {"box": box["name"], "mark": "trim" if box["mark"] == "keep" else rng.choice(["whole", "leave_out"])}
            for box in reversed(plan["boxes"])
        ]
    return plan


def open_and_save(plan, keys=""):
    with open("plan.json", "w") as file:
        json.dump(plan, file)

    keyboard, terminal = pty.openpty()
    fcntl.ioctl(terminal, termios.TIOCSWINSZ, struct.pack("4H", 24, 80, 0, 0))
    program = subprocess.Popen([os.environ["PROGRAM"], "plan.json"], stdin=terminal, stdout=terminal)
    os.close(terminal)
    screen = b""
    while b"Not yet saved" not in screen:
        screen += os.read(keyboard, 4096)

    os.write(keyboard, f"{keys}sq".encode())
    try:
        while os.read(keyboard, 4096):
            pass
    except OSError:
        pass  # On Linux, this is how a read says that the program has closed the terminal.

    assert program.wait() == 0
    with open("plan.json") as file:
        return json.load(file)


def pixels(rect):
    return rect["width"] * rect["height"]


def shared_pixels(a, b):
    across = min(a["x"] + a["width"], b["x"] + b["width"]) - max(a["x"], b["x"])
    down = min(a["y"] + a["height"], b["y"] + b["height"]) - max(a["y"], b["y"])
    return max(across, 0) * max(down, 0)


def check(saved, expects_crops):
    assert len(saved["shapes"]) == len(SHAPES)
    for shape in saved["shapes"]:
        assert ("crop" in shape) == expects_crops == (not shape["in_the_way"]), shape
        if not expects_crops:
            continue

        crop, ratio, headline = shape["crop"], shape["ratio"], shape.get("headline")
        assert shared_pixels(crop, {"x": 0, "y": 0, **saved["photo"]}) == pixels(crop)
        assert crop["width"] * ratio["height"] == crop["height"] * ratio["width"]
        assert not headline or shared_pixels(crop, headline) == pixels(headline)
        exceptions = {each["box"]: each["mark"] for each in shape.get("exceptions", [])}
        for box in saved["boxes"]:
            area, mark = box["area"], exceptions.get(box["name"], box["mark"])
            allowed = {"keep": [pixels(area)], "leave_out": [0], "whole": [0, pixels(area)]}
            if mark == "trim":
                x, y = area["x"] + area["width"] // 2, area["y"] + area["height"] // 2
                assert shared_pixels(crop, {"x": x, "y": y, "width": 1, "height": 1}) == 1, (shape, box)
            else:
                assert shared_pixels(crop, area) in allowed[mark], (shape, box)
            assert not headline or shared_pixels(headline, area) == 0, (shape, box)


def check_scaled(plan, saved):
    assert len(saved["boxes"]) == len(plan["boxes"])
    for given, box in zip(plan["boxes"], saved["boxes"]):
        assert (box["name"], box["mark"]) == (given["name"], given["mark"])
        before, after = given["area"], box["area"]
        for start, side in [("x", "width"), ("y", "height")]:
            change = Fraction(saved["photo"][side], plan["photo"][side])
            assert after[start] == math.floor(before[start] * change), (given, box)
            assert after[start] + after[side] == math.ceil((before[start] + before[side]) * change), (given, box)

    for given, shape in zip(plan["shapes"], saved["shapes"]):
        assert shape["exceptions"] == given["exceptions"][::-1], shape


for title, plan, expects_crops in [
    ("small whole boxes", crowded_plan(6000, 4000, ["whole"] * 300, 0.005), True),
    ("large whole boxes", crowded_plan(6000, 4000, ["whole"] * 300, 0.1), True),
    ("the largest photograph", crowded_plan(10**9, 10**9, ["whole", "leave_out"] * 150, 0.03), True),
    ("boxes that clash", crowded_plan(6000, 4000, ["keep", "leave_out", "whole"] * 100, 0.05), False),
    ("one thing to keep", crowded_plan(6000, 4000, ["leave_out", "whole"] * 150 + ["keep"], 0.15), False),
    ("an exception for every box", with_exceptions(crowded_plan(6000, 4000, ["whole"] * 299 + ["keep"], 0.02)), True),
    ("trims that clash", with_exceptions(crowded_plan(6000, 4000, ["keep", "whole"] * 150, 0.05)), False),
]:
    started = time.monotonic()
    saved = open_and_save(plan)
    check(saved, expects_crops)
    for given, shape in zip(plan["shapes"], saved["shapes"]):
        assert shape.get("exceptions", []) == given.get("exceptions", [])[::-1], shape
    print(f"{title}: {time.monotonic() - started:.2f} s")

for photo, (width, height) in [
    ((6000, 4000), (2560, 1707)),
    ((6000, 4000), (10**9, 666_666_667)),
    ((1024, 683), (10**9, 666_666_667)),
    ((10**9, 10**9), (10**9 - 1, 10**9 - 1)),
]:
    started = time.monotonic()
    plan = with_exceptions(crowded_plan(*photo, ["whole"] * 299 + ["keep"], 0.02))
    saved = open_and_save(plan, f"c{width}x{height}\r")
    assert saved["photo"] == {"width": width, "height": height}
    check(saved, expects_crops=True)
    check_scaled(plan, saved)
    print(f"scaled from {photo[0]} wide to {width}: {time.monotonic() - started:.2f} s")
