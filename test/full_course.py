#!/usr/bin/env python3
"""Plans a year for a full course with the built program, and checks each printed position.

The course has 18 greens, with 200 corners each, a height for every 10 cm, and ten years of cups.
The check uses the formulas that the files were made from, and nothing of the planner's.
"""
import datetime
import math
import os
import subprocess

FIRST = datetime.date(2027, 1, 1)
DAYS = 365
GREENS = range(1, 19)


def corners(green):
    for index in range(200):
        angle = index * math.tau / 200
        reach = 12 + 2 * math.cos(2 * angle + green) + math.sin(3 * angle)
        yield round(reach * math.cos(angle), 3), round(reach * math.sin(angle), 3)


def height(x, y):
    """A gentle tilt, with a bank of 10% from y = 2 to y = 4."""
    return 50 + 0.01 * x + 0.1 * min(max(y - 2, 0), 2)


def is_surveyed(x, y):
    return math.hypot(x + 3, y + 3) > 1.5


def write_green(green):
    steps = [step / 10 for step in range(-160, 161)]
    with open(f"course/{green}.green", "w") as file:
        print("outline", *(f"{x} {y}" for x, y in corners(green)), sep="\n", file=file)
        print("origin -16 -16\nspacing 0.1\nheights 321 321", file=file)
        for y in steps:
            print(*(f"{height(x, y):.4f}" if is_surveyed(x, y) else "?" for x in steps), file=file)


def distance_to_side(point, start, end):
    point, start, end = complex(*point), complex(*start), complex(*end)
    along = min(max(((point - start) / (end - start)).real, 0), 1)
    return abs(start + along * (end - start) - point)


def past_cup(age):
    return round(6 * math.cos(age), 2), round(6 * math.sin(age * 1.7), 2)


os.mkdir("course")
with open("course/cups.csv", "w") as record:
    print("date,green,x,y", file=record)
    for green in GREENS:
        write_green(green)
        for age in range(1, 3651):
            print(FIRST - datetime.timedelta(age), green, *past_cup(age), sep=",", file=record)

rules = "--max-slope 3 --edge 3 --recovery-distance 2 --recovery-days 14"
command = [os.environ["PROGRAM"], "course", *f"{rules} --from {FIRST} --days {DAYS} --csv".split()]
printed = subprocess.run(command, check=True, stdout=subprocess.PIPE, text=True).stdout
rows = [line.split(",") for line in printed.splitlines()]
assert len(rows) == DAYS * len(GREENS)

for green in GREENS:
    outline = list(corners(green))
    sides = list(zip(outline, outline[1:] + outline[:1]))
    cups = [past_cup(age) for age in range(14, 0, -1)]
    for day, row in enumerate(rows[green - 1 :: len(GREENS)]):
        assert row[:2] == [str(FIRST + datetime.timedelta(day)), str(green)], row
        x, y = cup = float(row[2]), float(row[3])
        angle = math.atan2(y, x)
        assert math.hypot(x, y) < 12 + 2 * math.cos(2 * angle + green) + math.sin(3 * angle), row
        assert min(distance_to_side(cup, *side) for side in sides) > 3 - 1e-9, row
        assert y <= 1 or y >= 5, row
        assert math.hypot(x + 3, y + 3) >= 2.5, row
        assert all(math.dist(cup, old) > 2 - 1e-9 for old in cups[-14:]), row
        cups.append(cup)

    assert len(set(cups)) > 300, f"green {green} reuses too many spots"
