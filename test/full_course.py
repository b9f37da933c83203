#!/usr/bin/env python3
"""Plans a year for a full course with the built program, and checks each printed position.

The course has 18 greens, with 200 corners each, a height for every 10 cm, and ten years of cups.
It's planned with and without --rotate, and the rotated plan's sheet is checked against its cups.
Then it's planned with cups left in play on Sundays and Mondays.
The check uses the formulas that the files were made from, and nothing of the planner's.
"""
import calendar
import datetime
import math
import os
import subprocess

FIRST = datetime.date(2027, 1, 1)
DAYS = 365
GREENS = range(1, 19)
THIRDS = ["front", "middle", "back"]


def corners(green):
    for index in range(200):
        angle = index * math.tau / 200
        reach = 12 + 2 * math.cos(2 * angle + green) + math.sin(3 * angle)
        yield round(reach * math.cos(angle), 3), round(reach * math.sin(angle), 3)


def approach(green):
    return round(1000 * math.cos(green), 3), round(1000 * math.sin(green), 3)


def height(x, y):
    """A gentle tilt, with a bank of 10% from y = 2 to y = 4."""
    return 50 + 0.01 * x + 0.1 * min(max(y - 2, 0), 2)


def is_surveyed(x, y):
    return math.hypot(x + 3, y + 3) > 1.5


def write_green(green):
    steps = [step / 10 for step in range(-160, 161)]
    with open(f"course/{green}.green", "w") as file:
        print("outline", *(f"{x} {y}" for x, y in corners(green)), sep="\n", file=file)
        print("approach", *approach(green), file=file)
        print("origin -16 -16\nspacing 0.1\nheights 321 321", file=file)
        for y in steps:
            print(*(f"{height(x, y):.4f}" if is_surveyed(x, y) else "?" for x in steps), file=file)


def distance_to_side(point, start, end):
    point, start, end = complex(*point), complex(*start), complex(*end)
    along = min(max(((point - start) / (end - start)).real, 0), 1)
    return abs(start + along * (end - start) - point)


def past_cup(age):
    return round(6 * math.cos(age), 2), round(6 * math.sin(age * 1.7), 2)


os.mkdir("course")
with open("course/cups.csv", "w") as record:
    print("date,green,x,y", file=record)
    for green in GREENS:
        write_green(green)
        for age in range(1, 3651):
            print(FIRST - datetime.timedelta(age), green, *past_cup(age), sep=",", file=record)


def plan(options):
    rules = "--max-slope 3 --edge 3 --recovery-distance 2 --recovery-days 14"
    arguments = f"course {rules} --from {FIRST} --days {DAYS} {options}".split()
    command = [os.environ["PROGRAM"], *arguments]
    return subprocess.run(command, check=True, stdout=subprocess.PIPE, text=True).stdout.splitlines()


def check_limits(green, rows, days_off=()):
    assert len(rows) == DAYS * len(GREENS)
    outline = list(corners(green))
    sides = list(zip(outline, outline[1:] + outline[:1]))
    cups = [past_cup(age) for age in range(14, 0, -1)]
    for day, row in enumerate(rows[green - 1 :: len(GREENS)]):
        assert row[:2] == [str(FIRST + datetime.timedelta(day)), str(green)], row
        x, y = cup = float(row[2]), float(row[3])
        angle = math.atan2(y, x)
        assert math.hypot(x, y) < 12 + 2 * math.cos(2 * angle + green) + math.sin(3 * angle), row
        assert min(distance_to_side(cup, *side) for side in sides) > 3 - 1e-9, row
        assert y <= 1 or y >= 5, row
        assert math.hypot(x + 3, y + 3) >= 2.5, row
        others = cups[-14:]
        if (FIRST + datetime.timedelta(day)).weekday() in days_off:
            assert cup == cups[-1], row
            while others[-1] == cup:
                others.pop()

        assert all(math.dist(cup, old) > 2 - 1e-9 for old in others), row
        cups.append(cup)

    assert len(set(cups)) > 300 * (7 - len(days_off)) / 7, f"green {green} reuses too many spots"


def check_sheet(green, rows, sheet):
    # The green is turned so that play is along the real axis, with the golfer's left above it.
    heading = complex(*approach(green))
    turn = abs(heading) / heading
    outline = [complex(*corner) * turn for corner in corners(green)]
    front = min(corner.real for corner in outline)
    depth = max(corner.real for corner in outline) - front
    for day in range(DAYS):
        index = day * len(GREENS) + green - 1
        row, cells = rows[index], sheet[index].split()
        cup = complex(float(row[2]), float(row[3])) * turn
        meetings = [
            (start + (end - start) * (cup - start).real / (end - start).real - cup).imag
            for start, end in zip(outline, outline[1:] + outline[:1])
            if (start.real < cup.real) != (end.real < cup.real)
        ]
        side, hand = min((max(meetings), "L"), (-min(meetings), "R"))
        third = THIRDS[int(3 * (cup.real - front) / depth)]
        distances = [f"{metres:.2f}" for metres in (depth, cup.real - front, side)]
        assert cells[:7] == [*row[:2], third, *distances, hand], (row, cells)

        due = THIRDS[(green - 1 + day) % 3]
        assert cells[7:10] == ([] if third == due else [due, "is", "due,"]), cells


plain, rotated = ([line.split(",") for line in plan(f"{mode} --csv")] for mode in ("", "--rotate"))
sheet = plan("--rotate --sheet")[1:]
assert len(sheet) == len(rotated)
with_days_off = [line.split(",") for line in plan("--leave sun,mon --csv")]
for green in GREENS:
    check_limits(green, plain)
    check_limits(green, rotated)
    check_limits(green, with_days_off, (calendar.SUNDAY, calendar.MONDAY))
    check_sheet(green, rotated, sheet)
