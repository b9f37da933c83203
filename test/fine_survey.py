#!/usr/bin/env python3
"""Plans greens that were scanned every 2 cm with the built program, and checks the time it takes.

On any ground, the time may grow with the slope radius, but not with the number of squares inside it.
Times are the program's own processor time. Other work on the machine can still double that or more
for a run, but can't shorten it, so each time is the least of several runs.
"""
import os
import resource
import subprocess

RUNS = 5

# Each kind of ground has a height for each column, and the x at which it stops being fit for a cup.
GROUNDS = {
    "gentle": (lambda column: f"{50 + 0.0002 * column:.4f}", 28),
    "half steep": (lambda column: f"{50 + 0.002 * max(column - 800, 0):.4f}", 12),
    "half unsurveyed": (lambda column: "?" if column > 800 else "50", 12),
}


def write_course(height):
    """A green of 24 m square, and a survey out to 4 m beyond it."""
    os.makedirs("course", exist_ok=True)
    with open("course/cups.csv", "w") as record:
        print("date,green,x,y", file=record)

    with open("course/1.green", "w") as file:
        print("outline\n0 0\n24 0\n24 24\n0 24", file=file)
        print("origin -4 -4\nspacing 0.02\nheights 1601 1601", file=file)
        row = " ".join(height(column) for column in range(1601))
        for _ in range(1601):
            print(row, file=file)


def seconds_to_plan(radius, greatest_x):
    rules = "--max-slope 3 --edge 3 --recovery-distance 2 --recovery-days 14 --from 2027-05-01"
    command = [os.environ["PROGRAM"], "course", *f"{rules} --slope-radius {radius} --csv".split()]
    before = resource.getrusage(resource.RUSAGE_CHILDREN).ru_utime
    printed = subprocess.run(command, check=True, stdout=subprocess.PIPE, text=True).stdout

    # The first two cups go in opposite corners of the usable ground.
    assert printed.startswith(f"2027-05-01,1,3.0,3.0\n2027-05-02,1,{greatest_x},21.0\n"), printed
    return resource.getrusage(resource.RUSAGE_CHILDREN).ru_utime - before


for name, (height, ends_at) in GROUNDS.items():
    write_course(height)
    runs = [
        [seconds_to_plan(radius, min(21.0, ends_at - radius)) for radius in (0.3, 3.0)]
        for _ in range(RUNS)
    ]
    narrow, wide = map(min, zip(*runs))
    report = f"{name} ground took {narrow:.1f} s at 0.3 m, and {wide:.1f} s at 3 m"
    print(report)
    assert wide < 10 and wide < 10 * narrow, report
