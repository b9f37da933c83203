#!/usr/bin/env python3
"""Plans a green that was scanned every 2 cm with the built program, and checks the time it takes.

Times are the program's own processor time, which other work on the machine hardly changes.
"""
import os
import resource
import subprocess


def write_course():
    """A green of 24 m square that tilts by 1%, and a survey out to 4 m beyond it."""
    os.makedirs("course", exist_ok=True)
    with open("course/cups.csv", "w") as record:
        print("date,green,x,y", file=record)

    with open("course/1.green", "w") as file:
        print("outline\n0 0\n24 0\n24 24\n0 24", file=file)
        print("origin -4 -4\nspacing 0.02\nheights 1601 1601", file=file)
        row = " ".join(f"{50 + 0.0002 * column:.4f}" for column in range(1601))
        for _ in range(1601):
            print(row, file=file)


def seconds_to_plan(radius):
    rules = "--max-slope 3 --edge 3 --recovery-distance 2 --recovery-days 14 --from 2027-05-01"
    command = [os.environ["PROGRAM"], "course", *f"{rules} --slope-radius {radius} --csv".split()]
    before = resource.getrusage(resource.RUSAGE_CHILDREN).ru_utime
    printed = subprocess.run(command, check=True, stdout=subprocess.PIPE, text=True).stdout
    assert printed.startswith("2027-05-01,1,3.0,3.0\n2027-05-02,1,21.0,21.0\n"), printed
    return resource.getrusage(resource.RUSAGE_CHILDREN).ru_utime - before


write_course()
seconds = seconds_to_plan(radius=3)
assert seconds < 10, f"one green took {seconds:.1f} s"
