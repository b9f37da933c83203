#!/usr/bin/env python3
"""Runs each sh block in README.md in turn, and expects it to print the text block after it, if any."""
import os
import pathlib
import re
import shutil
import subprocess

project = pathlib.Path(__file__).resolve().parent.parent
shutil.copytree(project / "example", "example")
os.mkdir("commands")
os.symlink(os.environ["PROGRAM"], "commands/cupplan")
os.environ["PATH"] = os.path.abspath("commands") + os.pathsep + os.environ["PATH"]

blocks = r"```sh\n(.*?)```\n(?:```text\n(.*?)```\n)?"
examples = re.findall(blocks, (project / "README.md").read_text(), re.DOTALL)
for commands, shown in examples:
    result = subprocess.run(["sh", "-ec", commands], capture_output=True, text=True)
    assert (result.returncode, result.stdout, result.stderr) == (0, shown, ""), result

# The week that was shown is the one that was saved, after the first line and the past cup.
week = next(shown for _, shown in examples if shown).splitlines()[1:]
saved = pathlib.Path("course/cups.csv").read_text().splitlines()[2:]
assert len(week) == 7 and saved == [",".join(line.split()[:4]) for line in week], saved
