#!/usr/bin/env python3
"""Runs the README's example, which has to print what's shown there."""
import os
import re
import subprocess
from pathlib import Path

README = Path(__file__).resolve().parent.parent / "README.md"


def comparable(text):
    """The time differs, and a row whose last column is empty ends with a tab."""
    return re.sub(r"\d{4}-\S+Z", "TIME", text).replace("\t\n", "\n")


Path("bin").mkdir()
Path("bin/letgo").symlink_to(os.environ["PROGRAM"])
os.environ["PATH"] = f"{Path.cwd()}/bin:{os.environ['PATH']}"

example = "".join(re.findall(r"```console\n(.*?)```", README.read_text(), re.DOTALL))
steps = [step.split("\n", 1) for step in re.split(r"^\$ ", example, flags=re.MULTILINE)[1:]]
assert ["letgo job retire", "lot 1: retired 2 of 2 originals\n"] in steps, steps
for line, shown in steps:
    ended = subprocess.run(line, shell=True, capture_output=True, text=True)
    assert (ended.returncode, ended.stderr) == (0, ""), ended
    assert comparable(ended.stdout) == comparable(shown), ended
