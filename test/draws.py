#!/usr/bin/env python3
"""Draws the first sample of one full lot again and again, from copies of the same ledger."""
import collections
import os
import shutil
import subprocess
from pathlib import Path

NAMES = [f"{number}.txt" for number in range(500)]
DRAWS = 800


def letgo(*arguments):
    command = [os.environ["PROGRAM"], "job", *arguments]
    return subprocess.run(command, check=True, stdout=subprocess.PIPE, text=True).stdout


Path("job/originals").mkdir(parents=True)
for name in NAMES:
    Path("job/originals", name).write_text(name)

letgo("init")
letgo("add", "plain", "*")
letgo("convert", "plain", "--version", "v1", "--run", "/bin/cp")
shutil.copytree("job/ledger", "unsampled")

samples = set()
for _ in range(DRAWS):
    shutil.copytree("unsampled", "job/ledger", dirs_exist_ok=True)
    sample = frozenset(line.split("\t")[1] for line in letgo("sample", "1").splitlines()[1:])
    assert len(sample) == 20, sample
    samples.add(sample)

# Nothing in the ledger decides the sample, so nobody can work it out beforehand.
assert len(samples) == DRAWS, len(samples)

# Each file is expected 32 times. A fair draw fails this less than once in a billion runs.
times = collections.Counter(name for sample in samples for name in sample)
assert all(0 < times[name] < 85 for name in NAMES), times
