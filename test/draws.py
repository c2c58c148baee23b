#!/usr/bin/env python3
"""Draws the first sample of one full lot again and again, from copies of the same ledger."""
import collections
import shutil
from pathlib import Path

from stage import letgo, rows

NAMES = [f"{number}.txt" for number in range(500)]
DRAWS = 800

Path("job/originals").mkdir(parents=True)
for name in NAMES:
    Path("job/originals", name).write_text(name)

letgo("init")
letgo("add", "plain", "*")
letgo("convert", "plain", "--version", "v1", "--run", "/bin/cp")
shutil.copytree("job/ledger", "unsampled")

samples = set()
for _ in range(DRAWS):
    shutil.copytree("unsampled", "job/ledger", dirs_exist_ok=True)
    sample = frozenset(row[1] for row in rows("sample", "1"))
    assert len(sample) == 20, sample
    samples.add(sample)

# Nothing in the ledger decides the sample, so nobody can work it out beforehand.
assert len(samples) == DRAWS, len(samples)

# Each file is expected 32 times. A fair draw fails this less than once in a billion runs.
times = collections.Counter(name for sample in samples for name in sample)
assert all(0 < times[name] < 85 for name in NAMES), times
