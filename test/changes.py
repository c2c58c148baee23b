#!/usr/bin/env python3
"""Changes one byte among four full lots, and keeps the file's size and times as they were."""
import os
from pathlib import Path

from stage import accept_every_lot, letgo, rows

NAMES = [f"{number:04}.txt" for number in range(2000)]


def change_last_byte(path):
    before = path.stat()
    path.write_bytes(path.read_bytes()[:-1] + b"!")
    os.utime(path, ns=(before.st_atime_ns, before.st_mtime_ns))


# The last file of each lot is large.
Path("job/originals").mkdir(parents=True)
for at, name in enumerate(NAMES):
    Path("job/originals", name).write_text(name * (500_000 if at % 500 == 499 else 1))

letgo("init", "--sample", "1", "--wait", "0s")
letgo("add", "plain", "*")
letgo("convert", "plain", "--version", "v1", "--run", "/bin/cp", "--jobs", "4")
accept_every_lot()

change_last_byte(Path("job/outputs/1999.txt"))
letgo("check", code=1)
assert [row[5] for row in rows("lots")] == ["accepted", "accepted", "accepted", "held"]

change_last_byte(Path("job/originals/0999.txt"))
change_last_byte(Path("job/outputs/1499.txt"))
letgo("retire", code=1)
assert [row[5] for row in rows("lots")] == ["retired", "held", "held", "held"]
assert sorted(path.name for path in Path("job/originals").glob("*.txt")) == NAMES[500:]
