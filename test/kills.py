#!/usr/bin/env python3
"""Takes 3,000 real files through a whole job, and kills convert and retire again and again."""
import json
import subprocess
import time
from pathlib import Path

from stage import accept_every_lot, command, letgo, rows

NAMES = [f"{year}/{number}.txt" for year in range(2000, 2006) for number in range(500)]


def expect_true_ledger():
    listed = rows("ledger")
    assert sorted(row[0] for row in listed) == sorted(NAMES)
    for name, _, _, position, _ in listed:
        assert Path("job/originals", name).exists() == (position != "retired"), (name, position)
        if position != "waiting":
            assert Path("job/outputs", name).read_text() == name, (name, position)


def finish_despite_kills(*arguments):
    """Gives each run longer than the last, so that one finishes however slow the machine is."""
    lifetime = 0.005
    while True:
        run = subprocess.Popen(command(*arguments), stdout=subprocess.DEVNULL)
        time.sleep(lifetime)
        run.kill()
        code = run.wait()
        expect_true_ledger()
        if code != -9:
            assert code == 0, code
            return
        lifetime *= 1.5


for name in NAMES:
    path = Path("job/originals", name)
    path.parent.mkdir(parents=True, exist_ok=True)
    path.write_text(name)

letgo("init", "--sample", "2", "--wait", "0s")
first_head = Path("job/ledger/head.json").read_bytes()
letgo("add", "plain", "**")
finish_despite_kills("convert", "plain", "--version", "v1", "--run", "/bin/cp")
assert [row[3] for row in rows("lots")] == ["500"] * 6

accept_every_lot()
finish_despite_kills("retire")
assert {row[3] for row in rows("ledger")} == {"retired"}
left = [path.name for path in Path("job/originals").rglob("*") if path.is_file()]
assert left == ["job"], left

# The whole history stands with the first head, and the next command saves a head that covers it.
history = Path("job/ledger/events.jsonl").read_bytes()
Path("job/ledger/head.json").write_bytes(first_head)
expect_true_ledger()
assert letgo("check") == "6 of 6 lots unchanged\n"
assert Path("job/ledger/events.jsonl").read_bytes() == history
assert json.loads(Path("job/ledger/head.json").read_text())["size"] == len(history)
