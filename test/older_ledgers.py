#!/usr/bin/env python3
"""Converts with a real shell, in jobs whose ledgers an earlier release wrote."""
import hashlib
import json
import os
import tempfile
from pathlib import Path

from stage import rows, run

TOP = os.getcwd()
ID = "0123456789abcdef" * 2
POLICY = dict(suffix=".new", lot_size=500, normal_sample=20, tightened_sample=50, wait=0)
GOOD = 'echo BALANCE 10 > "$1"\n'


def digest(text):
    return hashlib.sha256(text.encode()).hexdigest()


def enter_job(originals, *later_events):
    os.chdir(tempfile.mkdtemp(dir=TOP))
    events = [dict(type="added", layout="stmt", files=list(originals)), *later_events]
    lines = [POLICY] + [dict(at="2020-01-06T09:00:00Z", event=event) for event in events]
    history = "".join(json.dumps(line, separators=(",", ":")) + "\n" for line in lines)
    for name, text in {
        "ledger/id": ID,
        "ledger/events.jsonl": history,
        "ledger/head.json": json.dumps(dict(size=len(history), sha256=digest(history))),
        "originals/.letgo/job": f"{ID} originals",
        "outputs/.letgo/job": f"{ID} outputs",
        **{f"originals/{name}": text for name, text in originals.items()},
    }.items():
        Path("job", name).parent.mkdir(parents=True, exist_ok=True)
        Path("job", name).write_text(text)


def expect_run(code, answer, complaint, positions, converter="/bin/sh"):
    ended = run("convert", "stmt", "--version", "v1", "--run", converter, code=code)
    assert ended.stdout == f"{answer}\n" and complaint in ended.stderr, ended
    listed = rows("ledger")
    assert [row[3:] for row in listed] == positions, listed


CONVERTED = ["converted", ""]
LOST = ["lost", "its original is missing"]
LEFT_MORE = ["waiting", "v1: the converter left more than its output"]

# Each original is the script that converts it.
enter_job({
    "ann.txt": GOOD + 'echo PAGE 2 > "$1.page2"\n',
    "bo.txt": GOOD,
    "cy.txt": GOOD + 'mkdir "${1%/*}/.pages"\n',
    "di.txt": 'echo scratch > "$0.tmp"\necho BALANCE 10 > "$1.part"\nmv "$1.part" "$1"\n',
    "ed.txt": GOOD + 'echo PAGE 2 > "$1.page2"\nexit 4\n',
})
exited = ["waiting", "v1: the converter exited with 4"]
expect_run(1, "converted 2 of 5 files", "ann.txt", [LEFT_MORE, CONVERTED, LEFT_MORE, CONVERTED, exited])

enter_job({"ann.txt": "mv job/originals/ann.txt away\n" + GOOD, "bo.txt": GOOD})
expect_run(1, "converted 1 of 2 files", "ann.txt", [LOST, CONVERTED])

enter_job({
    "ann.txt": "mv job/originals/ann.txt ann\necho stand-in > job/originals/ann.txt\n" + GOOD,
    "bo.txt": "mv job/originals/bo.txt bo\nln -s ../../bo job/originals/bo.txt\n" + GOOD,
    "cy.txt": GOOD,
})
changed = ["waiting", "v1: the original changed during the conversion"]
expect_run(1, "converted 1 of 3 files", "bo.txt", [changed, LOST, CONVERTED])

# A real disk gives a removed file's number to the next one, unless it's still open.
enter_job({"ann.txt": 'rm job/originals/ann.txt\ncp "$0" job/originals/ann.txt\n' + GOOD})
expect_run(1, "converted 0 of 1 file", "ann.txt", [changed])

unpack = 'd="${0%/*}/pages"\nmkdir "$d"\necho BALANCE 10 > "$d/p"\ncat "$d/p" > "$1"\n'
enter_job({"a.tar": unpack, "b.tar": unpack + 'chmod 555 "$d"\n', "c.tar": unpack + 'chmod 000 "$d"\n'})
expect_run(0, "converted 3 of 3 files", "", [CONVERTED] * 3)

# A file that was dropped and added again keeps its record.
upper = '#!/bin/sh\ntr a-z A-Z < "$1" > "$2"\n'
digests = dict(original=digest("balance 10\n"), output=digest("BALANCE 10\n"))
enter_job(
    {"ann.txt": "balance 11\n"},
    dict(type="registered", version="v1", program=digest(upper)),
    dict(type="converted", file="ann.txt", layout="stmt", version="v1", lot=1, **digests),
    dict(type="failed", lot=1, file="ann.txt", by="Kim", reason="wrong total"),
    dict(type="dropped", file="ann.txt", by="Kim", reason="a bad scan"),
    dict(type="added", layout="stmt", files=["ann.txt"]),
)
Path("job/outputs/ann.txt.new").write_text("BALANCE 10\n")
Path("convert").write_text(upper)
Path("convert").chmod(0o755)
expect_run(1, "converted 0 of 0 files", "skipped", [["waiting", ""]], converter="./convert")
