"""What the scripts share: running the built program on the folder `job`."""
import hashlib
import json
import os
import subprocess
import tempfile
from pathlib import Path

TOP = os.getcwd()
ID = "0123456789abcdef" * 2
POLICY = dict(suffix=".new", lot_size=500, normal_sample=20, tightened_sample=50, wait=0)


def command(*arguments):
    return [os.environ["PROGRAM"], "job", *arguments]


def run(*arguments, code=0):
    """Returns the ended process, which has to exit with `code`."""
    ended = subprocess.run(command(*arguments), capture_output=True, text=True)
    assert ended.returncode == code, ended
    return ended


def letgo(*arguments, code=0):
    """Returns what a command prints."""
    return run(*arguments, code=code).stdout


def rows(*arguments):
    """Returns the rows of a listing, without its heading."""
    return [line.split("\t") for line in letgo(*arguments).splitlines()[1:]]


def accept_every_lot():
    for lot, *_ in rows("lots"):
        for sample, name, *_ in rows("sample", lot):
            letgo("pass", sample, name, "--by", "ann")


def digest(text):
    return hashlib.sha256(text.encode()).hexdigest()


def enter_job(originals, *later_events):
    """Moves to a new job, as an earlier release left it, with these originals added as stmt."""
    os.chdir(tempfile.mkdtemp(dir=TOP))
    events = [dict(type="added", layout="stmt", files=list(originals)), *later_events]
    lines = [POLICY] + [dict(at="2020-01-06T09:00:00Z", event=event) for event in events]
    history = "".join(json.dumps(line, separators=(",", ":")) + "\n" for line in lines)
    for name, text in {
        "ledger/id": ID,
        "ledger/events.jsonl": history,
        "ledger/head.json": json.dumps(dict(size=len(history), sha256=digest(history))),
        "originals/.letgo/job": f"{ID} originals",
        "outputs/.letgo/job": f"{ID} outputs",
        **{f"originals/{name}": text for name, text in originals.items()},
    }.items():
        Path("job", name).parent.mkdir(parents=True, exist_ok=True)
        Path("job", name).write_text(text)


def expect_conversion(code, answer, complaint, positions, programs=("--run", "/bin/sh")):
    """Converts stmt. `positions` has each file's position and detail afterward."""
    ended = run("convert", "stmt", "--version", "v1", *programs, code=code)
    assert ended.stdout == f"{answer}\n" and complaint in ended.stderr, ended
    listed = rows("ledger")
    assert [row[3:] for row in listed] == positions, listed
