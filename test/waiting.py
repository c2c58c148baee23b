#!/usr/bin/env python3
"""Suspends a real retire with a lot in hand, and reports failures around it."""
import contextlib
import fcntl
import os
import shutil
import signal
import subprocess
import time
from pathlib import Path

from stage import accept_every_lot, command, letgo, rows

FAIL = ["--by", "ann", "--reason", "wrong total"]
started = []


def start(*arguments):
    started.append(subprocess.Popen(command(*arguments), stdout=subprocess.PIPE, text=True))
    return started[-1]


def wait_until_open(process, suffix):
    while process.poll() is None:
        for handle in Path(f"/proc/{process.pid}/fd").iterdir():
            with contextlib.suppress(FileNotFoundError):
                if os.readlink(handle).endswith(suffix):
                    return
        time.sleep(0.001)
    raise AssertionError(f"it ended before it opened {suffix}")


def retire_with_lot_in_hand(folder):
    """Lots 1 and 2 have the files a and b."""
    Path(folder, "job/originals").mkdir(parents=True)
    os.chdir(folder)
    for name in "ab":
        Path("job/originals", name).write_text("balance")
    letgo("init", "--lot-size", "1", "--wait", "0s")
    letgo("add", "plain", "*")
    letgo("convert", "plain", "--version", "v1", "--run", "/bin/cp")
    accept_every_lot()

    # The lock that a removal takes holds it just after its check, however slow the machine is.
    removal_lock = os.open("job/outputs/.letgo", os.O_RDONLY)
    fcntl.flock(removal_lock, fcntl.LOCK_EX)
    retiring = start("retire")
    for suffix in ["turn.lock", "outputs/.letgo"]:
        wait_until_open(retiring, suffix)
    retiring.send_signal(signal.SIGSTOP)
    os.waitpid(retiring.pid, os.WUNTRACED)
    os.close(removal_lock)
    return retiring


def positions():
    return [row[3] for row in rows("ledger")]


def swap_ledger():
    shutil.copytree("job/ledger", "elsewhere")
    shutil.rmtree("job/ledger")
    os.symlink("../elsewhere", "job/ledger")


top = Path.cwd()
try:
    retiring = retire_with_lot_in_hand(top / "crowd")
    for arguments in [["sample", "2"], ["check"], ["fail", "2", "b", *FAIL]]:
        wait_until_open(start(*arguments), "gate.lock")
    retiring.send_signal(signal.SIGCONT)
    assert [process.wait(60) for process in started] == [0] * 4
    assert positions() == ["retired", "waiting"] and Path("job/originals/b").exists()

    for name, upset in [("lock", lambda: os.remove("job/ledger/turn.lock")), ("link", swap_ledger)]:
        for is_early in [False, True]:
            retiring = retire_with_lot_in_hand(top / f"{name}-{is_early}")
            if is_early:
                failing = start("fail", "1", "a", *FAIL)
                wait_until_open(failing, "turn.lock")
            upset()
            if not is_early:
                failing = start("fail", "1", "a", *FAIL)
                failing.wait(60)
            retiring.send_signal(signal.SIGCONT)
            assert (failing.wait(60), retiring.wait(60)) == (0, 1)
            assert failing.stdout.read().startswith("lot 1 rejected")
            assert positions() == ["waiting", "held"]
            assert Path("job/originals/a").exists() and Path("job/originals/b").exists()
finally:
    for process in started:
        process.kill()
