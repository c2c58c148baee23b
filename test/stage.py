"""What the scripts share: running the built program on the folder `job`."""
import os
import subprocess


def command(*arguments):
    return [os.environ["PROGRAM"], "job", *arguments]


def run(*arguments, code=0):
    """Returns the ended process, which has to exit with `code`."""
    ended = subprocess.run(command(*arguments), capture_output=True, text=True)
    assert ended.returncode == code, ended
    return ended


def letgo(*arguments, code=0):
    """Returns what a command prints."""
    return run(*arguments, code=code).stdout


def rows(*arguments):
    """Returns the rows of a listing, without its heading."""
    return [line.split("\t") for line in letgo(*arguments).splitlines()[1:]]


def accept_every_lot():
    for lot, *_ in rows("lots"):
        for sample, name, *_ in rows("sample", lot):
            letgo("pass", sample, name, "--by", "ann")
