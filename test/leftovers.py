#!/usr/bin/env python3
"""Converts without root's rights, with programs that leave folders which are hard to remove."""
import ctypes
import os
from pathlib import Path

from stage import letgo, run

IS_ROOT = os.geteuid() == 0
PR_CAPBSET_DROP, CAP_DAC_OVERRIDE, CAP_DAC_READ_SEARCH, CAP_FOWNER = 24, 1, 2, 3
WORK = Path("job/outputs/.letgo/work")

# Root keeps the right to give a file away, as tar does when it unpacks one.
if IS_ROOT:
    for right in [CAP_DAC_OVERRIDE, CAP_DAC_READ_SEARCH, CAP_FOWNER]:
        assert ctypes.CDLL(None).prctl(PR_CAPBSET_DROP, right, 0, 0, 0) == 0


def convert(layout, *scripts):
    """Each original is a script, which is run as both its converter and its verifier."""
    for number, script in enumerate(scripts):
        Path(f"job/originals/{layout}{number}").write_text(
            f'set -e; top=$PWD; echo BALANCE > "$1"; cd "${{0%/*}}"; mkdir pages; : > pages/p; {script}'
        )
    letgo("add", layout, f"{layout}*")
    ended = run("convert", layout, "--version", "v1", "--run", "/bin/bash", "--verify", "/bin/bash")
    assert ended.stdout.startswith(f"converted {len(scripts)} of {len(scripts)} "), ended
    return ended.stderr


Path("job/originals").mkdir(parents=True)
Path("outside").mkdir()
Path("outside/kept").touch(0o400)
Path("outside").chmod(0o500)
letgo("init")

assert "" == convert(
    "modes",
    "chmod 555 pages",
    "chmod 000 pages/p pages ../out .. .",
    'ln -s "$top/outside" pages/link; ln "$top/outside/kept" pages/hard; chmod 500 pages',
    "for _ in $(seq 60); do mkdir $(printf %0100d 0); cd 0*; chmod 500 ..; done",
)
assert not WORK.exists()
assert [Path(path).stat().st_mode & 0o777 for path in ["outside", "outside/kept"]] == [0o500, 0o400]
Path("outside").chmod(0o700)

# Another user's folder can't be emptied, so it's only named.
if IS_ROOT:
    assert str(WORK) in convert("owners", "chmod 755 pages; chown 1234 pages", "chown 1234 .")
    assert str(WORK) in convert("later", "true")
