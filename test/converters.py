#!/usr/bin/env python3
"""Has a real shell play converters and verifiers that misbehave."""
from stage import enter_job, expect_conversion

GOOD = 'echo BALANCE 10 > "$1"\n'
CONVERTED = ["converted", ""]
LOST = ["lost", "its original is missing"]
LEFT_MORE = ["waiting", "v1: the converter left more than its output"]

# Each original is the script that converts it.
enter_job({
    "ann.txt": GOOD + 'echo PAGE 2 > "$1.page2"\n',
    "bo.txt": GOOD,
    "cy.txt": GOOD + 'mkdir "${1%/*}/.pages"\n',
    "di.txt": 'echo scratch > "$0.tmp"\necho BALANCE 10 > "$1.part"\nmv "$1.part" "$1"\n',
    "ed.txt": GOOD + 'echo PAGE 2 > "$1.page2"\nexit 4\n',
})
exited = ["waiting", "v1: the converter exited with 4"]
positions = [LEFT_MORE, CONVERTED, LEFT_MORE, CONVERTED, exited]
expect_conversion(1, "converted 2 of 5 files", "ann.txt", positions)

enter_job({"ann.txt": "mv job/originals/ann.txt away\n" + GOOD, "bo.txt": GOOD})
expect_conversion(1, "converted 1 of 2 files", "ann.txt", [LOST, CONVERTED])

enter_job({
    "ann.txt": "mv job/originals/ann.txt ann\necho stand-in > job/originals/ann.txt\n" + GOOD,
    "bo.txt": "mv job/originals/bo.txt bo\nln -s ../../bo job/originals/bo.txt\n" + GOOD,
    "cy.txt": GOOD,
})
changed = ["waiting", "v1: the original changed during the conversion"]
expect_conversion(1, "converted 1 of 3 files", "bo.txt", [changed, LOST, CONVERTED])

# A real disk gives a removed file's number to the next one, unless it's still open.
enter_job({"ann.txt": 'rm job/originals/ann.txt\ncp "$0" job/originals/ann.txt\n' + GOOD})
expect_conversion(1, "converted 0 of 1 file", "ann.txt", [changed])

unpack = 'd="${0%/*}/pages"\nmkdir "$d"\necho BALANCE 10 > "$d/p"\ncat "$d/p" > "$1"\n'
enter_job({"a.tar": unpack, "b.tar": unpack + 'chmod 555 "$d"\n', "c.tar": unpack + 'chmod 000 "$d"\n'})
expect_conversion(0, "converted 3 of 3 files", "", [CONVERTED] * 3)

# Here each original is the script that verifies it.
enter_job({
    "ann.txt": 'echo checked > "$1.log"\n',
    "bo.txt": 'echo signed >> "$1"\n',
    "cy.txt": "exit 5\n",
})
positions = [
    CONVERTED,
    ["waiting", "v1: the verifier changed the output"],
    ["waiting", "v1: the verifier exited with 5"],
]
programs = ["--run", "/bin/cp", "--verify", "/bin/sh"]
expect_conversion(1, "converted 1 of 3 files", "bo.txt", positions, programs)
