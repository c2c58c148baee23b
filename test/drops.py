#!/usr/bin/env python3
"""A file that was dropped and added again keeps its record, so its failed version skips it."""
from pathlib import Path

from stage import digest, enter_job, expect_conversion

upper = '#!/bin/sh\ntr a-z A-Z < "$1" > "$2"\n'
digests = dict(original=digest("balance 10\n"), output=digest("BALANCE 10\n"))
enter_job(
    {"ann.txt": "balance 11\n"},
    dict(type="registered", version="v1", program=digest(upper)),
    dict(type="converted", file="ann.txt", layout="stmt", version="v1", lot=1, **digests),
    dict(type="failed", lot=1, file="ann.txt", by="Kim", reason="wrong total"),
    dict(type="dropped", file="ann.txt", by="Kim", reason="a bad scan"),
    dict(type="added", layout="stmt", files=["ann.txt"]),
)
Path("job/outputs/ann.txt.new").write_text("BALANCE 10\n")
Path("convert").write_text(upper)
Path("convert").chmod(0o755)
expect_conversion(1, "converted 0 of 0 files", "skipped", [["waiting", ""]], ["--run", "./convert"])
