# letgo
Converts an archive with a command that you supply, and removes an original only after its lot has
passed a saved random inspection and a waiting period. A failed inspection puts the same converter's
other lots back on hold. Any command can be killed, or lose power, and be run again. It's for Linux.

`stet build` writes the program to tmp/main. Put that on your PATH as `letgo`.

## An example
A job is a folder with `originals`, `outputs` and `ledger` in it. Each may be a link to another disk.

```sh
mkdir -p job/originals/2009
echo 'balance 10' > job/originals/2009/ann.txt
echo 'balance 20' > job/originals/2009/bo.txt
printf '#!/bin/sh\ntr a-z A-Z < "$1" > "$2"\n' > convert && chmod +x convert

letgo job init --suffix .new --wait 0s
letgo job add ledger09 '2009/**'
letgo job convert ledger09 --version acme-1 --run ./convert
letgo job sample 1
letgo job fail 1 2009/bo.txt --by Kim --reason 'wrong total'

letgo job convert ledger09 --version acme-2 --run ./convert
letgo job sample 2
letgo job pass 2.1 2009/ann.txt --by Kim
letgo job pass 2.1 2009/bo.txt --by Kim
letgo job retire
letgo job ledger
```

## Commands
Each begins with `letgo JOB`, and `--help` lists its options.

| Command | What it does |
|-|-|
| `init` | Fixes the job's policy. By default lots have 500 files, samples 20, tightened samples 50, and the wait is 30 days |
| `add LAYOUT PATTERN` | Gives a source layout to the originals that match a pattern |
| `convert LAYOUT` | Converts the layout's waiting files, and groups them into lots by layout and version |
| `sample LOT` | Shows the lot's sample, and draws one if the lot has none or is on hold |
| `pass SAMPLE FILE` | Records a good verdict. `2.1` is lot 2's first sample. The last pass accepts the lot |
| `fail LOT FILE` | Rejects the lot, holds its version's other unretired lots, and tightens later samples |
| `recall VERSION` | Rejects all of a version's lots, and stops it from being used |
| `check` | Compares every converted file with the ledger, and holds the lots that have changed |
| `retire` | Checks each lot that's due, and removes its originals |
| `lots`, `ledger` | List each lot, or each file's position, with tabs between the columns |

A file's position is `waiting`, `converted`, `inspecting`, `held`, `accepted`, `retired` or `damaged`.
The exit code is 1 if something was refused or needs a look, 2 for a wrong command line, and 3 if a
disk failed or the ledger is damaged. Inspectors can work while `convert` runs.

The converter is run as `PROGRAM INPUT OUTPUT`, on a copy of the original. An output counts as
*verified* if the converter exited with 0, left a regular file that isn't empty, and satisfied the
`--verify` program, if you gave one. Its SHA-256 then goes in the ledger. An output that changes
after that is no longer verified, so its lot is held and the file has to be converted again. Both
programs run with your rights.

`ledger/events.jsonl` is the full history, with who gave each verdict and when, and
`ledger/head.json` has its SHA-256. Back up the whole folder. Restoring an older copy of it forgets
the verdicts since, and the program can't tell.

## What's proved
For every event that can be applied to the ledger's state:
- A lot is accepted only when its sample isn't empty and each file in it has a pass for that sample.
  The wait runs from the last of those.
- A lot's sample is replaced only after the lot was put on hold, and the new one starts with no passes.
- A rejected lot stays rejected, and keeps its failed files. Recording a failure takes back the
  acceptance or the inspection of each of that version's lots that still has originals. From then
  on, the plans for that version's and that layout's samples ask for the tightened size.
- Recording a change to a lot's files does the same to that lot. While a lot stays accepted or under
  inspection, the digests that it has for its unretired files never change.

For the one function that removes an original:
- It only runs while the ledger has nothing left to commit, and has a removal under way for a lot
  that's accepted and has waited. It has just found the file unchanged, which for a file that the
  lot keeps means that both of its digests were read and match the ledger.

## What's only tested
- That what's committed survives a crash, that the outputs are durable first, and that the ledger
  then shows where each file is. The tests try kills, power cuts and disk errors on a simulated
  machine, and test/kills.py kills the real program.
- That a draw is fair and meets its plan. The plan is also checked for every sample, at run time.
- Running the converter, hashing, finding changes, choosing a lot's files, recalls, the listings,
  and commands that run at the same time.
- That exactly the right originals go in a whole story, which src/model.tests compares with a model.

Linux can't compare and remove in one step, so a write to an original or its output in the instant
before the removal isn't noticed in time.

Every command reads the whole ledger, which takes about 0.2 s for 100,000 files.
