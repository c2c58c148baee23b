# letgo
Converts an archive with a command that you supply, and removes an original only after its lot has
passed a saved random inspection and a waiting period. A failed inspection puts the same converter
version's other lots back on hold, and a version that keeps failing is stopped. Any command can be
killed, or lose power, and be run again. It's for Linux.

`stet build` writes the program to tmp/main. Put that on your PATH as `letgo`.

## An example
A job is a folder with `originals`, `outputs` and `ledger` in it. Each may be a link to another disk.

```sh
mkdir -p job/originals/2009
echo 'balance 10' > job/originals/2009/ann.txt
echo 'balance 20' > job/originals/2009/bo.txt
printf '#!/bin/sh\ntr a-z A-Z < "$1" > "$2"\n' > convert && chmod +x convert

letgo job init --suffix .new --wait 0s
letgo job add ledger09 '2009/**'
letgo job convert ledger09 --version acme-1 --run ./convert
letgo job sample 1
letgo job fail 1 2009/bo.txt --by Kim --reason 'wrong total'

letgo job convert ledger09 --version acme-2 --run ./convert
letgo job sample 2
letgo job pass 2.1 2009/ann.txt --by Kim
letgo job pass 2.1 2009/bo.txt --by Kim
letgo job retire
letgo job ledger
```

## Commands
Each begins with `letgo JOB`, and `--help` lists its options.

| Command | What it does |
|-|-|
| `init` | Fixes the job's policy. By default lots have 500 files, samples 20, tightened samples 50, the wait is 30 days, `--relax-after` is 5 and `--stop-after` is 3 |
| `add LAYOUT PATTERN` | Gives a source layout to the originals that match a pattern. It names and leaves out a folder that it can't read |
| `drop FILE` | Takes a `waiting` file out of the job, and records who did so and why |
| `convert LAYOUT` | Converts the layout's waiting files, and groups them into lots by layout and version |
| `sample LOT` | Shows the lot's sample, and draws one if the lot has none or is on hold |
| `pass SAMPLE FILE` | Records a good verdict. `2.1` is lot 2's first sample. The last pass accepts the lot |
| `fail LOT FILE` | Rejects the lot, holds its version's other unretired lots and any that has the file now, and tightens later samples |
| `recall VERSION` | Rejects all of a version's lots, and stops its converter from being used under any name |
| `resume VERSION` | Ends a version's stop, and records who did so and why |
| `check` | Compares every converted file with the ledger, holds the lots that have changed, and looks for every original |
| `retire` | Checks each lot that's due, and removes its originals |
| `lots`, `ledger` | List each lot, or each file's position, with tabs between the columns |
| `standing` | Lists each version and layout as `normal`, `tightened`, `stopped` or `recalled`, with a tightened one's counts |

A file's position is `waiting`, `converted`, `inspecting`, `held`, `accepted`, `stopped`, `retired`,
`damaged` or `lost`. It's `lost` once any command has found its original missing before it was
retired. Every `check` then names it, and says if its latest output has changed or gone. When the
original is back, the next `check` or `convert` makes it `waiting`. Every `check` also names each
retired file that has a file of its name among the originals, and leaves that file alone.

To undo an `add`, run `letgo job drop 2009/Thumbs.db --by Kim --reason 'not a statement'`. Then
`ledger`, `convert` and `check` pass over the file, which stays where it is, as does any earlier
output. A `lost` file can't be dropped, so first put a file of that name back and run `check`. Any
`add` that matches a dropped file takes it again, under any layout. It's still owed any inspection
that it was, and a version whose lot for it was rejected still can't convert it.

The exit code is 1 if something was refused or needs a look, 2 for a wrong command line, and 3 if a
disk failed or the ledger is damaged. Inspectors can work while `convert` runs. While a `fail` or a
`recall` is waiting, `retire` starts no other lot.

The converter is run as `PROGRAM INPUT OUTPUT`, on a copy of the original. An output counts as
*verified* if the converter exited with 0, left a regular file that isn't empty, and satisfied the
`--verify` program, if you gave one, which mustn't change it. Its SHA-256 then goes in the ledger.
An output that changes after that is no longer verified, so its lot is held and the file has to be
converted again. Both programs run with your rights.

A converter has to leave nothing else in its output's folder, even something hidden or empty.
Otherwise the file isn't converted, and the reason is `the converter left more than its output`.
Scratch files can go beside the input. Those are discarded, as is whatever a verifier leaves,
whatever its mode. If something can't be, such as another user's folder, it stays in
`outputs/.letgo/work`, and `convert` says so and carries on.

An output has its original's permissions. If the original that was copied is no longer at its name
when its converter ends, the file isn't converted. It's `lost`, or if another file is there, it
waits with the reason `the original changed during the conversion`.

After a recall, `convert` refuses any converter that's byte for byte the recalled version's. So a
wrapper has to be edited before it's used again, even if what it runs has been mended. The lots that
other versions made with it stay as they are, and `recall` names those versions.

`ledger/events.jsonl` is the full history, with who gave each verdict and when, and
`ledger/head.json` has its SHA-256. If the head is older than the history, after a crash or a
partial restore, the whole, valid entries that follow it stand.

An earlier release can't open the folders of a job that this one created. Nor can it read a ledger
that has a kind of entry which is new to it, such as `output_edited`, `reopened`, `lost`, `found`,
`resumed` or `dropped`, or a sample whose size it wouldn't have chosen. It may know nothing of stops
or drops, so don't run one on a job that it can still open.

## Easing and stopping
A sample is tightened while its version or its layout is, and always for a lot that's held since
another failed. Each version and layout goes back to normal once `--relax-after` different lots of
its own have been accepted since the latest failure or recall that tightened it. A lot only counts
if its sample was drawn since then, and had at least the tightened number of files, or `--lot-size`
if that's smaller. So a short lot may not count.

A version is stopped once `--stop-after` of its lots have failed since it was last normal or
resumed. Its lots that aren't rejected and still have originals then show as `stopped`. `sample` and
`pass` refuse them, `retire` doesn't count them as due, and `convert` refuses its converter under
any name. Only `recall` or `resume` ends that. A resumed version is tightened, with both counts at
0, and its lots have the stages that they'd have had without the stop.

A job that an earlier release created has the defaults, and its standings follow from its whole
history. Its samples and verdicts stand, so it may have an accepted lot that's now stopped.

## Limits
- **The lot that `retire` has in hand may still go.** A `fail` or a `recall` waits for it, even if
  it's about that very lot. On a network disk, `retire` may only see those that wait on its machine.
- **What a converter writes elsewhere isn't noticed.** Only its output's folder is checked, so a
  second page that it puts beside the input is discarded.
- **The clock is trusted.** A lot that's accepted while it's slow has its wait cut by as much.
- **Output folders don't copy permissions.** Only each file does. That matters if you made `outputs`
  yourself, and rely on folders to keep people out.
- **Restoring the whole `ledger` folder can't be noticed.** Back it up, but an older copy forgets
  the verdicts, the recalls and the removals since. So move it between commands. A command that's
  writing when you do so, or when you remove `turn.lock`, may stop and ask to be run again.

## What's proved
A *digest* is a file's SHA-256. A file is *owed* an inspection once it's drawn, fails or has its
output edited, until it passes. A *streak* is the accepted lots that count toward easing a version or a
layout.

A version goes by its name. A failure, a stop or a recall of one version leaves the lots that the
same program made under another name to be accepted and retired, unless one has the failed file.

These hold for everything that the ledger can record (src/book.stet and src/rules.stet):
- **Acceptance.** A lot is accepted only when its sample isn't empty and each file in it has passed
  in that sample. The wait runs from the last pass.
- **Saved samples.** A lot's sample is replaced only after the lot was put on hold, and the new one
  starts with no passes. A lot is only held for a failure in its version or of one of its files, or
  for a change to its files. It's only rejected for its own failure or its version's recall.
- **What a sample has.** An owed file is in every new sample of its lot until it passes or is
  retired. A sample also has the set number of the lot's other files, or all of them if there are
  fewer. Each sample is checked for this as it's recorded or read, and a wrong one is refused. One
  that's read may instead have the number that an earlier release would have drawn.
- **Failures.** A rejected lot stays rejected, and remembers which files failed. A failure takes
  back the acceptance or the inspection of each of that version's lots that still has originals. It
  tightens that version and that layout, and starts their streaks again.
- **Easing.** A new sample has the tightened size if its version or its layout is tightened, or its
  lot is held for a failure, and the normal size otherwise. A lot only counts in a streak of its own
  version or layout, once it's accepted on a large enough sample that was drawn during that streak.
  That every such lot does count, and goes on counting, is only tested.
- **Stops.** A version that isn't recalled is stopped when `--stop-after` of its lots have failed,
  and no sooner. It stays so until it's resumed or recalled. A resume changes no lot, and leaves the
  version tightened with both counts at 0.
- **Recalls.** A recall rejects all of its version's lots, whatever their stage, and tightens their
  layouts' samples. The version never has another lot.
- **Changes.** Recording a change to a lot's files takes back its acceptance or inspection, if it
  still has originals. While a lot stays accepted or under inspection, the digests that it has for
  its unretired files never change. A file only leaves a lot if that file has changed, and an edited
  output takes it out. Digests only count as verified if a conversion recorded them.
- **Losses.** A file whose original is recorded as missing is lost. It stays so until it's recorded
  as found or converted, and is still owed any inspection that it was.
- **Drops.** Any waiting file can be dropped, and no other, though not in the middle of a removal.
  That changes nothing else in the ledger. The file isn't lost, no lot can retire it, and it stays
  dropped until an `add` takes it. It's still owed any inspection that it was, and the ledger
  remembers its earlier lots.
- **Retirement.** A file is only retired by its lot's removal, which only begins once the lot is
  accepted and has waited. It then stays retired, with the same output digest, and joins no other
  lot.

These hold for the commands:
- **A draw is fair,** for a lot of any size, if the system's random numbers are. Every choice of
  files is equally likely (src/fairness.stet).
- **An output is only taken** after the converter, and then any verifier, has exited with 0 and left
  nothing running. Its digest is read before and after the verifier, and has to be the same. Its
  folder was listed after the converter had ended, and had just one name in it.
- **No conversion is recorded for a recalled converter,** which is any that has the same digest as a
  recalled version's. That the digest is of the program which ran is only tested.
- **A stopped version gets no further.** None of its lots gets a sample, is accepted or begins a
  removal, and no conversion is recorded for it or for a converter with its digest. Each new entry
  in the ledger is checked for this, and refused if it breaks the rule.
- **A dropped file is left alone.** No output is put in place for it, and its original isn't
  removed. `drop` itself only writes through the code that saves the ledger and takes its locks.
- **A check only records a change that it has just found.** It only calls an unretired file
  unchanged if it has just read the original and the output, and both have the verified digests.
  That it records every change that it finds, and notices damage to a retired file's output, is only
  tested.
- **An original is only removed** once the ledger has saved the start of its lot's removal, which
  follows a check of that lot. It's never removed for a stopped version, or while it's owed an
  inspection. The file has just been checked again, and the original's size and change time were the
  same before and after that. That `retire` only takes the lot's unretired files, and so spares a
  new file that has a retired one's name, is only tested.
- **`retire` looks for a waiting failure or recall** once it has a lot's turn, and only goes on to
  remove originals if it found none. That it finds every one that's waiting is only tested.
- **Only the work folder is removed as a whole,** and an output is never moved over a file. Clearing
  that folder only changes the mode of what was just seen to be a folder in it.
- **A removal only records a file as retired** if its original was seen to be gone, whoever took it.

## What's only tested
The proofs about the ledger say what an entry does, and not that a command records the right one.
The proofs about the commands say which calls they make, and not what the disk then holds. They also
trust the few functions that write the ledger, locks, marks and working copies to touch nothing
else, and don't cover what your converter or verifier does. So these are tested:
- That what's committed survives a crash, that the outputs are durable first, and that the ledger
  then shows where each file is. The tests try kills, power cuts and disk errors on a simulated
  machine, and test/kills.py kills the real program.
- That every command sees what's whole beyond an older head, and keeps it.
- That a waiting failure goes ahead of the next lot, whoever else is waiting
  (src/failures_during_retire.tests), and that no answered entry is erased, whenever a lock is
  removed or the ledger is swapped for a copy (src/lost_turns.tests). test/waiting.py does both to
  the real program.
- That an output has its own original's permissions, whatever takes that one's name and whenever,
  and that no mode in the work folder stops a run (src/converter.tests). test/leftovers.py runs the
  real program without root's rights.
- That `check` looks for every original and names just the right files, and that the other commands
  record an original which they find missing. src/originals.tests generates stories for this.
- That `ledger`, `convert` and `check` pass over a dropped file, even in a run that's under way,
  that the other files keep their order, and that `add` takes it again with no detail.
- That each command records what it was told before it answers, and that `pass` refuses a file that
  has changed or has left its lot.
- That `sample` saves the draw that it made. test/draws.py has the real program draw from a lot of
  500 files 800 times.
- That a digest covers the whole file, and that a check is given all of a lot's files.
  test/changes.py changes single bytes in full lots.
- That the programs which you named are run on the right files, that an empty output is refused, and
  that the output which is recorded is the one that they saw.
- Choosing a lot's files, keeping a version from files that it has failed on, the listings, and
  commands that run at the same time.
- That a folder which is unmounted, in the wrong place or another job's is left alone.
- That `standing` shows what the whole history adds up to, which src/streaks.tests compares with a
  model, and that `convert` refuses a stopped converter before it places an output.
- That exactly the right originals go in a whole story, which src/model.tests compares with a model.

Linux can't compare and remove in one step, so a write to an original or its output in the instant
before the removal isn't noticed in time.

Every command reads the whole ledger, which takes about 0.2 s for 100,000 files.
