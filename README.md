# letgo
letgo converts an archive of records with a program that you supply, and removes the originals once
people have checked a random sample of the results. It's for archives that are too large to check in
full, such as years of bank statements. If a converter proves faulty, its earlier work is put on
hold. Any command can be killed, or lose power, and be run again. It runs on Linux.

## How it works
A **job** is a folder with three others in it. `originals` has your files, `outputs` gets the
converted ones, and `ledger` records all that happens. Each may be a link to another disk.

A **layout** is your name for a source format, such as the one that statements had in 2009. You tell
letgo which originals have which layout.

A **version** is your name for one release of a converter. The name is tied to that program's exact
bytes, and to its verifier's if it has one, but not to anything that they load.

A **lot** is a numbered group of files that have one layout and were converted by one version. It
takes files until it's full or is first sampled, and they're accepted or rejected together.

A **sample** is a random choice of a lot's files, which inspectors compare with their originals. If
all of them pass, the lot is accepted. After a waiting period it can be **retired**, which removes
its originals. If one file fails, the lot is rejected, and later samples are **tightened**, which
makes them larger.

## An example
Run `stet build`, and put the tmp/main that it writes on your PATH as `letgo`. Then start in an
empty folder, with two statements and a converter that turns them into capitals.

```console
$ mkdir -p job/originals/2009
$ echo 'balance 10' > job/originals/2009/ann.txt
$ echo 'balance 20' > job/originals/2009/bo.txt
$ printf '#!/bin/sh\ntr a-z A-Z < "$1" > "$2"\n' > convert && chmod +x convert
```

Create the job, give the files the layout `stmt09`, and convert them as the version `acme-1`. This
job has no waiting period, where a real one has 30 days by default.

```console
$ letgo job init --suffix .new --wait 0s
$ letgo job add stmt09 '2009/**'
added 2 files to stmt09
$ letgo job convert stmt09 --version acme-1 --run ./convert
converted 2 of 2 files
```

They're now lot 1. Draw its first sample, which is called 1.1, and record a verdict on each file. A
lot this small is sampled in full. The time that you see will be your own.

```console
$ letgo job sample 1
sample	file	verdict	original	output
1.1	2009/ann.txt	pending	job/originals/2009/ann.txt	job/outputs/2009/ann.txt.new
1.1	2009/bo.txt	pending	job/originals/2009/bo.txt	job/outputs/2009/bo.txt.new
$ letgo job pass 1.1 2009/ann.txt --by Kim
lot 1 inspecting: 1 of 2 passed
$ letgo job pass 1.1 2009/bo.txt --by Kim
lot 1 accepted: may be retired from 2027-01-09T16:47:39.195490Z
```

Remove the originals, and see where each file stands.

```console
$ letgo job retire
lot 1: retired 2 of 2 originals
$ letgo job ledger
file	layout	lot	position	detail
2009/ann.txt	stmt09	1	retired
2009/bo.txt	stmt09	1	retired
$ cat job/outputs/2009/ann.txt.new
BALANCE 10
```

Read the [limits](#limits) before you retire anything that matters.

## Everyday use
### Commands
Each command begins with `letgo JOB`, and `--help` lists its options. Inspectors can work at the
same time as each other, and while `convert` runs.

| Command | What it does |
|-|-|
| `init` | Creates the job, with settings that can't be changed later. |
| `add LAYOUT PATTERN` | Gives a layout to the originals that match a pattern. It names and leaves out any folder that it can't read. |
| `convert LAYOUT` | Converts the layout's waiting files, and groups them into lots. |
| `sample LOT` | Shows the lot's sample, and draws one if the lot has none or is on hold. |
| `pass SAMPLE FILE` | Records that an output is right. The last pass accepts the lot. |
| `fail LOT FILE` | Records that an output is wrong, which rejects the lot. |
| `retire` | Checks each accepted lot whose wait is over, and removes its originals. |
| `check` | Compares every converted file with the ledger, and looks for every original. |
| `lots`, `ledger` | List each lot's stage, or each file's position, with tabs between the columns. |
| `standing` | Lists each version and layout as `normal`, `tightened`, `stopped` or `recalled`, with a tightened one's counts. |
| `recall VERSION` | Rejects all of a version's lots, and bars its converter. |
| `resume VERSION` | Lets a stopped version go on, and records who decided that and why. |
| `drop FILE` | Takes a waiting file out of the job, and records who decided that and why. |

By default a lot has up to 500 files, a sample has 20, a tightened sample has 50, and the wait is 30
days.

The exit code is 1 if something was refused or needs a look, and 2 for a wrong command line. It's 3
if a disk failed, the ledger is damaged, or a program that you named is missing or isn't executable.

### Positions
| Position | What it means |
|-|-|
| `waiting` | The file has to be converted, or converted again. |
| `converted` | It's in a lot that has no sample yet. |
| `inspecting` | Its lot's sample still needs verdicts. |
| `accepted` | Its lot's sample has passed, and its original goes after the wait. |
| `held` | Its lot's passes no longer count. The lot needs a new sample, and then a new wait. |
| `stopped` | Too many of its version's lots have failed. |
| `retired` | Its original has been removed, so its output is the only copy. |
| `damaged` | It's retired, and its output has changed or gone, until someone restores that. |
| `lost` | A command found its original missing before it was retired. |

### When an output is wrong
Run `letgo job fail 1 2009/bo.txt --by Kim --reason 'wrong total'`. That has three effects:
- The lot is rejected. Its unretired files wait for another version, since the same one may not
  convert them again.
- The version's other sampled, unretired lots are held, whatever their layout. So is any lot that
  has the failed file now.
- Later samples are tightened, both for that version and for that layout.

A file that has failed is **owed** an inspection until it passes, and so is one that was drawn or
whose output was edited. It's in the next sample of whichever lot has it, on top of the files that
are drawn at random.

### What a converter has to do
The converter is run as `PROGRAM INPUT OUTPUT`, on a copy of the original. It has to exit with 0,
and leave a regular file that isn't empty. You can name a second program with `--verify`, which is
run in the same way, and has to exit with 0 and leave the output unchanged. The output is then
**verified**, and its SHA-256, or **digest**, goes in the ledger. Both programs run with your
rights, and the output gets its original's permissions.

A converter mustn't leave anything else in its output's folder, even something hidden or empty, or
the file waits with the reason `the converter left more than its output`. Scratch files can go
beside the input. Those are discarded whatever their modes, as is anything that a verifier leaves.

## Less common cases
### Easing and stopping
A sample is tightened while its version or its layout is, and always for a lot that's held since
another failed. A version or a layout goes back to normal after a **streak** of accepted lots of its
own, which is 5 different lots unless you set `--relax-after`. Each failure or recall that tightens
it starts its streak again. A lot only counts if its sample was drawn during the streak, and had at
least the tightened number of files, or `--lot-size` if that's smaller. So a short lot may not
count.

A version is **stopped** once 3 of its lots have failed since it was last normal or resumed, unless
you set `--stop-after`. Its lots that aren't rejected and still have originals then show as
`stopped`. `sample` and `pass` refuse them, `retire` passes over them, and `convert` refuses its
converter under any name. Only `recall` or `resume` ends that. A resumed version is tightened, with
both counts at 0, and its lots have the stages that they'd have had without the stop.

### Recalling a converter
Use `recall` when you know of a fault without inspecting each lot. It rejects all of the version's
lots, and tightens their layouts. `convert` then refuses any converter that's byte for byte the
same, so a wrapper script has to be edited even if what it runs has been mended. The lots that other
versions made with it stay as they are, and `recall` names those versions.

### Files that change or go missing
If a file's original changes before it's retired, or its output changes or goes, its lot is held and
the file has to be converted again. So you can't correct an output by hand. An earlier output is
never overwritten, but moves to `outputs/.letgo/superseded`.

If an original is missing, its file leaves its lot and is `lost`. Every `check` then names it, and
says if its latest output has changed or gone. When the original is back, the next `check` or
`convert` makes it `waiting`.

A file isn't converted unless the original that was copied is still at its name when the converter
ends. It's `lost` instead, or if another file is there, it waits with the reason `the original
changed during the conversion`.

### Undoing an add
Run `letgo job drop 2009/Thumbs.db --by Kim --reason 'not a statement'`. Then `ledger`, `convert`
and `check` pass over the file, which stays where it is, as does any earlier output. A `lost` file
can't be dropped, so first put a file of that name back and run `check`.

Any `add` that matches a dropped file takes it again, under any layout. Whatever its contents are by
then, it's still owed any inspection that it was, and a version whose lot for it was rejected still
can't convert it.

### The ledger's files
`ledger/events.jsonl` is the full history, with who gave each verdict and when. `ledger/head.json`,
the **head**, has that file's size and SHA-256. If the head is older than the history, after a crash
or a partial restore, the whole, valid entries that follow it stand.

### Earlier releases
A job that an earlier release created has the defaults for easing and stopping, and its standings
follow from its whole history. Its samples and verdicts stand, so it may have an accepted lot that's
now stopped.

Don't go back to an earlier release, which may know nothing of stops or drops. It can't open the
folders of a job that this one created. Nor can it read a ledger that has a kind of entry which is
new to it, or a sample whose size it wouldn't have chosen.

## Limits
### These can cost an original
- **A copy of a job whose folders are links is a second ledger for the same files.** It knows of no
  later failure, so a `retire` in the copy can remove a failed file's original.
- **A failure that has lost its last byte is forgotten if the head is older.** It looks like one
  that a crash cut short, so `retire` goes ahead.
- **A job can be created inside another's outputs.** `init` can't see a job above its own folders,
  so the new job can retire the other's only copies.
- **A damaged original is only reported once.** It's taken to have been amended, so `convert` makes
  a new output from it, and that alone doesn't put it in a sample. The good output stays in
  `outputs/.letgo/superseded`.
- **A missing `head.json` is reported as no ledger, with exit code 1.** If `init` then says that
  `outputs` has to be empty, **don't empty it**, since it may have the only copies. Restore the
  head. An older one will do.
- **Restoring the whole `ledger` folder can't be noticed.** Back it up, but an older copy forgets
  the verdicts, the recalls and the removals since.
- **A version goes by its name.** A failure, a stop or a recall doesn't hold the lots that the same
  program made under another name, unless one has the failed file. Adding `--verify` takes a new
  name, and each name has its own count of failed lots.
- **The lot that `retire` has in hand may still go.** A `fail` or a `recall` goes ahead of the next
  lot, but waits for that one, even if it's about that very lot. On a network disk, `retire` may
  only see those that wait on its own machine.
- **After an interrupted `retire`, no failure can be recorded until the originals can be read.**
  `fail`, `recall` and the listings are refused meanwhile, so remember to try again.
- **What a converter writes elsewhere isn't noticed.** A second page that it puts beside the input
  is discarded.
- **The clock is trusted.** A lot that's accepted while it's slow has its wait cut by as much.
- **A write in the instant before a removal isn't noticed in time,** whether it's to the original or
  to its output. Linux can't compare and remove in one step.

### Permissions and dates
- **Folders' permissions aren't copied.** That matters if you made `outputs` yourself, and rely on
  folders to keep people out. An output that moves to `superseded` also leaves its folder's behind.
- **A file's permissions are only copied when it's converted, and its dates never are.**
- **Without root's rights, an output can lose its original's owner and group.** The warning names no
  file, and the exit code is 0.

### Size and speed
- **Every command reads the whole ledger,** which usually takes about 0.2 s for 100,000 files.
- **Many changes in one very large lot make every later command far slower.** Each took 30 s after
  half of the outputs in a lot of 100,000 had gone and come back.
- **Outputs that are edited in bulk all have to be inspected,** once they're converted again.
- **Each converter that's running takes several open files.** With a hard limit of 1,024 of those,
  `--jobs 300` exits with 3. `--jobs 200` works.

### Rough edges
- **A mistyped `--run` or `--verify` exits with 3,** as a failed disk does.
- **A name that a listing puts in quotes can't be passed back in that form.** Give `pass` or `fail`
  the file's real name.
- **Only move `ledger` between commands.** One that's writing when you do so, or when you remove
  `ledger/turn.lock`, may stop and ask to be run again.

## What's proved
In short, it's proved that an original is only removed once its lot's sample has passed and its wait
is over, that the ledger's rules never forget a failure, and that a draw is fair. What a crash
leaves on the disk is only tested. `stet prove` checks the proofs.

### Samples and acceptance
- A lot is only accepted when its sample isn't empty, and each file in it has passed in that sample.
  The wait runs from the last pass. A new pass is refused if its file has left the lot.
- A sample is only replaced after its lot was held, and the new one starts with no passes.
- An owed file is in every new sample of its lot, until it passes or is retired.
- A sample also has the set number of the lot's other files, or all of them if there are fewer. Each
  is checked for this as it's recorded or read, and one that's read may have an earlier release's
  number instead.
- Every choice of files is equally likely, if the system's random numbers are fair.

### Failures and recalls
- A lot is only rejected for its own failure or its version's recall. It stays rejected, and
  remembers which files failed.
- A lot is only held for a failure in its version or of one of its files, or for a changed file.
- A failure takes back the acceptance or the inspection of each of that version's lots that still
  has originals. It tightens that version and that layout, and starts their streaks again.
- A recall rejects all of its version's lots, and tightens their layouts. The version never has
  another lot, and no conversion is recorded for any converter that has the same digest.

### Easing and stopping
- A new sample has the tightened size if its version or its layout is tightened, or its lot is held
  for a failure. Otherwise it has the normal size.
- A lot only counts in a streak of its own version or layout, once it's accepted on a large enough
  sample that was drawn during that streak.
- A version that isn't recalled is stopped when `--stop-after` of its lots have failed, and no
  sooner. It stays so until it's resumed or recalled.
- None of a stopped version's lots gets a sample, is accepted or begins a removal, and no conversion
  is recorded for a converter with its digest. Each new entry is checked for this.
- A resume changes no lot, and leaves the version tightened with both counts at 0.

### Conversions
- An output is only taken after the converter, and then any verifier, has exited with 0 and left
  nothing running. Its digest is the same before and after the verifier.
- Its folder was listed after the converter had ended, and had just one name in it.
- Digests only count as verified if a conversion recorded them.
- An output is never moved over a file, and only the work folder, `outputs/.letgo/work`, is removed
  as a whole. Clearing that only changes the mode of what was just seen to be a folder in it.

### Changed, lost and dropped files
- A check only records a change that it has just found. It only calls an unretired file unchanged if
  it has just read the original and the output, and both have the verified digests.
- A recorded change takes back the acceptance or the inspection of a lot that still has originals.
  While those stand, the digests that the lot has for its unretired files never change.
- A file only leaves a lot if it has changed, and an edited output takes it out.
- A file whose original is recorded as missing is lost, until it's recorded as found or converted.
- Any waiting file can be dropped, and no other, though not in the middle of a removal. That changes
  nothing else in the ledger, and `drop` only writes through the code that saves and locks that.
- A dropped file stays so until an `add` takes it. It isn't lost, it gets no output, and its
  original isn't removed.
- A lost or dropped file is still owed any inspection that it was, and its lots are remembered.

### Retirement
- A lot's removal only begins once the lot is accepted, has waited and has been checked. `retire`
  also looks for a waiting failure or recall first, and only goes on if it found none.
- An original is only removed once the ledger has saved the start of that removal. It's never
  removed for a stopped version, or while it's owed an inspection.
- The file has just been checked again by then, and the original's size and change time were the
  same before and after that.
- A file is only retired by its lot's removal, and only if its original was seen to be gone, whoever
  took it. It then stays retired, with the same output digest, and joins no other lot.

## What's only tested
The proofs about the ledger say what an entry does, and not that a command records the right one.
The proofs about the commands say which calls they make, and not what the disk then holds. They
trust the few functions that write the ledger, locks, marks and working copies to touch nothing
else, and they don't cover what your converter or verifier does.

So the rest is tested, on a simulated machine in src/ and with the real program in test/. Run
`stet test --scripts` for both.

### Crashes and commands that run at once
- Each command records what it was told before it answers. That survives kills, power cuts and disk
  errors, the outputs are durable first, and the ledger then shows where each file is.
- Every command sees what's whole beyond an older head, and keeps it.
- `retire` finds every failure that's waiting, and lets it go ahead of the next lot.
- Commands can run at the same time, and no answered entry is erased, whenever a lock is removed or
  the ledger is swapped for a copy.

### Converting
- The programs that you named are run on the right files, and their digests are of the programs that
  ran. The output that's recorded is the one that they saw, and an empty one is refused.
- An output has its own original's permissions, whatever takes that one's name and whenever.
- No mode in the work folder stops a run, even without root's rights.
- Each file joins the right lot, a version is kept from the files of its rejected lots, and a
  stopped converter is refused before it places an output.

### Inspecting
- `sample` saves the draw that it made, and `pass` refuses a file that has changed.
- Every lot that should count in a streak does, and goes on counting.
- The listings show what the ledger says. `standing` is compared with a model of the whole history.

### Checking and retiring
- A digest covers the whole file. A check is given all of a lot's files, records every change that
  it finds, and notices damage to a retired file's output.
- `check` looks for every original and names just the right files, and the other commands record an
  original that they find missing.
- `ledger`, `convert` and `check` pass over a dropped file, even in a run that's under way. The
  other files keep their order, and `add` takes it again with no detail.
- A folder that's unmounted, in the wrong place or another job's is left alone.
- Exactly the right originals go in a whole story, which is compared with a model. A new file that
  has a retired one's name is spared.

## Changing the program
The ledger's rules are in src/book.stet, and those that only bind new entries are in
src/new_entries.stet. src/locks.stet explains every lock. NOTES.md has the rules that must always
hold, and the finer ones that this page leaves out.
