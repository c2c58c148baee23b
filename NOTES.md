# Notes

## Open questions
None.

## Rules that must always hold
1. No original is removed until its verified replacement and its lot's acceptance are on the disk,
   and the waiting period is over.
2. A lot is accepted only when every file in its sample has passed. If its outputs change after
   that, it's inspected again.
3. Restarting never redraws a sample.
4. A failure or a recall that's whole in the ledger's history is never forgotten, however old the
   head is. No command erases another's answered entry of any kind, even if a lock is removed or the
   ledger is moved while it runs.
5. A failure puts related, unretired lots on hold, and once it's answered, no original that it holds
   is removed. A failure or a recall that's waiting is recorded before `retire` starts another lot.
6. Every failure tightens sampling, which only eases after the full streak of accepted lots.
7. While a version is stopped, it converts nothing, none of its lots is accepted, and none of their
   originals is removed. Only a recorded resume or recall ends a stop, and no crash, restart or
   older head does.
8. No file is converted by a program that has been recalled, whatever it's called now.
9. After any crash, the ledger shows where each file really is.
10. `check` never exits with 0 while an added file has lost its original without being retired,
    unless the file has been dropped.
11. Dropping a file never removes or changes an original or an output. The file stays out of the
    job, through any crash, restart or older head, until an `add` takes it again.
12. A file never counts as converted if its converter left anything beside the output.
13. An output only takes its permissions from the original that it was made from.

## Other rules
### Setting up
- If `init` makes `outputs` and `ledger`, they're private.
- `init` marks the originals and the outputs with `.letgo/job`, at their tops. Without its own mark,
  a folder is taken to be unmounted, and is refused. An earlier release gave both the same mark, so
  in a job that it created, one can still be mistaken for the other.
- Only regular files are originals. No link among them is followed, and emptied folders stay.
- `add` reports and leaves out a folder that's another job's originals, outputs or ledger. That goes
  by the mark, which stays after a job is finished.
- `add` only names an unreadable folder if the pattern could match inside it. A disk error isn't
  that: it adds nothing, and exits with 3.

### Converting
- `convert` refuses a layout that has no files, and dropped ones don't count.
- A file that can't be converted is tried again by each `convert`. That isn't a failed inspection.
- A file isn't converted if its output can't be read, or if its output's name can't be used, as when
  a folder has it.
- If an original isn't at its name when its converter ends, that's the reason which is given, even
  if the converter failed too. One that's back when its batch is recorded waits, and isn't lost.
- A run whose converter is recalled or stopped ends after its batch, and records none of that batch.
- What this user can't remove from the work folder, such as another user's folder, stays. Each run
  then names the work folder, and its exit code is as usual.

### Verdicts, streaks and stops
- Any file that has been in a lot can fail, even if it wasn't drawn or has been retired or dropped.
  A failure can't be withdrawn. Repeating a verdict changes nothing.
- Another failed file in a rejected lot starts both streaks again, but isn't another failed lot. So
  a version can be tightened with no failed lots.
- Owed files count toward the size that a sample needs for its lot to count in a streak. The lot
  then stays in that streak, whatever holds the lot.
- `sample` and `pass` refuse a stopped lot without checking its files.
- `fail` only ends with the line about a stop if the lot that it names is the stopped version's.
- `recall` also names a version with the same converter that has no lots.

### Lost and dropped files
- An original is missing if there's no regular file at its name. One that can't be looked at is
  reported, and its position stays.
- `convert` tries its layout's lost files, and looks for the originals of every layout's. An
  original's return isn't a problem, so it's not reported.
- A change to a lost file's output is only reported. It doesn't make the file owed an inspection.
- `drop` goes by the ledger's position, and doesn't look for the original.
- A file that's added again after a drop comes last. Its earlier output is no longer watched.
- A run that's under way says nothing of a file that's dropped, and doesn't count it, even if it's
  added again meanwhile. If it's in the batch in hand, the converter may still be run on a copy.

### Retiring
- `retire` waits for any `fail` or `recall` that's running, even one that's suspended, or that's
  about another version.
- An original that's open for writing isn't removed, where Linux can tell.
- An original that a running `retire` finds missing is lost. After an interrupted one, there's no
  telling who removed it, so it's retired, even if its subfolder was only away.
- Settling an interrupted removal removes nothing. The rest waits for the next `retire`.
- A retired file isn't converted again, even if its original is restored and its version has been
  recalled. That takes another name, or another job. A regular file that has its name is left alone,
  and is reported by `add` and by every `check` until someone moves it.

### The ledger
- A listing puts JSON's quotes around a name that has a control character or a double quote.
- An entry is whole once its line has ended. So a command that's interrupted may have taken effect,
  or part of it, as with a large `add`. Running it again does the rest.
- Whole entries after a bad line beyond the head stand if a crash could have left them, as parts of
  one batch. If they include a verdict, a sample, a recall, a resume, a drop, a removal or a new
  version, the bad line may have been a failure. So the ledger is refused as damaged, and nothing is
  erased.
- A whole entry beyond the head that breaks a rule is ignored, unless it's a failure or a recall.
  Then the ledger is refused as damaged.
- Keeping what's beyond the head takes room for a second copy of `events.jsonl`, and the right to
  write. `lots` and `ledger` show it without either.
- A command that stops because `turn.lock` was removed or `ledger` was replaced exits with 1. A
  `fail` or a `recall` takes another turn instead, after any removal that has begun.

### An earlier release's history
- A lot that was accepted after its version would have been stopped counts for its layout's streak,
  and not for its version's. One that was still being inspected counts for both if it's accepted
  after the resume, and its sample was drawn since the latest failure.
- If a failure was recorded without holding the file's present lot, `retire` holds that when it's
  due.
- If an edited output was left in its lot, the file leaves at the lot's next check. If it has been
  retired already, `ledger` says that its output was never verified.
