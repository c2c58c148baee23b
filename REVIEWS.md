# Reviews

## 2027-01-09, at 2062453
No way was found to lose an original early within one job whose ledger is intact, or to bring back
a dropped file without an `add`.

Tried on the built program:
- 400 random stories of 90 steps, with drops, failures, recalls, edits, missing files and older
  heads. Each checked which originals went, and that dropped files stayed out and untouched.
- About 60 odd names, as files and as folders, from `add` and `drop` through to `retire`.
- Converters that misbehave, signals, originals that change during a run, and commands at once.
- Owners, modes and ACLs, very long waits, jobs inside jobs, and one lot of 100,000 files.

Not tried: other users, real mounts, a full disk and real power cuts.

### Bugs, worst first
Here `slow` is a converter that runs `sleep 1; cp "$1" "$2"`.

1. **A private statement's output can be left readable by everyone.** With umask 022, make
   `job/outputs` yourself, and give `originals/a` the owner 1234 and mode 600. Run
   `init --wait 0s`, `add x a` and `convert x --version v --run ./slow`. Move `a` away while the
   converter runs, and put it back afterward. Then `check`, `sample`, `pass` and `retire`.
   - Right: the output has mode 600, or the file isn't converted. NOTES.md says "An output has its
     original's permissions".
   - Seen: every command exits with 0, and the only copy has mode 644 and belongs to whoever ran
     `convert`. Left in place, an original's owner and mode are both copied.
2. **One check of a very large lot slows every later command a hundredfold.** Run
   `init --lot-size 100000 --wait 0s`, and convert and retire 100,000 small files in 100 folders.
   Move the first 50 output folders away, `check`, put them back, and `check` again.
   - Right: about 0.2 s for a command, as README.md says. `ledger` took 0.3 s just before.
   - Seen: the checks took 16 s and 33 s. With every file sound again, `lots`, `standing` and `fail`
     each took 30 s, which would make 20 verdicts take ten minutes. Also, `ledger` took 8 s when
     that lot's `retire` had been killed halfway.
3. **A dropped file can still end a run that's under way.** Add `a` and `b`, and convert with
   `slow`. While it runs, `drop a`, move `a` away and leave a symbolic link in its place. A link in
   place of its folder does the same.
   - Right: `converted 1 of 1 file`, and exit code 0. The ticket lets a dropped file be moved away,
     and NOTES.md says that the run "says nothing of a file that's dropped".
   - Seen: `"job/originals/a": it's a symbolic link, which isn't followed`, and exit code 3, which
     means a failed disk or a damaged ledger. The batch is thrown away, so `b` is still waiting. It
     happens without the drop too, though a link that's there from the start only fails that file.
4. **A ledger that has lost its head is said not to exist.** Convert a file, delete
   `ledger/head.json`, and run `ledger` or `check`.
   - Right: exit code 3 and word that the ledger has to be restored, as README.md gives for damage.
     The whole history is still in `events.jsonl`.
   - Seen: `there's no ledger in job/ledger`, and exit code 1. `init` then says
     `"job/outputs" has to be empty`, which invites clearing out what may be the only copies.

### For the owner to decide
Each was seen. Most are named in README.md or NOTES.md, and may be as you want them.

- **A failure doesn't reach the same converter's lots under another version name.** Adding
  `--verify` forces a new name. With `--stop-after 1`, a failure stopped `v1`, and `retire` then
  removed the originals of the same program's lot under `v1v`, without a word. Also, one program
  failed four lots under four names, and was never stopped.
- **A failure waits while `retire` checks that very lot.** A `fail` that was given 0.3 s into the
  `retire` of a 1.5 GB lot was recorded only after both originals had gone, the failed one too.
- **A copy of the job folder is a second ledger for the same files,** if `originals` and `outputs`
  are links. After `cp -a job job.bak` and a `fail` in `job`, `letgo job.bak retire` removed the
  failed file's original. Restoring an older `ledger` folder has the same risk.
- **With an older head, a failure that has lost its last byte is forgotten.** With the newline cut
  from the end of `events.jsonl`, `retire` removed the failed file's original, and exited with 0.
- **A job can be created inside another's outputs.** With `originals` linked to
  `../j1/outputs/2009`, it retired j1's only copy, and j1's `check` then asked for it back.
- **A damaged original is reported once.** After it was overwritten with rubbish, the second `check`
  exited with 0, and `convert` made an output from the rubbish. The file isn't owed an inspection.
  The good output stays in `outputs/.letgo/superseded`.
- **A subfolder that's away when an interrupted removal is settled has its files called retired.**
  Once it's back, `check` names them, but they can't be converted again.
- **The ticket's own Thumbs.db can't be dropped once it's `lost`.** It takes a stand-in file and a
  `check` first, and the refusal doesn't say so.
- **A file that's dropped and added again isn't wholly new.** With other contents and another
  layout, the version whose lot for it was rejected still skipped it. NOTES.md asks about this.
- **The converter can be started on a file after its drop,** if that's in the batch in hand. The
  result is thrown away, but the ticket says that `convert` "doesn't try it".

## 2027-01-09, a second look, at 6ab4c59
This looked where the review above didn't, and doesn't repeat its findings. The code is the same.

Tried on the built program, with nothing wrong found:
- 8,229 runs of the commands that write (all but `resume`), each with a kill, a disk error or a full
  disk injected at one system call. The ledger still showed where each file was, kept all that had
  been answered, and let the command be run again.
- 1,200 random stories that began under five earlier builds of the program and ended under this one.
  No ledger was refused, and none of the 2,319 originals that this one removed should have stayed.
- 100,000 files in 20,000 lots, and all of them unconvertible or lost. Paths of 5,000 bytes, names
  that differ only in their encoding, hard links, odd job paths and the largest settings.

Also tried: several commands waiting for a `retire`, a ledger that's replaced while in use, and
ordinary file permissions (as root without its capabilities). Not tried: other users, real mounts
and real power cuts.

### Bugs, worst first
1. **`retire` goes on to later lots while a failure is waiting, if another command is waiting too.**
   Run `init --wait 0s --lot-size 1`, and convert and accept twelve files of 100 MB, `f01` to `f12`.
   Start `retire`, then `sample 12` 0.05 s later, and `fail 2 f02` 0.05 s after that. Lot 1 is still
   in hand then, and takes about 0.4 s.
   - Right: only `f01` goes. NOTES.md says "A failure that's reported during a `retire` waits for
     the lot in hand, and holds the later ones". Without the `sample`, that held in all 20 runs.
   - Seen: in 11 of 20 runs, `f02`'s original was removed before its failure was recorded, which
     left the bad output as the only copy. With `check` in place of `sample`, that happened in 14 of
     20, and up to four later lots were retired. It only takes a second inspector at work.
2. **A recorded failure is erased if the ledger's lock is replaced while a command runs.** With
   `--wait 0s`, convert and accept one lot with a small file `a` and a file of 1 GB. Start `retire`.
   After 0.3 s, remove `ledger/turn.lock`, as someone might when `fail` hangs without a word, and
   run `fail 1 a`. Copying `ledger` elsewhere and leaving a link in its place does the same.
   - Right: `retire` honors the failure, or stops. Rule 7 in NOTES.md says that a failure which is
     whole in the history is never forgotten.
   - Seen: `fail` answers `lot 1 rejected`, and its entry is in `events.jsonl`. Then `retire` removes
     both originals and exits with 0, and the entry is gone. `standing` shows the version as
     `normal`, and `check` exits with 0. Nothing shows that there was ever a failure.
3. **One read-only folder that a converter leaves behind blocks every later `convert`.** Without
   root's rights, add `a.tar`, `b.tar` and `c.tar`. Each has a file `pages/p`, and in `b.tar` the
   folder has mode 555. Convert them with a script that unpacks beside its input:
   `d=$(dirname "$1"); python3 -m tarfile -e "$1" "$d" && cat "$d"/pages/* > "$2"`.
   - Right: all three are converted, or at worst `b.tar` fails alone. README.md keeps exit code 3
     for a failed disk or a damaged ledger.
   - Seen: `access is denied` for a path in `outputs/.letgo/work`, exit code 3, and all three still
     waiting. The message doesn't name `b.tar`. Every later `convert` also exits with 3, even after
     `drop b.tar` and with another converter, until someone mends that hidden folder by hand.
4. **A mistyped program gets the exit code for a failed disk.** Run `convert` with a `--run` or a
   `--verify` that doesn't exist, or a `--run` that isn't executable.
   - Right: exit code 1 or 2, as README.md gives them. A script with no `#!` line does get 1.
   - Seen: exit code 3, though the message is clear.

### For the owner to decide
Each was seen.

- **Any other file that a converter writes is deleted without a word.** One wrote `"$2"` and
  `"$2.page2"`. It counted as verified, the second page was thrown away, and the original was retired
  once the sample had passed. If only a few statements have a second file, a sample can miss them.
- **An output that's set aside loses its folder's protection.** With `outputs` made by hand and
  `outputs/vip` at mode 700, converting `vip/a` again left the earlier output readable by everyone,
  in `outputs/.letgo/superseded/1/vip`. README.md doesn't warn of this for a folder that you protect.
- **Permissions are only copied at conversion, and dates never are.** An original that was changed to
  mode 600 afterward was retired, and left an output of mode 644. An original's date of 2009 went
  with it, and isn't in the ledger either.
- **Without root's rights, an output can lose its original's owner and group.** One of mode 640, in a
  group that the runner isn't in, got mode 600. The warning names no file, and the exit code is 0.
- **After an interrupted `retire`, no failure can be recorded without the originals.** While they
  were away, `fail`, `recall` and `ledger` were refused. With one of the lot's folders
  unreadable, `fail` and `ledger` exited with 3. The inspector has to remember to try again.
- **A name that's printed in quotes can't be passed back.** For `stmt "final".txt`, `pass` and `fail`
  refuse the name as `sample` shows it, and `fail` says `the ledger has no such file`.
- **Outputs that are edited in bulk all have to be inspected.** After a newline was added to each of
  100,000 outputs, and they were converted again, the next sample had all 100,000. With those in one
  lot, `ledger` took 10 s.
