# Reviews

## 2027-01-09, at 2062453
No way was found to lose an original early within one job whose ledger is intact, or to bring back
a dropped file without an `add`.

Tried on the built program:
- 400 random stories of 90 steps, with drops, failures, recalls, edits, missing files and older
  heads. Each checked which originals went, and that dropped files stayed out and untouched.
- About 60 odd names, as files and as folders, from `add` and `drop` through to `retire`.
- Converters that misbehave, signals, originals that change during a run, and commands at once.
- Owners, modes and ACLs, very long waits, jobs inside jobs, and one lot of 100,000 files.

Not tried: other users, real mounts, a full disk and real power cuts.

### Bugs, worst first
Here `slow` is a converter that runs `sleep 1; cp "$1" "$2"`.

1. **A private statement's output can be left readable by everyone.** With umask 022, make
   `job/outputs` yourself, and give `originals/a` the owner 1234 and mode 600. Run
   `init --wait 0s`, `add x a` and `convert x --version v --run ./slow`. Move `a` away while the
   converter runs, and put it back afterward. Then `check`, `sample`, `pass` and `retire`.
   - Right: the output has mode 600, or the file isn't converted. NOTES.md says "An output has its
     original's permissions".
   - Seen: every command exits with 0, and the only copy has mode 644 and belongs to whoever ran
     `convert`. Left in place, an original's owner and mode are both copied.
2. **One check of a very large lot slows every later command a hundredfold.** Run
   `init --lot-size 100000 --wait 0s`, and convert and retire 100,000 small files in 100 folders.
   Move the first 50 output folders away, `check`, put them back, and `check` again.
   - Right: about 0.2 s for a command, as README.md says. `ledger` took 0.3 s just before.
   - Seen: the checks took 16 s and 33 s. With every file sound again, `lots`, `standing` and `fail`
     each took 30 s, which would make 20 verdicts take ten minutes. Also, `ledger` took 8 s when
     that lot's `retire` had been killed halfway.
3. **A dropped file can still end a run that's under way.** Add `a` and `b`, and convert with
   `slow`. While it runs, `drop a`, move `a` away and leave a symbolic link in its place. A link in
   place of its folder does the same.
   - Right: `converted 1 of 1 file`, and exit code 0. The ticket lets a dropped file be moved away,
     and NOTES.md says that the run "says nothing of a file that's dropped".
   - Seen: `"job/originals/a": it's a symbolic link, which isn't followed`, and exit code 3, which
     means a failed disk or a damaged ledger. The batch is thrown away, so `b` is still waiting. It
     happens without the drop too, though a link that's there from the start only fails that file.
4. **A ledger that has lost its head is said not to exist.** Convert a file, delete
   `ledger/head.json`, and run `ledger` or `check`.
   - Right: exit code 3 and word that the ledger has to be restored, as README.md gives for damage.
     The whole history is still in `events.jsonl`.
   - Seen: `there's no ledger in job/ledger`, and exit code 1. `init` then says
     `"job/outputs" has to be empty`, which invites clearing out what may be the only copies.

### For the owner to decide
Each was seen. Most are named in README.md or NOTES.md, and may be as you want them.

- **A failure doesn't reach the same converter's lots under another version name.** Adding
  `--verify` forces a new name. With `--stop-after 1`, a failure stopped `v1`, and `retire` then
  removed the originals of the same program's lot under `v1v`, without a word. Also, one program
  failed four lots under four names, and was never stopped.
- **A failure waits while `retire` checks that very lot.** A `fail` that was given 0.3 s into the
  `retire` of a 1.5 GB lot was recorded only after both originals had gone, the failed one too.
- **A copy of the job folder is a second ledger for the same files,** if `originals` and `outputs`
  are links. After `cp -a job job.bak` and a `fail` in `job`, `letgo job.bak retire` removed the
  failed file's original. Restoring an older `ledger` folder has the same risk.
- **With an older head, a failure that has lost its last byte is forgotten.** With the newline cut
  from the end of `events.jsonl`, `retire` removed the failed file's original, and exited with 0.
- **A job can be created inside another's outputs.** With `originals` linked to
  `../j1/outputs/2009`, it retired j1's only copy, and j1's `check` then asked for it back.
- **A damaged original is reported once.** After it was overwritten with rubbish, the second `check`
  exited with 0, and `convert` made an output from the rubbish. The file isn't owed an inspection.
  The good output stays in `outputs/.letgo/superseded`.
- **A subfolder that's away when an interrupted removal is settled has its files called retired.**
  Once it's back, `check` names them, but they can't be converted again.
- **The ticket's own Thumbs.db can't be dropped once it's `lost`.** It takes a stand-in file and a
  `check` first, and the refusal doesn't say so.
- **A file that's dropped and added again isn't wholly new.** With other contents and another
  layout, the version whose lot for it was rejected still skipped it. NOTES.md asks about this.
- **The converter can be started on a file after its drop,** if that's in the batch in hand. The
  result is thrown away, but the ticket says that `convert` "doesn't try it".
