// The retire command, which is the only code that removes an original.
import file_details
import io
import ./audit
import ./events { Reopened, Retiring }
import ./folders { Job, Trees }
import ./ledger { Ledger }
import ./locks { Turn }
import ./outcome { Outcome }
import ./rules

pub fn retire_due_lots(job: Job, is_dry_run: Bool) -> Outcome {
  claim before retire_lot(_, _, _, number, _) {
    not is_dry_run and last audit.check_lot(number: number) returned true
  }

  // Since the lot's turn began, it has looked for a waiting failure or recall, and found none.
  claim before retire_lot(_, _, _, _, _) {
    last locks.are_notices_down returned true
      and after Ledger.take_turn returned _ { locks.are_notices_down called }
  }

  var ledger = Ledger.open(job), result = Outcome.new()
  trees = job.open_trees()
  for number in 1..=ledger.count_lots() {
    // Each lot has a turn of its own, so a failure that's reported meanwhile saves the later ones.
    turn = take_turn_after_failures(edit ledger)
    if not ledger.book.is_due(number, Clock.now()) { continue }

    if is_dry_run {
      count = ledger.book.lot(number).kept_files().size
      result.say("lot {number} is due: {count.with_noun("original", "originals")}")
    } else if audit.check_lot(edit ledger, turn, trees, number, edit result) {
      if ledger.book.owed_original(number) is some(file) {
        hold_for_failure(edit ledger, turn, number, file, edit result)
      } else {
        retire_lot(edit ledger, turn, trees, number, edit result)
      }
    }
  }

  if result.text.is_empty() and result.problems.is_empty() { result.say("no lot is due") }
  result
}

// Gives the turn up again for as long as any failure or recall is waiting.
fn take_turn_after_failures(edit ledger: Ledger) -> Turn {
  loop {
    {
      turn = ledger.take_turn()
      if locks.are_notices_down(ledger.job, 0s) { return turn }
    }

    _ = locks.are_notices_down(ledger.job, forever)
  }
}

// Records the hold that should have followed the file's failure.
fn hold_for_failure(edit ledger: Ledger, turn: Turn, number: Int, file: Str, edit result: Outcome) {
  failed_lot = ledger.book.last_failure(file) else panic("any other cause holds the file's lot")
  ledger.record(turn, :reopened(Reopened { lot: number, file, failed_lot }))
  ledger.commit(turn)
  result.warn("lot {number}: {file}: it failed in lot {failed_lot}, so this lot needs a new sample")
}

fn retire_lot(edit ledger: Ledger, turn: Turn, trees: Trees, number: Int, edit result: Outcome) {
  claim before remove_original(_, _, _, _, _) { folders.sync_with_parents returned _ }

  names = ledger.book.lot(number).kept_files()
  prove every name in names { rules.has_original(ledger.book.lots[number - 1], name) }

  // The outputs were synced when they were made, but may have been restored or moved since.
  folders.sync_with_parents(trees.outputs, names.map(name => ledger.book.policy.output_of(name)))
  _removing = locks.lock_for_removal(trees)
  ledger.record(turn, :retiring(Retiring { lot: number }))
  ledger.commit(turn)

  // An original that's missing before its own turn is lost, and not retired.
  var tried = List<Text>()
  for name in names {
    match remove_original(ledger, turn, trees, number, name) {
      :removed => {}
      :kept(cause) => result.warn("lot {number}: {name} wasn't removed: {cause}")
      :changed => break
    }

    tried.push(name)
  }

  removed = ledger.settle_removal(turn, tried)
  result.say(
    "lot {number}: retired {removed.with_commas()} of {names.size.with_noun("original", "originals")}"
  )
  if tried.size < names.size {
    result.warn("lot {number}: its files changed while it was being retired")
    _ = audit.check_lot(edit ledger, turn, trees, number, edit result)
  }
}

type Attempt = removed | kept(LogLine) | changed

// Both files are read again, since checking a whole lot takes long enough for one to change.
fn remove_original(ledger: Ledger, turn: Turn, trees: Trees, number: Int, name: Str) -> Attempt {
  // The saved ledger has this lot's removal under way, so it's accepted and its wait is over.
  proved require ledger.is_committed() and ledger.book.removal?.lot == number

  // Its version isn't stopped.
  proved require not ledger.book.stopped_versions.has(ledger.book.lots[number - 1].version)

  // The file has passed since it was last drawn, failed or edited, in whichever lot that was.
  proved require not ledger.book.owed.has(name)

  claim before io.Folder.remove(tree, removed, _) {
    tree.name == trees.originals.name
      and removed == name
      and last audit.find_change(number: number, name: name) returned none
  }

  claim before io.Folder.remove(_, _, _) { not ledger.book.dropped.has(name) }

  // The original is looked at before and after those reads, so a write during them is noticed.
  claim before audit.find_change(_, _, _, _) { file_details.metadata_in called }
  claim before io.Folder.remove(_, _, _) {
    after audit.find_change returned _ { file_details.metadata_in called }
      and last file_details.metadata_in returned some(latest)
      and every file_details.metadata_in returned seen {
        seen?.size == latest.size and seen?.changed == latest.changed
      }
  }

  {
    seen = file_details.metadata_in(trees.originals, name) else return :changed
    if audit.find_change(trees, ledger.book, number, name) is not none { return :changed }
    if trees.originals.is_open_for_writing(name) == true {
      return :kept("a program is writing to it")
    }

    turn.confirm()

    // `file_changes.remove_if_same_in` would leave a hidden file among the originals after a kill.
    latest = file_details.metadata_in(trees.originals, name) else return :changed
    if not latest.is_same_file(seen)
        or (latest.size, latest.modified, latest.changed)
          != (seen.size, seen.modified, seen.changed) {
      return :changed
    }

    trees.originals.remove(name, durable: false)  // Settling the removal syncs the folders.
    Attempt.removed
  } catch io.Error(cause) {
    :kept("{cause}")
  }
}
