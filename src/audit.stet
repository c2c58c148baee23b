// Compares the files on the disk with what the ledger says, and reopens the lots that differ.
import io
import ./book { Book }
import ./digests
import ./events { Changed, Found, Lost }
import ./folders { Job, Trees }
import ./ledger { Ledger }
import ./locks { Turn }
import ./lots { Change, Digest, Member }
import ./outcome { Outcome }
import ./rules

// Other commands wait while a check looks for this many originals.
const files_per_turn = 500

pub fn check_all(job: Job) -> Outcome {
  var ledger = Ledger.open(job), result = Outcome.new(), unchanged = 0, seen = Set<Text>()
  trees = job.open_trees()
  lot_count = ledger.count_lots()
  for number in 1..=lot_count {
    turn = ledger.take_turn()
    names = ledger.book.current_files(number)
    if check_files(edit ledger, turn, trees, number, names, edit result) { unchanged += 1 }
    seen.extend(names)
  }

  for names in ledger.book.file_names().chunks(files_per_turn) {
    turn = ledger.take_turn()
    for name in names {
      // A convert may have put it in a lot meanwhile.
      if ledger.book.current_lot(name) is some(number) and not seen.has(name) {
        _ = check_files(edit ledger, turn, trees, number, [name], edit result)
      }

      {
        if ledger.book.needs_conversion(name) {
          check_unconverted(edit ledger, turn, trees, name, edit result)
        } else if ledger.book.is_retired(name) and folders.has_file(trees.originals, name) {
          result.warn("{name}: it's retired, but a file of its name is among the originals")
        }
      } catch io.Error(e) {
        result.warn("{name} can't be checked: {e}")
      }
    }

    ledger.commit(turn)
  }

  result.say("{unchanged.with_commas()} of {lot_count.with_noun("lot", "lots")} unchanged")
  result
}

// A lost file goes on being reported, and so does its output, which may be the only copy.
fn check_unconverted(
  edit ledger: Ledger,
  turn: Turn,
  trees: Trees,
  name: Str,
  edit report: Outcome,
) {
  claim if succeeds and report.problems.size == old report.problems.size {
    look_for_original(name: name) returned true
  }

  if look_for_original(edit ledger, turn, trees, name) { return }
  report.warn("{name}: its original is missing")

  latest = ledger.book.files[name].output else return
  match digests.find(trees.outputs, ledger.book.policy.output_of(name)) {
    none => report.warn("{name}: its output is gone")
    some(output) => if output != latest { report.warn("{name}: its output has changed") }
  }
}

// Returns whether a file that's in no lot has its original, and records it if that's news.
pub fn look_for_original(edit ledger: Ledger, turn: Turn, trees: Trees, name: Str) -> Bool {
  claim if succeeds {
    any folders.has_file(tree, path) returned found {
      tree.name == trees.originals.name and path == name and found == result
    }
  }

  claim before Ledger.record(_, _, event) {
    (event is :lost(lost) and lost.file == name and last folders.has_file returned false)
      or (event is :found(found) and found.file == name and last folders.has_file returned true)
  }

  claim rules.keeps_versions(old ledger.book, ledger.book)

  is_there = folders.has_file(trees.originals, name)
  was_lost = ledger.book.lost.has(name)
  if is_there and was_lost { ledger.record(turn, :found(Found { file: name })) }
  if not is_there and not was_lost { ledger.record(turn, :lost(Lost { file: name })) }
  is_there
}

// Returns true if all of the lot's files are as the ledger had them.
pub fn check_lot(
  edit ledger: Ledger,
  turn: Turn,
  trees: Trees,
  number: Int,
  edit result: Outcome,
) -> Bool {
  check_files(edit ledger, turn, trees, number, ledger.book.current_files(number), edit result)
}

// Like `check_lot`, for some of a lot's files. It saves and reports each change that it finds.
pub fn check_files(
  edit ledger: Ledger,
  turn: Turn,
  trees: Trees,
  number: Int,
  names: [Text],
  edit report: Outcome,
) -> Bool {
  // A lot is only held for a change that was just found.
  claim before Ledger.record(_, _, event) {
    event is :changed(changed)
      and changed.lot == number
      and last find_change(number: number, name: changed.file) returned some(changed.change)
  }

  // They're only intact if each one was read, and was unchanged.
  claim if succeeds and result {
    every name in names { find_change(number: number, name: name) returned none }
  }

  var are_intact = true
  for name in names {
    // A file that can't be read may be fine, so that changes nothing in the ledger.
    found = find_change(trees, ledger.book, number, name) catch io.Error(e) {
      report.warn("lot {number}: {name} can't be checked: {e}")
      are_intact = false
      continue
    }

    if found is some(change) {
      ledger.record(turn, :changed(Changed { lot: number, file: name, change }))
      are_intact = false
    }

    // This goes on being reported, since it's the only copy.
    if ledger.book.lot(number).members.get(name)?.fate == :damaged {
      report.warn("lot {number}: {name}: it's retired, and its output has to be restored")
    } else if found is some(change) {
      report.warn("lot {number}: {name}: {describe(change)}")
    }
  }

  ledger.commit(turn)
  are_intact
}

pub fn find_change(trees: Trees, state: Book, number: Int, name: Str) -> Change? {
  // A file is only called unchanged if both of its digests were just read, and are the verified
  // ones.
  claim if succeeds
      and result is none
      and state.lots[number - 1].members.get(name) is some(member)
      and member.fate is :kept {
    member.is_verified
      and any digests.find(tree, path) returned found {
        tree.name == trees.originals.name and path == name and found == member.original
      }
      and any digests.find(tree, path) returned found {
        tree.name == trees.outputs.name
          and path == state.policy.output_of(name)
          and found == member.output
      }
  }

  member = state.lot(number).members[name]
  output_name = state.policy.output_of(name)
  if member.fate is not :kept {
    return change_since_retirement(member, digests.find(trees.outputs, output_name))
  }

  original = digests.find(trees.originals, name) else return :original_gone
  if original != member.original { return :original_changed }

  output = digests.find(trees.outputs, output_name) else return :output_gone
  if output != member.output or not member.is_verified { return :output_edited(output) }
  none
}

fn change_since_retirement(member: Member, output: Digest?) -> Change? {
  if output == member.output {
    return if member.fate is :damaged { :output_restored } else { none }
  }

  if member.fate is :damaged { return none }
  :output_changed(output else return :output_gone)
}

fn describe(change: Change) -> LogLine {
  match change {
    :output_edited(_) | :output_changed(_) =>
      "its output has changed, so it has to be converted again"
    :output_gone => "its output is gone, so it has to be converted again"
    :output_restored => "its output has been restored"
    :original_changed => "the original has changed, so it has to be converted again"
    :original_gone => "the original is gone, so it has left the lot"
  }
}
