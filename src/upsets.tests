// Ways to make a running command lose its turn, for the tests that do so.
import server/scenarios { move_clock, remove_file, start_command, write_file }
import ./stage {
  accept, at_each_file_operation, events_path, fail_command, has_original, letgo, make_link,
  move_path, ok, rows, saved, with_job,
}

pub type Upset = lock_removed | ledger_swapped

pub fn cause(upset: Upset) {
  if upset is :lock_removed { return remove_file("job/ledger/turn.lock") }
  copy_ledger()
  link_to_copy()
}

pub fn copy_ledger() {
  for name in ["id", "head.json", "events.jsonl"] {
    write_file("elsewhere/{name}", saved("job/ledger/{name}"))
  }
}

pub fn link_to_copy() {
  move_path("job/ledger", "former")
  make_link("../elsewhere", "job/ledger")
}

pub const due_files: List<Text> = ["b/1", "b/2"]

pub fn originals_left() -> List<Text> { due_files.filter(name => has_original(name)) }

// Runs a scene in which b/1 and b/2 are lot 1, which is due, and layout a's files are waiting.
pub fn with_only_lot_due(scene: fn()) {
  with_job(() => {
    _ = ok("convert b --version v1 --run ./good")
    accept(1)
    move_clock(24h)
    scene()
  })
}

// Pauses the command before each of its file operations in turn, upsets the ledger, and has b/1
// fail. If the command answers too, the history has to have `entry`. Returns its exit code.
pub fn race_with_failure(command: Str, entry: Str) -> Int {
  upset = each(Upset.all)
  (result, meanwhile) = at_each_file_operation(
    () => letgo(command),
    () => {
      cause(upset)
      failing = start_command("job {fail_command(1, "b/1")}")
      (failing, if failing.wait_for_exit(1s) is none { [] } else { originals_left() })
    },
  )

  (failing, left_at_answer) = meanwhile else return result.exit_code
  expect failing.wait_for_exit(5m) == 0 and failing.stdout().starts_with("lot 1 rejected")
  expect left_at_answer.all(name => originals_left().has(name))

  expect rows("lots")[0][5] == "rejected"
  for row in rows("ledger")[4..] { expect (row[3] == "retired") != originals_left().has(row[0]) }
  expect ok("check") == "1 of 1 lot unchanged\n"
  expect result.exit_code is 0 | 1
  history = saved(if upset is :ledger_swapped { "elsewhere/events.jsonl" } else { events_path })
  expect result.exit_code == 1 or history.contains(entry)
  result.exit_code
}
