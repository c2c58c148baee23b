// Commands whose locks are removed, or whose ledger is swapped for a copy, while they run.
import file_details
import io
import sim
import server/scenarios { move_clock, remove_file, set_disk_fault, start_command, wait, write_file }
import ./stage {
  accept, at_each_file_operation, by_hand, drop_command, events_path, fail_command, has_original,
  head_path, letgo, make_link, move_folder, ok, rows, saved, with_job,
}

with scenarios

type Upset = lock_removed | ledger_swapped

fn cause(upset: Upset) {
  if upset is :lock_removed { return remove_file("job/ledger/turn.lock") }
  copy_ledger()
  link_to_copy()
}

fn copy_ledger() {
  for name in ["id", "head.json", "events.jsonl"] {
    write_file("elsewhere/{name}", saved("job/ledger/{name}"))
  }
}

fn link_to_copy() {
  move_folder("job/ledger", "former")
  make_link("../elsewhere", "job/ledger")
}

const names: List<Text> = ["b/1", "b/2"]

fn originals() -> List<Text> { names.filter(name => has_original(name)) }

// Runs a scene in which b/1 and b/2 are lot 1, which is due, and layout a's files are waiting.
fn with_only_lot_due(scene: fn()) {
  with_job(() => {
    _ = ok("convert b --version v1 --run ./good")
    accept(1)
    move_clock(24h)
    scene()
  })
}

// Pauses the command before each of its file operations in turn, upsets the ledger, and has b/1
// fail. If the command answers too, the history has to have `entry`. Returns its exit code.
fn race_with_failure(command: Str, entry: Str) -> Int {
  upset = each(Upset.all)
  (result, meanwhile) = at_each_file_operation(
    () => letgo(command),
    () => {
      cause(upset)
      failing = start_command("job {fail_command(1, "b/1")}")
      (failing, if failing.wait_for_exit(1s) is none { [] } else { originals() })
    },
  )

  (failing, left_at_answer) = meanwhile else return result.exit_code
  expect failing.wait_for_exit(5m) == 0 and failing.stdout().starts_with("lot 1 rejected")
  expect left_at_answer.all(name => originals().has(name))

  expect rows("lots")[0][5] == "rejected"
  for row in rows("ledger")[4..] { expect (row[3] == "retired") != originals().has(row[0]) }
  expect ok("check") == "1 of 1 lot unchanged\n"
  expect result.exit_code is 0 | 1
  history = saved(if upset is :ledger_swapped { "elsewhere/events.jsonl" } else { events_path })
  expect result.exit_code == 1 or history.contains(entry)
  result.exit_code
}

test "whenever a retire loses its turn, a failure waits, or no original goes after it" {
  with_only_lot_due(() => { _ = race_with_failure("retire", `"type":"failed"`) })
}

test "whenever a command loses its turn, it erases no answered entry, and has none erased" {
  with_only_lot_due(() => {
    // What's beyond the head is cut off if it's torn, and copied if it stands.
    (head, events) = (saved(head_path), saved(events_path))
    match each("none", "torn", "whole") {
      "torn" => write_file(events_path, events + `{"at":`)
      "whole" => {
        _ = ok("add c a/2 --move")
        write_file(head_path, head)
      }
      else => {}
    }

    _ = race_with_failure(drop_command("a/1"), `"type":"dropped"`)
  })
}

test "whenever a failure or a recall loses its turn, it's still recorded" {
  with_only_lot_due(() => {
    command = each("fail 1 b/2", "recall v1")
    expect race_with_failure("{command} --by Kim --reason late", `"reason":"late"`) == 0
  })
}

test "a failure that was waiting before the upset goes ahead of a retire that starts after it" {
  with_only_lot_due(() => {
    set_disk_fault(:stalled("job/originals/b/2"))
    checking = start_command("job check")
    wait(1s)
    failing = start_command("job {fail_command(1, "b/1")}")
    wait(1s)
    for process in [checking, failing] { process.signal(:stop) }
    set_disk_fault(:ok)

    cause(each(Upset.all))
    retiring = start_command("job retire")
    wait(3s)
    for process in [checking, failing] { process.signal(:cont) }
    expect failing.wait_for_exit(5m) == 0 and originals() == names
    for process in [checking, retiring] { expect process.wait_for_exit(5m) == 0 }
    expect originals() == names and rows("lots")[0][5] == "rejected"
  })
}

test "a retire whose ledger is swapped for an earlier copy stops, and leaves that one sound" {
  with_only_lot_due(() => {
    copy_ledger()
    (_, left) = at_each_file_operation(
      () => letgo("retire"),
      () => {
        link_to_copy()
        originals().size
      },
    )

    // It may have taken its turn in the copy. If not, only one that it had in hand may still go.
    count = left else return
    if rows("lots")[0][5] == "retired" {
      expect originals().is_empty()
    } else {
      expect rows("lots")[0][5] == "accepted" and originals().size >= count - 1
    }
  })
}

test "a failure that's waiting follows the ledger to a copy that's made of hard links" {
  with_only_lot_due(() => {
    set_disk_fault(:stalled("job/originals/b/2"))
    retiring = start_command("job retire")
    wait(1s)
    failing = start_command("job {fail_command(1, "b/1")}")
    wait(1s)

    // As after `cp -al`, the locks are the same files in both.
    by_hand(() => {
      io.make_folders("elsewhere")
      for name in io.list_names("job/ledger") {
        file_details.make_hard_link("job/ledger/{name}", "elsewhere/{name}")
      }
    })

    link_to_copy()
    set_disk_fault(:ok)
    expect failing.wait_for_exit(5m) == 0 and rows("lots")[0][5] == "rejected"
    expect retiring.wait_for_exit(5m) == 1 and originals() == names
  })
}
