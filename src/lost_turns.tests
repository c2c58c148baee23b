// Commands whose locks are removed, or whose ledger is swapped for a copy, while they run. What a
// failure does to a `retire` then is in failures_during_retire.tests.
import server/scenarios { write_file }
import ./stage {
  at_each_file_operation, drop_command, events_path, head_path, letgo, ok, rows, saved,
}
import ./upsets { copy_ledger, link_to_copy, originals_left, race_with_failure, with_only_lot_due }

with scenarios

test "whenever a command loses its turn, it erases no answered entry, and has none erased" {
  with_only_lot_due(() => {
    // What's beyond the head is cut off if it's torn, and copied if it stands.
    (head, events) = (saved(head_path), saved(events_path))
    match each("none", "torn", "whole") {
      "torn" => write_file(events_path, events + `{"at":`)
      "whole" => {
        _ = ok("add c a/2 --move")
        write_file(head_path, head)
      }
      else => {}
    }

    _ = race_with_failure(drop_command("a/1"), `"type":"dropped"`)
  })
}

test "whenever a failure or a recall loses its turn, it's still recorded" {
  with_only_lot_due(() => {
    command = each("fail 1 b/2", "recall v1")
    expect race_with_failure("{command} --by Kim --reason late", `"reason":"late"`) == 0
  })
}

test "a retire whose ledger is swapped for an earlier copy stops, and leaves that one sound" {
  with_only_lot_due(() => {
    copy_ledger()
    (_, left) = at_each_file_operation(
      () => letgo("retire"),
      () => {
        link_to_copy()
        originals_left().size
      },
    )

    // It may have taken its turn in the copy. If not, only one that it had in hand may still go.
    count = left else return
    if rows("lots")[0][5] == "retired" {
      expect originals_left().is_empty()
    } else {
      expect rows("lots")[0][5] == "accepted" and originals_left().size >= count - 1
    }
  })
}
