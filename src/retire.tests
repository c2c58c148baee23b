import server/scenarios { move_clock, read_file, remove_file, write_file }
import ./stage { accept, fail_command, letgo, ok, positions, refused, rows, stages, with_lots }

with scenarios

// Runs a scene in which lot 2, of b/1 and b/2, was accepted a day ago.
fn with_due_lot(scene: fn()) {
  with_lots(() => {
    accept(2)
    move_clock(24h)
    scene()
  })
}

fn has_original(name: Str) -> Bool { read_file("job/originals/{name}") is not none }

test "originals go only after acceptance and the wait" {
  with_lots(() => {
    _ = ok("sample 1")
    accept(2)
    move_clock(23h)
    expect ok("retire") == "no lot is due\n"

    move_clock(1h)
    expect ok("retire --dry-run") == "lot 2 is due: 2 originals\n" and has_original("b/1")
    expect ok("retire") == "lot 2: retired 2 of 2 originals\n"
    expect ["a/1", "a/4", "b/1", "b/2"].map(name => has_original(name))
      == [true, true, false, false]
    expect stages() == "inspecting retired" and positions().ends_with("2:retired 2:retired")
    expect ok("retire") == "no lot is due\n"
  })
}

test "a held lot isn't retired until a new sample and a new wait" {
  with_due_lot(() => {
    _ = ok(fail_command(1, "a/1"))
    expect ok("retire") == "no lot is due\n"
    accept(2)
    expect ok("retire") == "no lot is due\n"
    move_clock(24h)
    expect ok("retire") == "lot 2: retired 2 of 2 originals\n"
  })
}

test "a change to one of a lot's files keeps all of its originals" {
  with_due_lot(() => {
    path = each("job/outputs/b/2.up", "job/originals/b/2")
    if each(true, false) { write_file(path, "TEN") } else { remove_file(path) }
    expect letgo("retire").exit_code == 1
    expect has_original("b/1") and stages() == "converted held"
  })
}

test "a retired file's output is watched until it's restored" {
  with_due_lot(() => {
    _ = ok("retire")
    if each(true, false) {
      write_file("job/outputs/b/1.up", "FOUR")
    } else {
      remove_file("job/outputs/b/1.up")
    }

    for _ in 0..2 {
      expect refused("check").ends_with("its output has to be restored")
    }

    expect positions().ends_with("2:damaged 2:retired")

    write_file("job/outputs/b/1.up", "FIVE")
    expect refused("check").ends_with("its output has been restored")
    expect ok("check") == "2 of 2 lots unchanged\n" and positions().ends_with("2:retired 2:retired")
  })
}

test "a new file with a retired name is left alone, and so is the old one's output" {
  with_due_lot(() => {
    _ = ok("retire")
    write_file("job/originals/b/1", "newer")
    expect refused("add b 'b/*'").ends_with("a file of that name has been retired")
    for command in ["convert b --version v2 --run ./good", "retire"] { _ = ok(command) }
    expect has_original("b/1") and read_file("job/outputs/b/1.up") == "FIVE"
  })
}

test "a fault that's found in a retired lot still holds the others" {
  with_due_lot(() => {
    _ = ok("retire")
    accept(1)
    _ = ok(fail_command(2, "b/1"))
    expect stages() == "held rejected"
    expect rows("ledger")[4] == ["b/1", "b", "2", "retired", "its lot was rejected afterward"]
  })
}
