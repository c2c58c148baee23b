import io
import server/scenarios {
  CommandResult, main_host, move_clock, power_loss, read_file, remove_file, write_file,
}
import ./events { Event, Retiring }
import ./histories { accepted, added, converted, failed, recalled, registered, with_history }
import ./stage {
  accept, append_events, at_each_file_operation, by_hand, fail_command, has_original, letgo, ok,
  positions, refused, rows, sampled_files, stages, with_due_lot, with_lots,
}

with scenarios

test "originals go only after acceptance and the wait" {
  with_lots(() => {
    _ = ok("sample 1")
    accept(2)
    move_clock(23h)
    expect ok("retire") == "no lot is due\n"

    move_clock(1h)
    expect ok("retire --dry-run") == "lot 2 is due: 2 originals\n" and has_original("b/1")
    expect ok("retire") == "lot 2: retired 2 of 2 originals\n"
    expect ["a/1", "a/4", "b/1", "b/2"].map(name => has_original(name))
      == [true, true, false, false]
    expect stages() == "inspecting retired" and positions().ends_with("2:retired 2:retired")
    expect ok("retire") == "no lot is due\n"
  })
}

test "a held lot isn't retired until a new sample and a new wait" {
  with_due_lot(() => {
    _ = ok(fail_command(1, "a/1"))
    expect ok("retire") == "no lot is due\n"
    accept(2)
    expect ok("retire") == "no lot is due\n"
    move_clock(24h)
    expect ok("retire") == "lot 2: retired 2 of 2 originals\n"
  })
}

test "a change to one of a lot's files keeps all of its originals" {
  with_due_lot(() => {
    path = each("job/outputs/b/2.up", "job/originals/b/2")
    if each(true, false) { write_file(path, "TEN") } else { remove_file(path) }
    expect letgo("retire").exit_code == 1
    expect has_original("b/1") and stages() == "converted held"
  })
}

test "one file that can't be read keeps all of its lot's originals" {
  with_due_lot(() => {
    path = each("job/outputs/b/2.up", "job/originals/b/2")
    main_host().edit_disk(disk => disk.denied = [path])
    expect refused("retire").contains("can't be checked") and has_original("b/1")

    main_host().edit_disk(disk => disk.denied = [])
    expect ok("retire") == "lot 2: retired 2 of 2 originals\n"
  })
}

test "a retired file's output is watched until it's restored" {
  with_due_lot(() => {
    _ = ok("retire")
    if each(true, false) {
      write_file("job/outputs/b/1.up", "FOUR")
    } else {
      remove_file("job/outputs/b/1.up")
    }

    for _ in 0..2 {
      expect refused("check").ends_with("its output has to be restored")
    }

    expect positions().ends_with("2:damaged 2:retired")

    write_file("job/outputs/b/1.up", "FIVE")
    expect refused("check").ends_with("its output has been restored")
    expect ok("check") == "2 of 2 lots unchanged\n" and positions().ends_with("2:retired 2:retired")
  })
}

test "a new file with a retired name is left alone, and so is the old one's output" {
  with_due_lot(() => {
    _ = ok("retire")
    write_file("job/originals/b/1", "newer")
    expect refused("add b 'b/*'").ends_with("a file of that name has been retired")
    for command in ["convert b --version v2 --run ./good", "retire"] { _ = ok(command) }
    expect has_original("b/1") and read_file("job/outputs/b/1.up") == "FIVE"
  })
}

test "a fault that's found in a retired lot still holds the others" {
  with_due_lot(() => {
    _ = ok("retire")
    accept(1)
    expect ok(fail_command(2, "b/1")).ends_with("retired already: 2 files from v1\n")
    expect stages() == "held rejected"
    expect rows("ledger")[4] == ["b/1", "b", "2", "retired", "its lot was rejected afterward"]
  })
}

// Runs a scene in which lot 1 was rejected, and v2 made its files into lot 3, which has a sample.
// The scene is given the one file that isn't in that.
fn with_second_lot(scene: fn(Str)) {
  with_lots(() => {
    _ = ok("recall v1 --by ann --reason notice")
    _ = ok("convert a --version v2 --run ./better")
    drawn = sampled_files(3)
    scene(
      ["a/1", "a/2", "a/3", "a/4"].first_where(name => not drawn.has(name)) else panic("3 of 4")
    )
  })
}

test "a late failure in a file's earlier lot keeps its original until it has passed" {
  with_second_lot(file => {
    if each(true, false) { accept(3) }
    expect ok(fail_command(1, file)).lines() == [
      "lot 1 rejected: 1 file failed",
      "lot 3 held: needs a tightened sample, since lot 1 failed",
    ]
    power_loss()
    move_clock(24h)
    expect ok("retire") == "no lot is due\n" and sampled_files(3).has(file)

    accept(3)
    _ = ok(fail_command(1, file))
    move_clock(24h)
    expect ok("retire") == "lot 3: retired 4 of 4 originals\n"
  })
}

test "a late failure that an earlier release recorded keeps its file's original" {
  with_second_lot(file => {
    append_events("2027-03-01", [
      `{"type":"failed","lot":1,"file":"` + file + `","by":"ann","reason":"wrong total"}`,
    ])

    accept(3)
    move_clock(24h)
    expect refused("retire").ends_with("it failed in lot 1, so this lot needs a new sample")
    expect has_original(file) and stages() == "rejected rejected held"
    expect sampled_files(3).has(file)
  })
}

test "a lot that retire holds for an earlier release's failure has that file in its next sample" {
  history = [
    added("stmt", "abc") + registered("v1") + converted(1, "abc") + recalled("v1"),
    registered("v2") + converted(2, "abc", "v2") + accepted(2, "ab") + failed(1, "c"),
  ]

  with_history(500, history, settings: `"normal_sample":1,"tightened_sample":2`, () => {
    expect letgo("retire") == CommandResult {
      exit_code: 1,
      stderr: "letgo: lot 2: c.txt: it failed in lot 1, so this lot needs a new sample\n",
    }

    expect ok("sample 2").lines()[1..] == [
      "2.2\ta.txt\tpending\tjob/originals/a.txt\tjob/outputs/a.txt.new",
      "2.2\tb.txt\tpending\tjob/originals/b.txt\tjob/outputs/b.txt.new",
      "2.2\tc.txt\tpending\tjob/originals/c.txt\tjob/outputs/c.txt.new",
    ]
  })
}

// Each of lot 2's files is listed as retired just if its original is gone, and then has its output.
fn expect_true_ledger() {
  for (row, output) in [(rows("ledger")[4], "FIVE"), (rows("ledger")[5], "SIX")] {
    expect (row[3] == "retired") == not has_original(row[0])
    expect has_original(row[0]) or read_file("job/outputs/{row[0]}.up") == output
  }
}

test "whatever fails, the ledger says which originals are gone, and a rerun finishes" {
  with_due_lot(() => {
    _ = simulate(() => letgo("retire"))
    expect_true_ledger()
    power_loss()
    expect_true_ledger()

    _ = ok("retire")
    power_loss()
    expect positions().ends_with("2:retired 2:retired")
    expect_true_ledger()
  })
}

test "a retire that follows an interrupted one only counts the originals that were left" {
  history = [
    added("stmt", "ab") + registered("v1") + converted(1, "ab") + accepted(1, "ab"),
    [Event.retiring(Retiring { lot: 1 })],
  ]

  with_history(500, history, () => {
    remove_file("job/originals/a.txt")
    expect ok("retire") == "lot 1: retired 1 of 1 original\n" and not has_original("b.txt")
  })
}

test "a failure that's reported after an interrupted retire saves what's left" {
  with_due_lot(() => {
    _ = simulate(only: [:crash, :power_loss], () => letgo("retire"))
    _ = ok(fail_command(1, "a/1"))
    left = ["b/1", "b/2"].filter(name => has_original(name))
    expect ok("retire") == "no lot is due\n" and left.all(name => has_original(name))
    expect_true_ledger()
  })
}

test "an output that was put back without a sync is made durable before its original goes" {
  with_due_lot(() => {
    remove_file("job/outputs/b/1.up")
    by_hand(() => io.save("job/outputs/b/1.up", "FIVE", durable: false))
    _ = ok("retire")
    power_loss()
    expect_true_ledger()
  })
}

test "a file that changes at any moment before its own turn keeps its original" {
  with_due_lot(() => {
    path = each("job/outputs/b/2.up", "job/originals/b/2")
    (result, was_edited) = at_each_file_operation(
      () => letgo("retire"),
      () => {
        is_early = has_original("b/1")
        if is_early { write_file(path, "edited") }
        is_early
      },
    )

    if was_edited == true {
      expect result.exit_code == 1 and has_original("b/2")
      expect rows("ledger")[5][3] is "held" | "waiting"
    }
  })
}
