// Taking a file out of the job, and adding it again.
import server/scenarios {
  CommandResult, check_all_or_nothing, check_concurrent, move_clock, power_loss, read_file,
  remove_file, start_command, wait, write_file,
}
import ./events { Added, Changed, Event, NotConverted }
import ./histories { added, converted, registered, with_history }
import ./stage {
  accept, drop_command, events_path, fail_command, head_path, ledger_files, letgo, ok, positions,
  refused, rows, sampled_files, saved, stages, with_job, with_lots,
}

with scenarios

fn listed() -> Text { rows("ledger").map(row => row[0]).join(" ") }

fn expect_refusal(file: Str, message: Str) {
  events = saved(events_path)
  expect letgo(drop_command(file)) == CommandResult { exit_code: 1, stderr: "letgo: {message}\n" }
  expect saved(events_path) == events
}

test "a dropped file isn't listed, converted or looked for, and the others keep their order" {
  with_job(() => {
    expect letgo("convert a --version v1 --run ./picky").exit_code == 1
    expect ok(drop_command("a/2")) == "a/2 dropped\n"
    power_loss()
    expect saved(events_path)
      .contains(`"dropped","file":"a/2","by":"Kim","reason":"not a statement"`)
    expect listed() == "a/1 a/3 a/4 b/1 b/2" and read_file("job/originals/a/2") == "two"
    expect ok("convert a --version v1 --run ./picky") == "converted 0 of 0 files\n"

    remove_file("job/originals/a/2")
    expect ok("check") == "1 of 1 lot unchanged\n"
  })
}

test "a file that has left its lot can be dropped" {
  left: List<Event> = [:changed(Changed { lot: 1, file: "a.txt", change: :original_changed })]
  with_history(500, [added("stmt", "ab"), registered("v1"), converted(1, "ab"), left], () => {
    write_file("job/originals/a.txt", "a scratch note")
    expect ok("drop a.txt --by Kim --reason 'a scratch file'") == "a.txt dropped\n"
  })
}

test "a layout whose files have all been dropped has none to convert" {
  with_job(() => {
    for file in ["b/1", "b/2"] { _ = ok(drop_command(file)) }
    expect refused("convert b --version v1 --run ./good") == "no files have the layout b"
  })
}

test "a file in any other position can't be dropped" {
  with_lots(options: "--stop-after 1", () => {
    position =
      each("converted", "inspecting", "held", "accepted", "stopped", "retired", "damaged", "lost")
    if position is "held" | "accepted" | "retired" | "damaged" { accept(2) }
    move_clock(24h)
    if position is "retired" | "damaged" { _ = ok("retire") }
    match position {
      "inspecting" => { _ = ok("sample 2") }
      "held" => remove_file("job/outputs/b/2.up")
      "stopped" => { _ = ok(fail_command(1, "a/1")) }
      "damaged" => remove_file("job/outputs/b/1.up")
      "lost" => remove_file("job/originals/b/1")
      else => {}
    }

    _ = letgo("check")
    expect rows("ledger")[4][3] == position
    expect_refusal("b/1", "only a waiting file can be dropped")
  })
}

test "a name that isn't listed can't be dropped" {
  with_job(() => {
    _ = ok(drop_command("a/2"))
    expect_refusal(each("a/2", "a/9", "a", "'a/*'", "./a/1", "''"), "the ledger has no such file")
  })
}

test "a drop needs a name and a reason, and prints the file as the ledger does" {
  with_job(() => {
    for options in ["--by Kim", "--reason scratch", "--by ' ' --reason scratch"] {
      expect letgo("drop a/1 {options}").exit_code == 2
    }

    write_file(`job/originals/c/"1"`, "seven")
    _ = ok("add c 'c/*'")
    shown = rows("ledger")[6][0]
    expect shown == `"c/\"1\""` and ok(drop_command(`'c/"1"'`)) == "{shown} dropped\n"
  })
}

test "a drop leaves the lots and an earlier output alone, and the file can still fail" {
  with_lots(() => {
    for lot in 1..=2 { accept(lot) }
    write_file("job/originals/b/1", "scratch")
    _ = letgo("check")
    accept(2)
    lots = ok("lots")
    _ = ok(drop_command("b/1"))
    expect ok("lots") == lots

    move_clock(24h)
    expect ok("retire").ends_with("lot 2: retired 1 of 1 original\n")
    expect read_file("job/originals/b/1") == "scratch" and read_file("job/outputs/b/1.up") == "FIVE"

    _ = ok(fail_command(2, "b/1"))
    expect stages() == "retired rejected" and listed() == "a/1 a/2 a/3 a/4 b/2"
  })
}

test "whatever fails, a drop is saved completely or not at all" {
  with_job(() => {
    command = "job {drop_command("a/2")}"
    check_all_or_nothing(command, reads: ["job ledger"], ignored_files: ledger_files)
  })
}

test "a whole drop beyond the head stands, and one that follows a bad line is damage" {
  with_job(() => {
    (head, events) = (saved(head_path), saved(events_path))
    _ = ok(drop_command("b/1"))
    line = saved(events_path)[events.size..]
    write_file(head_path, head)

    write_file(events_path, events + line.trim())
    expect listed() == "a/1 a/2 a/3 a/4 b/1 b/2"

    write_file(events_path, events + "\{\"at\":\n" + line)
    expect letgo("convert b --version v1 --run ./good").exit_code == 3

    write_file(events_path, events + line)
    expect listed() == "a/1 a/2 a/3 a/4 b/2"
    expect ok("convert b --version v1 --run ./good") == "converted 1 of 1 file\n"
    power_loss()
    expect positions() == "-:waiting -:waiting -:waiting -:waiting 1:converted"
  })
}

test "an add takes a dropped file as a new one, which comes last and has no detail" {
  with_job(() => {
    _ = letgo("convert a --version v1 --run ./{each("picky", "good")}")
    if each(true, false) { _ = ok("recall v1 --by ann --reason notice") }
    write_file("job/originals/a/2", "amended")
    _ = letgo("check")
    expect rows("ledger")[1][4] != ""

    layout = each("a", "misc")
    for _ in 0..2 {
      _ = ok(drop_command("a/2"))
      expect ok("add {layout} 'a/*'") == "added 1 file to {layout}\n"
      expect listed() == "a/1 a/3 a/4 b/1 b/2 a/2"
      expect rows("ledger")[5] == ["a/2", layout, "-", "waiting", ""]
    }

    _ = ok("convert {layout} --version v2 --run ./better")
    expect read_file("job/outputs/a/2.up") == "AMENDED"
  })
}

test "a file that was added by mistake is dropped, and can be added again" {
  history: List<List<Event>> = [
    [:added(Added { layout: "stmt", files: ["a.txt", "b.txt", "Thumbs.db"] })],
    registered("v1") + converted(1, "ab"),
    [
      :not_converted(NotConverted {
        file: "Thumbs.db",
        version: "v1",
        reason: "the converter exited with 1",
      }),
    ],
  ]

  with_history(500, history, () => {
    write_file("job/originals/Thumbs.db", "thumbnails")
    write_file("renamed", "converter v1")
    listing = "file\tlayout\tlot\tposition\tdetail\n"
      + "a.txt\tstmt\t1\tconverted\t\nb.txt\tstmt\t1\tconverted\t\n"

    expect ok(drop_command("Thumbs.db")) == "Thumbs.db dropped\n"
    expect refused(drop_command("a.txt")) == "only a waiting file can be dropped"
    expect ok("ledger") == listing
    expect ok("convert stmt --version v1 --run ./renamed") == "converted 0 of 0 files\n"
    expect refused(drop_command("Thumbs.db")) == "the ledger has no such file"
    expect ok("add misc '*.db'") == "added 1 file to misc\n"
    expect ok("ledger") == listing + "Thumbs.db\tmisc\t-\twaiting\t\n"
  })
}

test "a drop and an add are no way around a failure" {
  with_lots(() => {
    fails_first = each(true, false)
    _ = ok(fail_command(1, if fails_first { "a/2" } else { "a/1" }))
    _ = ok(drop_command("a/2"))
    if not fails_first { _ = ok(fail_command(1, "a/2")) }
    _ = ok("add c a/2")
    expect refused("convert c --version v1 --run ./good").starts_with("skipped 1 from")

    // It's on top of the two that are drawn from the others.
    for new in 1..=3 { write_file("job/originals/c/{new}", "new") }
    _ = ok("add c 'c/*'")
    expect ok("convert c --version v2 --run ./better") == "converted 4 of 4 files\n"
    expect sampled_files(3).has("a/2") and sampled_files(3).size == 3
  })
}

test "a failure from before a drop holds the lot that has the file now" {
  with_lots(() => {
    _ = ok("recall v1 --by ann --reason notice")
    _ = ok(drop_command("b/1"))
    _ = ok("add c b/1")
    _ = ok("convert c --version v2 --run ./better")
    accept(3)
    _ = ok(fail_command(2, "b/1"))
    expect stages() == "rejected rejected held"
    expect read_file("job/outputs/.letgo/superseded/1/b/1.up") == "FIVE"
  })
}

test "a run that's under way doesn't convert or count a file that's dropped from its batch" {
  with_job(() => {
    write_file("job/outputs/b/1.up", "earlier")
    if each(true, false) { remove_file("job/originals/b/1") }
    running = start_command("job convert b --version v1 --run ./slow")
    wait(10s)
    _ = ok(drop_command("b/1"))
    layout = each("", "b", "c")
    if layout != "" {
      write_file("job/originals/b/1", "the right file")
      _ = ok("add {layout} b/1")
    }

    expect running.wait_for_exit(5m) == 0 and running.stderr() == ""
    expect running.stdout() == "converted 1 of 1 file\n"
    expect read_file("job/outputs/b/1.up") == "earlier"
    expect rows("ledger").filter(row => row[0] == "b/1")
      == if layout == "" { [] } else { [["b/1", layout, "-", "waiting", ""]] }
  })
}

test "a run that's under way doesn't try a file that's dropped from a later batch" {
  with_job(() => {
    for new in 10..27 { write_file("job/originals/c/{new}", "new") }
    _ = ok("add c 'c/*'")

    // Each file takes a minute, and the first batch has all but the last.
    running = start_command("job convert c --version v1 --run ./slow --jobs 1")
    wait(10s)
    _ = ok(drop_command("c/26"))
    expect running.wait_for_exit(16m + 20s) == 0
    expect running.stdout() == "converted 16 of 16 files\n"
  })
}

test "a drop can run at the same time as another command" {
  with_job(() => {
    other = each("check", "add c a/2", drop_command("a/2"))
    if other == "check" { remove_file("job/originals/a/2") }
    check_concurrent("job {other}", "job {drop_command("a/2")}", reads: ["job ledger"])
  })
}
