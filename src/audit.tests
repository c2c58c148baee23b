import server/scenarios { CommandResult, main_host, move_clock, read_file, remove_file, write_file }
import ./events { Changed, Event }
import ./histories { added, converted, registered, sampled, with_history }
import ./stage {
  accept, append_events, letgo, ok, positions, refused, rows, sampled_files, stages, with_job,
  with_lots,
}

with scenarios

test "an output that changes after acceptance reopens its lot, and is made again and inspected" {
  with_lots(() => {
    for lot in 1..=2 { accept(lot) }
    expect ok("check") == "2 of 2 lots unchanged\n"

    file = "a/{each(1..=4)}"
    write_file("job/outputs/{file}.up", "edited")
    expect refused("check")
      == "lot 1: {file}: its output has changed, so it has to be converted again"
    expect stages() == "held accepted"
    expect not sampled_files(1).has(file) and sampled_files(1).size == 2

    // It joins three new files, and is on top of the two that are drawn from them.
    for new in 5..=7 { write_file("job/originals/a/{new}", "new") }
    _ = ok("add a 'a/*'")
    _ = ok("convert a --version v1 --run ./good")
    expect sampled_files(3).has(file) and sampled_files(3).size == 3
    expect read_file("job/outputs/.letgo/superseded/1/{file}.up") == "edited"

    for lot in [1, 3] { accept(lot) }
    expect ok("check") == "3 of 3 lots unchanged\n" and stages() == "accepted accepted accepted"
  })
}

test "no original goes for an output that wasn't verified, whatever the inspectors say" {
  with_job(() => {
    convert = "convert b --version v1 --run ./good --verify ./verify"
    _ = ok(convert)
    if each(true, false) { accept(1) }
    write_file("job/outputs/b/1.up", each("", "FOUR"))
    expect letgo("sample 1").exit_code == 1
    accept(1)
    move_clock(24h)
    expect ok("retire") == "lot 1: retired 1 of 1 original\n"
    expect read_file("job/originals/b/1") == "five"

    expect ok(convert) == "converted 1 of 1 file\n"
    expect read_file("job/outputs/b/1.up") == "FIVE"
  })
}

// Runs a scene in which an earlier release accepted lot 2 after b/1's output had been emptied.
fn with_accepted_edit(scene: fn()) {
  with_lots(() => {
    write_file("job/outputs/b/1.up", "")
    digest = "e3b0c44298fc1c149afbf4c8996fb92427ae41e4649b934ca495991b7852b855"
    append_events("2027-01-09", [
      `{"type":"changed","lot":2,"file":"b/1","change":{"output_changed":"` + digest + `"}}`,
      `{"type":"sampled","lot":2,"files":["b/1","b/2"]}`,
      `{"type":"passed","lot":2,"round":1,"file":"b/1","by":"ann"}`,
      `{"type":"passed","lot":2,"round":1,"file":"b/2","by":"ann"}`,
    ])

    scene()
  })
}

test "an edit that an earlier release accepted doesn't replace its original" {
  with_accepted_edit(() => {
    expect stages() == "converted accepted"
    if each(true, false) { write_file("job/outputs/b/1.up", "FIVE") }
    expect refused("retire").ends_with("it has to be converted again")
    expect positions().ends_with("-:waiting 2:held") and read_file("job/originals/b/1") == "five"
  })
}

test "an edit that an earlier release retired is listed as unverified" {
  with_accepted_edit(() => {
    for name in ["b/1", "b/2"] { remove_file("job/originals/{name}") }
    append_events("2027-01-10", [
      `{"type":"retiring","lot":2}`,
      `{"type":"retired","lot":2,"files":["b/1","b/2"]}`,
    ])

    expect rows("ledger")[4..].map(row => row[4])
      == ["its output was edited, and never verified", ""]
  })
}

test "a pass doesn't count for an output that has changed since the sample was drawn" {
  with_lots(() => {
    _ = ok("sample 2")
    _ = ok("pass 2.1 b/1 --by ann")
    write_file("job/outputs/b/2.up", "edited")
    expect refused("pass 2.1 b/2 --by ann").ends_with("the pass wasn't recorded")

    expect rows("sample 2").map(row => "{row[0]} {row[2]}") == ["2.2 pending"]
    expect positions().ends_with("2:inspecting -:waiting")
    expect refused("pass 2.1 b/2 --by ann") == "that sample isn't open for verdicts"
  })
}

test "a file whose original changes is converted again, and its first output is kept" {
  with_lots(() => {
    accept(2)
    write_file("job/originals/b/1", "amended")
    expect refused("check").contains("the original has changed")
    expect positions().ends_with("-:waiting 2:held")

    _ = ok("convert b --version v1 --run ./good")
    expect positions().ends_with("3:converted 2:held")
    expect read_file("job/outputs/b/1.up") == "AMENDED"
    expect read_file("job/outputs/.letgo/superseded/1/b/1.up") == "FIVE"
  })
}

test "removing a drawn file's output doesn't get it out of being inspected" {
  with_lots(() => {
    drawn = sampled_files(1)[0]
    for file in 1..=4 { remove_file("job/outputs/a/{file}.up") }
    expect letgo("sample 1").exit_code == 1 and stages() == "empty converted"

    _ = ok("convert a --version v1 --run ./good")
    expect sampled_files(3).has(drawn) and sampled_files(3).size == 4
  })
}

test "an output that can't be read is reported, and its lot is left as it was" {
  with_lots(() => {
    accept(2)
    main_host().edit_disk(disk => disk.denied = ["job/outputs/b/1.up"])
    expect refused("check").contains("can't be checked")
    expect stages() == "converted accepted"
  })
}

test "a drawn file can't pass once it has left its lot, even if it was the only one" {
  with_job(() => {
    for name in ["a/5", "a/6", "a/7"] { write_file("job/originals/{name}", "new") }
    _ = ok("add c a/5")
    _ = ok("convert c --version v1 --run ./good")
    expect sampled_files(1) == ["a/5"]
    if each(true, false) {
      write_file("job/outputs/a/5.up", "edited")
    } else {
      remove_file("job/outputs/a/5.up")
    }

    expect letgo("check").exit_code == 1
    expect refused("pass 1.1 a/5 --by ann") == "that sample isn't open for verdicts"
    expect rows("sample 1")[0][2] == "closed"

    _ = ok("add c 'a/[67]'")
    _ = ok("convert c --version v1 --run ./good")
    expect sampled_files(2) == ["a/5", "a/6", "a/7"]
  })
}

test "a file that left its lot under an earlier release can't pass in its sample" {
  left: List<Event> = [:changed(Changed { lot: 1, file: "a.txt", change: :output_gone })]
  history = [added("stmt", "a"), registered("v1"), converted(1, "a"), sampled(1, "a"), left]
  with_history(500, history, () => {
    remove_file("job/outputs/a.txt.new")
    expect letgo("pass 1.1 a.txt --by Kim")
      == CommandResult { exit_code: 1, stderr: "letgo: that sample isn't open for verdicts\n" }
  })
}

test "a lost original is reported by every check, converted or not" {
  with_job(() => {
    _ = ok("convert b --version v1 --run ./good")
    for name in ["a/1", "b/1"] { remove_file("job/originals/{name}") }
    for unchanged in [0, 1] {
      result = letgo("check")
      expect result.exit_code == 1 and result.stdout == "{unchanged} of 1 lot unchanged\n"
      expect result.stderr.contains("a/1") and result.stderr.contains("b/1")
    }

    listed = rows("ledger")
    expect listed[0] == ["a/1", "a", "-", "lost", "its original is missing"]
    expect listed[4] == ["b/1", "b", "-", "lost", "its original is missing"]
    expect listed[5] == ["b/2", "b", "1", "converted", ""]
  })
}
