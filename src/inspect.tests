import tasks
import server/scenarios { check_all_or_nothing, move_clock, power_loss, write_file }
import ./stage {
  accept, fail_command, with_job, ledger_files, letgo, ok, refused, rows, sampled_files, stages,
  with_lots,
}

with scenarios

test "a lot is accepted by the last pass in its sample, and no sooner" {
  with_lots(() => {
    expect rows("sample 2")[0]
      == ["2.1", "b/1", "pending", "job/originals/b/1", "job/outputs/b/1.up"]
    for _ in 0..2 {
      expect ok("pass 2.1 b/1 --by ann") == "lot 2 inspecting: 1 of 2 passed\n"
    }

    expect rows("ledger")[4] == ["b/1", "b", "2", "inspecting", "in the sample: passed"]

    answer = ok("pass 2.1 b/2 --by bo")
    expect answer.starts_with("lot 2 accepted: may be retired from 2027-03-02T09:00")
    expect ok("pass 2.1 b/2 --by bo") == answer and stages() == "converted accepted"
  })
}

test "only a file in the open sample can pass" {
  with_lots(() => {
    expect refused("pass 1.0 a/1 --by ann") == "that sample isn't open for verdicts"
    drawn = sampled_files(1)
    expect drawn.size == 2
    for file in ["a/1", "a/2", "a/3", "a/4", "b/1"] {
      if drawn.has(file) { continue }
      expect refused("pass 1.1 {file} --by ann") == "the file isn't in that sample"
    }

    expect refused("pass 1.2 {drawn[0]} --by ann") == "that sample isn't open for verdicts"
    expect refused("sample 3") == "there's no such lot"
    expect letgo("pass 1 {drawn[0]} --by ann").exit_code == 2
  })
}

test "no file joins a lot once its sample is drawn" {
  with_lots(() => {
    _ = ok("sample 2")
    write_file("job/originals/b/3", "seven")
    _ = ok("add b 'b/*'")
    _ = ok("convert b --version v1 --run ./good")
    expect rows("lots").map(row => row[3]) == ["4", "2", "1"]
  })
}

test "whatever fails, a sample that was shown is never drawn again" {
  with_lots(() => {
    first = simulate(() => letgo("sample 1")).stdout
    second = ok("sample 1")
    power_loss()
    expect ok("sample 1") == second and second.starts_with(first)
  })
}

test "inspectors who ask at the same time get the same sample" {
  with_lots(() => {
    shown = simulate(only: [], () => tasks.map_index(3, _ => ok("sample 1")))
    expect shown.all(sample => sample == shown[0])
  })
}

test "verdicts that are given at the same time are all kept" {
  with_lots(() => {
    _ = ok("sample 2")
    _ = simulate(only: [], () => tasks.map_index(2, at => ok("pass 2.1 b/{at + 1} --by ann")))
    expect stages() == "converted accepted"
  })
}

test "whatever fails, a pass is saved completely or not at all" {
  with_lots(() => {
    _ = ok("sample 2")
    check_all_or_nothing(
      "job pass 2.1 b/1 --by ann",
      reads: ["job ledger"],
      ignored_files: ledger_files,
    )
  })
}

test "a failure rejects its lot, and holds an accepted lot of the same version" {
  with_lots(() => {
    accept(1)
    expect ok(fail_command(2, "b/1")).lines() == [
      "lot 2 rejected: 1 file failed",
      "lot 1 held: needs a tightened sample, since lot 2 failed",
    ]
    expect rows("ledger")[5] == ["b/2", "b", "-", "waiting", "lot 2 was rejected"]
    expect rows("sample 1").map(row => "{row[0]} {row[2]}") == List.filled(3, "1.2 pending")

    accept(1)
    _ = ok(fail_command(2, "b/1"))
    expect stages() == "accepted rejected"
    _ = ok(fail_command(2, "b/2"))
    expect stages() == "held rejected"
  })
}

test "a rejected lot can't pass, and its files need another version" {
  with_lots(() => {
    _ = ok("sample 2")
    expect refused(fail_command(2, "a/1")) == "the file has never been in that lot"
    _ = ok(fail_command(2, "b/1"))
    expect refused("pass 2.1 b/1 --by bo") == "that sample isn't open for verdicts"
    expect rows("sample 2").map(row => row[2]) == ["failed", "closed"]

    expect refused("convert b --version v1 --run ./good").starts_with("skipped 2")
    expect ok("convert b --version v2 --run ./good") == "converted 2 of 2 files\n"
    expect stages() == "converted rejected converted"
  })
}

test "whatever fails, a failure and its holds are saved together" {
  with_lots(() => {
    accept(1)
    check_all_or_nothing(
      "job {fail_command(2, "b/1")}",
      reads: ["job ledger"],
      ignored_files: ledger_files,
    )
  })
}

test "a failure isn't lost to a last pass that comes at the same time" {
  with_lots(() => {
    _ = ok("sample 2")
    _ = ok("pass 2.1 b/1 --by ann")
    _ = simulate(
      only: [],
      () => tasks.all(() => letgo("pass 2.1 b/2 --by bo"), () => ok(fail_command(2, "b/2"))),
    )
    expect stages() == "converted rejected"
  })
}

test "a recall sends a version's files back, and tightens the samples of their next lots" {
  with_lots(() => {
    accept(1)
    expect refused("recall v9 --by ann --reason notice") == "there's no such converter version"
    expect ok("recall v1 --by ann --reason notice").lines()
      == ["lot 1 rejected: v1 was recalled", "lot 2 rejected: v1 was recalled"]
    expect refused("convert a --version v1 --run ./good")
      == "this is the converter of v1, and that version has been recalled"
    expect refused("convert a --version v1 --run ./better") == "that version has been recalled"

    expect ok("convert a --version v2 --run ./better") == "converted 4 of 4 files\n"
    expect sampled_files(3).size == 3
  })
}

test "work on other files leaves a saved sample and its passes alone" {
  with_job(() => {
    _ = ok("convert a --version v1 --run ./good")
    _ = ok("pass 1.1 {sampled_files(1)[0]} --by ann")
    shown = ok("sample 1")
    for command in [
      "add c 'b/*' --move",
      "convert c --version v2 --run ./good",
      "sample 2",
      "check",
      "retire",
      fail_command(2, "b/1"),
      "recall v2 --by ann --reason notice",
    ] {
      _ = ok(command)
      expect ok("sample 1") == shown
    }
  })
}

test "a recall keeps a lot's originals, whatever stage it had reached" {
  with_lots(() => {
    stage = each("converted", "inspecting", "accepted", "held")
    if stage == "inspecting" { _ = ok("sample 2") }
    if stage is "accepted" | "held" { accept(2) }
    if stage == "held" { _ = ok(fail_command(1, "a/1")) }
    expect stages().ends_with(stage)

    _ = ok("recall v1 --by ann --reason notice")
    power_loss()
    expect rows("sample 2").all(row => row[0] == "2.1" and row[2] != "pending")
    move_clock(24h)
    expect ok("retire") == "no lot is due\n" and stages() == "rejected rejected"
  })
}

test "whatever fails, a recall rejects all of its lots or none" {
  with_lots(() => {
    accept(1)
    check_all_or_nothing(
      "job recall v1 --by ann --reason notice",
      reads: ["job ledger"],
      ignored_files: ledger_files,
    )
  })
}
