// Easing after a streak of accepted lots, and stopping a version that keeps failing.
import tasks
import server/scenarios {
  CommandResult, check_all_or_nothing, power_loss, read_file, remove_file, start_command, wait,
  write_file,
}
import ./events { Event }
import ./histories {
  accepted, added, converted, failed, passed, recalled, registered, sampled, single_lots,
  usual_samples, with_history,
}
import ./stage {
  accept, append_events, fail_command, letgo, ok, rows, sampled_files, with_archive, stages,
  refused, saved, events_path, head_path, ledger_files,
}

with scenarios

// Runs a scene on a job whose lots have three files. One is drawn, or two if that's tightened.
fn with_policy(options: Str, scene: fn()) {
  with_archive(() => {
    _ = ok("init --suffix .up --lot-size 3 --sample 1 --tightened-sample 2 --wait 0s {options}")
    scene()
  })
}

// Converts new files as the next lot, and returns its number. Lot 4's files are 4/1, 4/2 and so on.
// Each version has a converter of its own.
fn new_lot(layout: Str, version: Str, size: Int = 3) -> Int {
  lot = rows("lots").size + 1
  for file in 1..=size { write_file("job/originals/{lot}/{file}", "balance") }
  _ = ok("add {layout} '{lot}/*'")
  write_file("good", version)
  _ = letgo("convert {layout} --version {version} --run ./good")
  expect rows("lots").size == lot
  lot
}

// A new layout takes the lot's files, so that no later lot is filled with them.
fn reject(lot: Int, file: Int = 1) -> Text {
  answer = ok(fail_command(lot, "{lot}/{file}"))
  _ = ok("add aside '{lot}/*' --move")
  answer
}

fn detail(lot: Int) -> Text { rows("lots")[lot - 1][6] }

test "a streak of accepted lots eases its version and its layout, until the next failure" {
  with_policy("--relax-after 2", () => {
    _ = reject(new_lot("x", "v1"))
    probes = [new_lot("y", "v1"), new_lot("x", "v2")]
    for _ in 0..2 {
      expect probes.all(lot => detail(lot) == "needs a tightened sample")
      accept(new_lot("x", "v1"))
    }

    power_loss()
    expect probes.all(lot => detail(lot) == "needs a sample")
    expect sampled_files(new_lot("x", "v1")).size == 1

    _ = reject(1, file: 2)
    expect probes.all(lot => sampled_files(lot).size == 2)
  })
}

test "a sample is tightened while either its version or its layout is" {
  with_policy("--relax-after 1", () => {
    _ = reject(new_lot("x", "v1"))
    probe = new_lot("x", "v1")
    first = each(0, 1)
    for turn in [first, 1 - first] {
      expect detail(probe) == "needs a tightened sample"
      accept(if turn == 0 { new_lot("y", "v1") } else { new_lot("x", "v2") })
    }

    expect detail(probe) == "needs a sample"
  })
}

test "a lot counts once, and only for a full sample that was drawn since the failure" {
  with_policy("--relax-after 2", () => {
    early = new_lot("x", "v2", size: 2)
    _ = reject(new_lot("x", "v1"))
    _ = ok("sample {early}")
    _ = ok("recall v1 --by ann --reason notice")
    accept(early)
    accept(new_lot("x", "v2", size: 1))

    twice = new_lot("x", "v2")
    probe = new_lot("x", "v3")
    accept(twice)
    write_file("job/outputs/{twice}/1.up", "edited")
    _ = letgo("check")
    _ = ok("add aside '{twice}/*' --move")
    if each(true, false) { accept(twice) }
    expect detail(probe) == "needs a tightened sample"

    accept(new_lot("x", "v2"))
    expect detail(probe) == "needs a sample"
  })
}

test "a version that has had five accepted lots since its failure is normal" {
  var history: List<List<Event>> = [single_lots("abcdefgh"), accepted(1, "a"), failed(2, "b")]
  for at, letter in ["c", "d", "e", "f", "g"] { history.push(accepted(at + 3, letter)) }
  with_history(1, history, () => {
    expect ok("lots").lines()[1..] == [
      "1\tstmt\tv1\t1\t0\theld\tneeds a tightened sample, since lot 2 failed",
      "2\tstmt\tv1\t1\t0\trejected\t1 file failed",
      "3\tstmt\tv1\t1\t0\taccepted\tmay be retired from 2020-01-06T09:14:00.000Z",
      "4\tstmt\tv1\t1\t0\taccepted\tmay be retired from 2020-01-06T09:16:00.000Z",
      "5\tstmt\tv1\t1\t0\taccepted\tmay be retired from 2020-01-06T09:18:00.000Z",
      "6\tstmt\tv1\t1\t0\taccepted\tmay be retired from 2020-01-06T09:20:00.000Z",
      "7\tstmt\tv1\t1\t0\taccepted\tmay be retired from 2020-01-06T09:22:00.000Z",
      "8\tstmt\tv1\t1\t0\tconverted\tneeds a sample",
    ]
  })
}

test "a lot that's held for a failure has a tightened sample, even after easing" {
  with_policy("--relax-after 1", () => {
    accept(new_lot("x", "v1"))
    _ = reject(new_lot("x", "v1"))
    accept(new_lot("x", "v1"))
    expect detail(new_lot("x", "v1")) == "needs a sample"
    expect detail(1) == "needs a tightened sample, since lot 2 failed"
    expect sampled_files(1).size == 2
  })
}

test "an earlier release's tightened sample stands, though it would now be a normal one" {
  with_policy("--relax-after 1", () => {
    _ = reject(new_lot("x", "v1"))
    accept(new_lot("x", "v1"))
    expect detail(new_lot("x", "v1")) == "needs a sample"
    append_events("2027-03-01", [`{"type":"sampled","lot":3,"files":["3/1","3/3"]}`])
    expect sampled_files(3) == ["3/1", "3/3"]
  })
}

test "an earlier release's normal sample stands in a lot held for another version's failure" {
  with_policy("", () => {
    _ = reject(new_lot("x", "v1"))
    _ = ok("convert aside --version v2 --run ./better")
    accept(2)
    _ = ok(fail_command(1, "1/2"))
    expect detail(2) == "needs a tightened sample, since lot 1 failed"
    if each(true, false) {
      expect sampled_files(2) == ["1/1", "1/2", "1/3"]
    } else {
      append_events("2027-03-01", [`{"type":"sampled","lot":2,"files":["1/2","1/3"]}`])
      expect sampled_files(2) == ["1/2", "1/3"]
    }
  })
}

const stop_line = "v1 stopped: too many lots failed"

// The refusal changes nothing, and is all that the command says.
fn expect_stopped(command: Str) {
  events = saved(events_path)
  result = letgo(command)
  expect result.exit_code == 1 and result.stdout == "" and saved(events_path) == events
  expect result.stderr.contains("stopped") and result.stderr.lines().size == 1
}

// Runs a scene in which one more failed lot will stop v1. Its lot 1 was retired, 2 has failed, 3 is
// due, 4 is being inspected, and 5 and 6 have no samples. Lot 7 is v2's, and is due.
fn with_last_chance(scene: fn()) {
  with_policy("--stop-after 2", () => {
    accept(new_lot("x", "v1"))
    _ = ok("retire")
    _ = reject(new_lot("x", "v1"))
    accept(new_lot("x", "v1"))
    _ = ok("sample {new_lot("y", "v1", size: 1)}")
    for _ in 0..2 { _ = new_lot("x", "v1") }
    accept(new_lot("x", "v2"))
    scene()
  })
}

const stages_once_stopped = "retired rejected stopped stopped stopped rejected accepted"

test "a stopped version's lots go no further, and other versions' do" {
  with_last_chance(() => {
    for _ in 0..2 {
      expect reject(6).lines() == [
        "lot 6 rejected: 1 file failed",
        "lot 3 stopped: v1 has to be resumed or recalled",
        "lot 4 stopped: v1 has to be resumed or recalled",
        "retired already: 3 files from v1",
        stop_line,
      ]
    }

    expect stages() == stages_once_stopped
    expect rows("ledger").has(["5/1", "x", "5", "stopped", ""])
    write_file("job/outputs/4/1.up", "edited")
    for command in ["sample 3", "sample 4", "sample 5", "pass 4.1 4/1 --by ann"] {
      expect_stopped(command)
    }

    expect sampled_files(1).size == 1 and sampled_files(2).is_empty()
    expect ok("retire") == "lot 7: retired 3 of 3 originals\n"
    expect refused("check").contains("its output has changed")
    expect reject(5).ends_with("{stop_line}\n")
    expect stages() == "retired rejected stopped empty rejected rejected retired"

    _ = ok("recall v1 --by ann --reason notice")
    expect not reject(3).contains("stopped") and not stages().contains("stopped")
  })
}

test "a lot counts toward a stop at its first failed file, even if it's retired" {
  with_last_chance(() => {
    for file in [2, 3] { expect not reject(2, file).contains("stopped") }
    expect not reject(7).contains("stopped")
    expect ok(fail_command(1, "1/1")).ends_with("{stop_line}\n")
  })
}

test "failed lots add up until the version is back to normal" {
  with_policy("--stop-after 2 --relax-after 2", () => {
    _ = reject(new_lot("x", "v1"))
    streak = each(1, 2)
    for _ in 0..streak { accept(new_lot("x", "v1")) }
    expect reject(new_lot("x", "v1")).ends_with("{stop_line}\n") == (streak == 1)
  })
}

test "no streak of lots that an earlier release accepted ends a stop, or lets their originals go" {
  with_policy("--stop-after 1 --relax-after 1", () => {
    for _ in 0..2 { _ = new_lot("x", "v1") }
    _ = reject(1)
    append_events("2027-02-01", [
      `{"type":"sampled","lot":2,"files":["2/1","2/2"]}`,
      `{"type":"passed","lot":2,"round":1,"file":"2/1","by":"ann"}`,
      `{"type":"passed","lot":2,"round":1,"file":"2/2","by":"ann"}`,
    ])

    expect stages() == "rejected stopped"
    expect_stopped("pass 2.1 2/2 --by ann")
    expect ok(each("retire", "retire --dry-run")) == "no lot is due\n"

    // Its removal was interrupted, and is settled without removing any more.
    append_events("2027-02-01", [`{"type":"retiring","lot":2}`])
    remove_file("job/originals/2/1")
    expect ok("retire") == "no lot is due\n" and read_file("job/originals/2/2") == "balance"
    expect rows("ledger")[3..].map(row => row[3]) == ["retired", "stopped", "stopped"]
  })
}

test "a version whose third lot had failed already is stopped" {
  history = [single_lots("abcd"), failed(1, "a"), failed(2, "b"), failed(3, "c"), accepted(4, "d")]
  with_history(1, history, () => {
    expect ok("retire") == "no lot is due\n"

    write_file("renamed", "converter v1")
    result = letgo("convert stmt --version v1b --run ./renamed")
    expect result.exit_code == 1 and result.stdout == "" and result.stderr.contains("stopped")
  })
}

test "neither a power failure nor an older head ends a stop" {
  with_last_chance(() => {
    head = saved(head_path)
    _ = ok(fail_command(6, "6/1"))
    write_file(head_path, head)
    _ = simulate(() => letgo("sample 5"))
    power_loss()
    expect stages() == stages_once_stopped
    expect_stopped("sample 5")
  })
}

test "failures that come at the same time both count" {
  with_policy("--stop-after 2", () => {
    for _ in 0..3 { _ = new_lot("x", "v1") }
    (first, second, _) = simulate(
      only: [],
      () => tasks.all(
        () => ok(fail_command(1, "1/1")),
        () => ok(fail_command(2, "2/1")),
        () => letgo("sample 3"),
      ),
    )

    expect first.contains(stop_line) != second.contains(stop_line)
    expect stages() == "rejected rejected stopped"
  })
}

test "a stopped version converts nothing, under any name or with any program" {
  with_policy("--stop-after 1", () => {
    _ = reject(new_lot("x", "v1"))
    write_file("renamed", "v1")
    for options in [
      "--version v1 --run ./good",
      "--version v1 --run ./better",
      "--version v1b --run ./renamed --verify ./verify",
    ] {
      expect_stopped("convert aside {options}")
    }

    expect ok("convert aside --version v2 --run ./better") == "converted 3 of 3 files\n"
  })
}

test "a converter that's both stopped and recalled is refused for both, under a third name" {
  history = [
    added("stmt", "a") + registered("v1") + registered("v1b", release: "v1"),
    converted(1, "a") + failed(1, "a") + recalled("v1b"),
  ]

  with_history(500, history, settings: "{usual_samples},\"stop_after\":1", () => {
    write_file("renamed", "converter v1")
    expect letgo("convert stmt --version v2 --run ./renamed") == CommandResult {
      exit_code: 1,
      stderr: "letgo: \"v1\" is stopped, which bars its name and its converter, "
        + "and this converter has been recalled as well\n",
    }
  })
}

test "a stop ends a run of the same converter, and leaves that version's lots as they are" {
  with_policy("--stop-after 1", () => {
    _ = new_lot("x", "v1")
    write_file("slow", "v1")
    for layout in ["a", "b"] { _ = ok("add {layout} '{layout}/*'") }
    _ = ok("convert b --version v1b --run ./good")
    running = start_command("job convert a --version {each("v1", "v1b")} --run ./slow")
    wait(10s)
    _ = ok(fail_command(1, "1/1"))
    events = saved(events_path)
    expect running.wait_for_exit(5m) == 1 and running.stderr().contains("stopped")
    expect running.stdout() == "" and saved(events_path) == events
    expect read_file("job/outputs/a/1.up") is none

    accept(2)
    expect ok("retire") == "lot 2: retired 2 of 2 originals\n"

    _ = ok("recall v1b --by ann --reason notice")
    expect_stopped("convert a --version v1 --run ./good")
    expect refused("convert a --version v1 --run ./good").contains("recalled")
  })
}

const resume = "resume v1 --by Lee --reason 'bad scans'"

test "a resume gives each lot the stage that it would have had, and the count starts again" {
  with_last_chance(() => {
    expect refused(resume) == "that version isn't stopped"
    expect refused("resume v9 --by Lee --reason scans") == "there's no such converter version"
    _ = reject(6)
    expect ok(resume) == "v1 resumed\n"
    power_loss()
    expect saved(events_path).contains(`"resumed","version":"v1","by":"Lee","reason":"bad scans"`)
    expect refused(resume) == "that version isn't stopped"
    expect stages() == "retired rejected held held converted rejected accepted"
    expect detail(3) == "needs a tightened sample, since lot 6 failed"

    accept(new_lot("z", "v1"))
    expect sampled_files(8).size == 2
    expect not reject(6, file: 2).contains("stopped") and not reject(5).contains("stopped")
    expect reject(4).ends_with("{stop_line}\n")

    _ = ok("recall v1 --by ann --reason notice")
    expect refused(resume) == "that version has been recalled"
  })
}

test "a third failed lot stops the version, until it's resumed" {
  with_history(1, [single_lots("abcde"), failed(1, "a"), failed(2, "b"), accepted(4, "d")], () => {
    expect ok("fail 3 c.txt --by Kim --reason 'wrong total'").lines() == [
      "lot 3 rejected: 1 file failed",
      "lot 4 stopped: v1 has to be resumed or recalled",
      "v1 stopped: too many lots failed",
    ]
    expect refused("sample 5").contains("stopped") and letgo("sample 5").stdout == ""
    expect ok("resume v1 --by Lee --reason 'the three originals were bad scans'") == "v1 resumed\n"
    expect ok("lots").lines()[1..] == [
      "1\tstmt\tv1\t1\t0\trejected\t1 file failed",
      "2\tstmt\tv1\t1\t0\trejected\t1 file failed",
      "3\tstmt\tv1\t1\t0\trejected\t1 file failed",
      "4\tstmt\tv1\t1\t0\theld\tneeds a tightened sample, since lot 3 failed",
      "5\tstmt\tv1\t1\t0\tconverted\tneeds a tightened sample",
    ]
  })
}

test "whatever fails, a resume is saved completely or not at all" {
  with_policy("--stop-after 1", () => {
    for _ in 0..2 { _ = new_lot("x", "v1") }
    _ = reject(1)
    check_all_or_nothing("job {resume}", reads: ["job lots"], ignored_files: ledger_files)
  })
}

test "only a whole resume beyond the head ends a stop, and not one that follows a bad line" {
  with_policy("--stop-after 1", () => {
    for _ in 0..2 { _ = new_lot("x", "v1") }
    _ = reject(1)
    (head, events) = (saved(head_path), saved(events_path))
    _ = ok(resume)
    line = saved(events_path)[events.size..]
    write_file(head_path, head)
    expect stages() == "rejected converted"

    write_file(events_path, events + line.trim())
    expect_stopped("sample 2")

    write_file(events_path, events + "\{\"at\":\n" + line)
    expect letgo("sample 2").exit_code == 3
  })
}

test "of two resumes at the same time, one is refused" {
  with_policy("--stop-after 1", () => {
    _ = reject(new_lot("x", "v1"))
    codes = simulate(only: [], () => tasks.map_index(2, _ => letgo(resume).exit_code))
    expect codes.any(code => code == 0) and codes.any(code => code == 1)
  })
}

fn standings() -> List<Text> { rows("standing").map(row => row.join(" ")) }

test "versions are listed by first use, and then layouts by first lot" {
  with_policy("--stop-after 2", () => {
    _ = ok("add a 'a/*'")
    expect ok("standing") == "kind\tname\tstanding\tfailed\taccepted\n"

    for version in ["v4", "v3", "v3"] { _ = reject(new_lot("y", version)) }
    accept(new_lot("y", "v4"))
    _ = new_lot("x", "v2")
    _ = new_lot("w", "v1")
    _ = ok("recall v2 --by ann --reason notice")
    expect standings() == [
      "version v4 tightened 1 1",
      "version v3 stopped - -",
      "version v2 recalled - -",
      "version v1 normal - -",
      "layout y tightened - 1",
      "layout x tightened - 0",
      "layout w normal - -",
    ]
  })
}

test "the standings leave out a lot that was drawn too early, or whose sample was too small" {
  history: List<List<Event>> = [
    added("stmt", "abcdefg") + added("card", "mn"),
    registered("v1") + converted(1, "ab"),
    registered("v2") + converted(2, "cd", "v2") + sampled(2, "cd"),
    failed(1, "a") + failed(1, "b") + passed(2, "cd"),
    converted(3, "ef", "v2") + accepted(3, "ef"),
    converted(4, "g", "v2") + accepted(4, "g"),
    converted(5, "mn", layout: "card") + accepted(5, "mn"),
    registered("v3") + recalled("v3"),
  ]

  with_history(2, history, () => {
    expect ok("standing").lines() == [
      "kind\tname\tstanding\tfailed\taccepted",
      "version\tv1\ttightened\t1\t1",
      "version\tv2\tnormal\t-\t-",
      "version\tv3\trecalled\t-\t-",
      "layout\tstmt\ttightened\t-\t1",
      "layout\tcard\tnormal\t-\t-",
    ]
  })
}

test "what an earlier release accepted during a stop counts for its layout alone" {
  with_policy("--stop-after 1", () => {
    for _ in 0..3 { _ = new_lot("x", "v1") }
    _ = reject(1)
    append_events("2027-02-01", [
      `{"type":"sampled","lot":2,"files":["2/1","2/2"]}`,
      `{"type":"passed","lot":2,"round":1,"file":"2/1","by":"ann"}`,
      `{"type":"passed","lot":2,"round":1,"file":"2/2","by":"ann"}`,
      `{"type":"sampled","lot":3,"files":["3/1","3/2"]}`,
    ])

    expect standings() == ["version v1 stopped - -", "layout x tightened - 1"]
    _ = ok(resume)
    expect standings() == ["version v1 tightened 0 0", "layout x tightened - 1"]
    expect stages() == "rejected accepted inspecting"

    accept(3)
    expect standings() == ["version v1 tightened 0 1", "layout x tightened - 2"]
    expect ok("retire").lines().size == 2
  })
}
