import server/scenarios { power_loss, read_file, remove_file, start_command, wait, write_file }
import ./stage {
  append_events, events_path, letgo, ok, positions, refused, rows, saved, stages, with_job,
}

with scenarios

test "a layout's files are converted once, and their originals stay" {
  with_job(() => {
    expect ok("convert b --version v1 --run ./good --verify ./verify") == "converted 2 of 2 files\n"
    expect positions() == "-:waiting -:waiting -:waiting -:waiting 1:converted 1:converted"
    expect read_file("job/outputs/b/1.up") == "FIVE" and read_file("job/originals/b/1") == "five"
    expect ok("convert b --version v2 --run ./good") == "converted 0 of 0 files\n"
    expect refused("convert c --version v2 --run ./good") == "no files have the layout c"
    expect letgo("convert a --version v2 --run good").stderr.contains("by its path")
  })
}

test "a file that can't be converted waits, and holds up no other" {
  with_job(() => {
    remove_file("job/originals/a/4")
    expect letgo("convert a --version v1 --run ./picky").exit_code == 1
    expect rows("ledger")[..4].map(row => row[4])
      == ["", "v1: the converter exited with 7", "", "its original is missing"]

    write_file("job/originals/a/4", "four")
    _ = ok("convert a --version v2 --run ./good")
    expect positions().starts_with("1:converted 2:converted 1:converted 2:converted")
  })
}

table Fault | options: Str                       | reason: Str {
  blank     | "--run ./blank"                    | "the output is empty"
  idle      | "--run ./idle"                     | "the output can't be read: no such file or folder"
  stuck     | "--run ./stuck --timeout 5s"       | "the converter took too long"
  vandal    | "--run ./vandal --verify ./verify" | "the verifier exited with 1"
  meddler   | "--run ./good --verify ./meddler"  | "the verifier changed the output"
}

test "an output that isn't verified never joins a lot" {
  with_job(() => {
    fault = each(Fault.all)
    expect letgo("convert b --version v1 --jobs {each(1, 2, 8)} {fault.options}").exit_code == 1
    expect rows("ledger")[4] == ["b/1", "b", "-", "waiting", "v1: {fault.reason}"]
    expect read_file("job/outputs/b/1.up") is none and read_file("job/originals/b/1") == "five"
  })
}

test "a version is tied to its converter and its verifier" {
  with_job(() => {
    _ = ok("convert b --version v1 --run ./good --verify ./verify")
    expect refused("convert a --version v1 --run ./good").ends_with("name a new version")
    write_file("good", "patched")
    expect refused("convert a --version v1 --run ./good --verify ./verify")
      .ends_with("name a new version")
  })
}

test "a second convert is refused, and a converter that's swapped during a run is noticed" {
  with_job(() => {
    first = start_command("job convert b --version v1 --run ./stuck --timeout 1m")
    wait(10s)
    expect refused("convert a --version v2 --run ./good") == "another convert is running"
    write_file("stuck", "patched")
    expect first.wait_for_exit(5m) == 1 and first.stderr().contains("changed during the run")
  })
}

test "a recall doesn't wait for a running convert, and stops it" {
  with_job(() => {
    running = start_command("job convert b --version v1 --run ./stuck --timeout 1m")
    wait(10s)
    _ = ok("recall v1 --by ann --reason notice")
    expect running.exit_code() is none
    expect running.wait_for_exit(5m) == 1 and running.stderr().contains("recalled")
  })
}

test "a recalled converter doesn't come back under another name" {
  with_job(() => {
    _ = ok("convert a --version v1 --run ./good")
    _ = ok("convert b --version v1b --run ./good --verify ./verify")
    answer = ok("recall v1 --by Kim --reason 'drops credits'")

    write_file("renamed", saved("good"))
    result = letgo("convert a --version v2 --run ./renamed")
    expect result.stdout == "" and result.exit_code == 1 and result.stderr.contains("recalled")
    expect answer == "lot 1 rejected: v1 was recalled\nsame converter, not recalled: v1b\n"
  })
}

// Each version runs one of two programs, and they're first used in this order.
const versions: List<Text> = ["v3", "v1", "v4", "v2"]

type Version = Int where 0 <= it < 4
type Recalls = List<Version> where it.size <= 3

test "a recall bars just its own program, and names the other versions that run it" (
  runs_good: [Bool; 4],
  recalled: Recalls,
  uses_good: Bool,
) {
  with_job(() => {
    for at, version in versions {
      program = if runs_good[at] { "good" } else { "better" }
      write_file("job/originals/{version}", "new")
      _ = ok("add {version} {version}")
      _ = ok("convert {version} --version {version} --run ./{program}")
    }

    for count in 1..=recalled.size {
      at = recalled[count - 1]
      mentions = [0, 1, 2, 3]
        .filter(other => runs_good[other] == runs_good[at] and not recalled[..count].has(other))
        .map(other => "same converter, not recalled: {versions[other]}\n")
      expect ok("recall {versions[at]} --by ann --reason notice").cut('\n').1 == mentions.join("")
    }

    expect stages()
      == [0, 1, 2, 3].map(at => if recalled.has(at) { "rejected" } else { "converted" }).join(" ")

    write_file("renamed", saved(if uses_good { "good" } else { "better" }))
    barring = recalled.filter(at => runs_good[at] == uses_good)
    events = saved(events_path)
    for name in if barring.is_empty() { ["v5"] } else { versions + ["v5"] } {
      result = letgo("convert b --version {name} --run ./renamed --verify ./verify")
      if barring.is_empty() {
        expect result.stdout == "converted 2 of 2 files\n"
      } else {
        expect result.exit_code == 1 and result.stdout == "" and saved(events_path) == events
        expect result.stderr.contains("recalled")
        expect barring.any(at => result.stderr.contains(versions[at]))
      }
    }
  })
}

test "a recall of the same converter stops a run under another name" {
  with_job(() => {
    _ = ok("convert a --version v1 --run ./good")
    write_file("stuck", saved("good"))
    running = start_command("job convert b --version v1b --run ./stuck --timeout 1m")
    wait(10s)
    _ = ok("recall v1 --by ann --reason notice")
    events = saved(events_path)
    expect running.wait_for_exit(5m) == 1 and running.stderr().contains("recalled")
    expect saved(events_path) == events
  })
}

test "a ledger in which an earlier release ran a recalled converter still opens" {
  with_job(() => {
    append_events("2027-03-01", [
      `{"type":"registered","version":"v1","program":"00"}`,
      `{"type":"recalled","version":"v1","by":"ann","reason":"notice"}`,
      `{"type":"registered","version":"v1b","program":"00"}`,
      `{"type":"converted","file":"b/1","layout":"b","version":"v1b","lot":1,`
        + `"original":"01","output":"02"}`,
    ])

    expect positions().ends_with("1:converted -:waiting")
    expect ok("recall v1 --by ann --reason notice") == "same converter, not recalled: v1b\n"
  })
}

test "what's in an output's way is never overwritten" {
  with_job(() => {
    write_file("job/outputs/b/1.up", "earlier")
    write_file("job/outputs/b/2.up/inside", "a folder")
    expect refused("convert b --version v1 --run ./good")
      .contains("the output's name can't be used")
    expect read_file("job/outputs/.letgo/superseded/1/b/1.up") == "earlier"
    expect positions().ends_with("1:converted -:waiting")
  })
}

test "each output that's set aside is kept" {
  with_job(() => {
    for copies in 1..=3 {
      write_file("job/outputs/b/1.up", "edit {copies}")
      _ = letgo("check")
      _ = ok("convert b --version v1 --run ./good")
    }

    for copies in 1..=3 {
      expect read_file("job/outputs/.letgo/superseded/{copies}/b/1.up") == "edit {copies}"
    }
  })
}

test "whatever fails, a file that's listed as converted has its output, and a rerun finishes" {
  with_job(() => {
    _ = simulate(() => letgo("convert b --version v1 --run ./good"))
    listed = rows("ledger")
    power_loss()
    expect listed[4][3] == "waiting" or read_file("job/outputs/b/1.up") == "FIVE"
    expect listed[5][3] == "waiting" or read_file("job/outputs/b/2.up") == "SIX"

    _ = ok("convert b --version v1 --run ./good")
    power_loss()
    expect positions().ends_with("1:converted 1:converted")
    expect read_file("job/outputs/b/1.up") == "FIVE" and read_file("job/outputs/b/2.up") == "SIX"
  })
}
