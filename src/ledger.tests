import io
import tasks
import server/scenarios {
  main_host, move_clock, power_loss, read_file, remove_file, start_command, wait, write_file,
}
import ./stage {
  accept, append_events, events_path, fail_command, head_path, letgo, make_link, move_path, ok,
  positions, rows, sampled_files, saved, stages, with_job, with_lots,
}

with scenarios

test "a line that can't be read, or that breaks a rule, is never skipped" {
  with_lots(() => {
    event = each(
      `{"type":"failed","lot":2,"by":"ann"}`,
      `{"type":"from_a_later_release"}`,
      `{"type":"sampled","lot":1,"files":["a/1"]}`,
      `{"type":"retiring","lot":2}`,
      `{"type":"retired","lot":2,"files":["b/1"]}`,
    )
    append_events("2027-03-05", [event])
    for command in ["ledger", "sample 1", "retire"] {
      result = letgo(command)
      expect result.exit_code == 3 and result.stderr.contains("the ledger is damaged")
    }
  })
}

// Runs a scene in which a retire of lot 2 was killed after it had removed b/1.
fn with_interrupted_removal(scene: fn()) {
  with_lots(() => {
    accept(2)
    append_events("2027-03-05", [`{"type":"retiring","lot":2}`])
    remove_file("job/originals/b/1")
    scene()
  })
}

test "a removal isn't settled while its originals can't be looked at" {
  with_interrupted_removal(() => {
    main_host().edit_disk(disk => disk.denied = ["job/originals/b/2"])
    expect letgo("ledger").exit_code == 3

    main_host().edit_disk(disk => disk.denied = [])
    expect positions().ends_with("2:retired 2:accepted") and read_file("job/originals/b/2") == "six"
  })
}

test "an original that's hidden behind a link isn't taken to be retired" {
  with_interrupted_removal(() => {
    move_path("job/originals/b", "job/originals/moved")
    make_link("moved", "job/originals/b")
    expect positions().ends_with("2:accepted 2:accepted")
  })
}

test "a file that was settled as retired while its folder was away is reported once it's back" {
  with_interrupted_removal(() => {
    move_path("job/originals/b", "away")
    expect positions().ends_with("2:retired 2:retired")

    move_path("away", "job/originals/b")
    result = letgo("check")
    expect result.exit_code == 1 and result.stderr.contains("b/2")
    expect result.stdout == "2 of 2 lots unchanged\n" and not result.stderr.contains("b/1")
    expect positions().ends_with("2:retired 2:retired") and read_file("job/originals/b/2") == "six"
  })
}

test "an older head doesn't forget a failure" {
  with_lots(() => {
    accept(1)
    head = saved(head_path)
    _ = ok(fail_command(2, "b/1"))
    events = saved(events_path)
    write_file(head_path, head)
    write_file(events_path, events + `{"at":"2027-03-01T09:08:00Z","event":{"type":"samp`)

    move_clock(24h)
    expect ok("retire") == "no lot is due\n" and saved(events_path).starts_with(events)
    expect rows("lots") == [
      ["1", "a", "v1", "4", "0", "held", "needs a tightened sample, since lot 2 failed"],
      ["2", "b", "v1", "2", "0", "rejected", "1 file failed"],
    ]
  })
}

// What each command answers at the end of the story below.
table Question | command: Str                            | answer: Str {
  add          | "add a 'a/*'"                           | "added 0 files to a"
  convert      | "convert b --version v3 --run ./better" | "converted 0 of 0 files"
  sample       | "sample 3"                              | "3.1\tb/1\tpassed"
  pass         | "pass 3.1 b/2 --by ann"                 | "lot 3 accepted"
  failure      | "fail 2 b/2 --by ann --reason total"    | "lot 2 rejected: 2 files failed"
  recall       | "recall v2 --by ann --reason notice"    | "lot 3 rejected: v2 was recalled"
  check        | "check"                                 | "3 of 3 lots unchanged"
  retire       | "retire --dry-run"                      | "lot 3 is due: 2 originals"
}

test "every command sees the whole history, however old the head is" {
  set_time_limit(120s)
  with_job(() => {
    var heads: List<Text> = [saved(head_path)]
    for command in [
      "convert a --version v1 --run ./good",
      "convert b --version v1 --run ./good",
      fail_command(2, "b/1"),
      "convert b --version v2 --run ./better",
      "recall v1 --by ann --reason notice",
      "sample 3",
      "pass 3.1 b/1 --by ann",
      "pass 3.1 b/2 --by ann",
    ] {
      _ = ok(command)
      heads.push(saved(head_path))
    }

    move_clock(24h)
    (listings, events) = (ok("ledger") + ok("lots"), saved(events_path))
    head = heads[each(0..9)]
    write_file(head_path, head)
    expect ok("ledger") + ok("lots") == listings and saved(head_path) == head

    question = each(Question.all)
    expect ok(question.command).contains(question.answer)
    power_loss()
    expect saved(events_path).starts_with(events)
  })
}

test "a run that's under way carries on from an older head, but not from a shorter history" {
  with_job(() => {
    (head, events) = (saved(head_path), saved(events_path))
    running = start_command("job convert b --version v1 --run ./stuck --timeout 1m")
    wait(10s)
    _ = ok("recall v1 --by ann --reason notice")
    write_file(head_path, head)
    if each(true, false) {
      expect running.wait_for_exit(5m) == 1 and running.stderr().contains("recalled")
    } else {
      write_file(events_path, events)
      expect running.wait_for_exit(5m) == 3 and saved(events_path) == events
    }
  })
}

// A crash can leave zeros in place of any of the bytes that it didn't sync.
fn with_hole(line: Str) -> Text { line[..20] + "\u{0}".repeat(20) + line[40..] }

// Runs a command, and takes its entries back out of the ledger. Returns their lines.
fn unsaved_lines(command: Str) -> List<Text> {
  (head, events) = (saved(head_path), saved(events_path))
  _ = ok(command)
  lines = saved(events_path)[events.size..].lines().map(line => "{line}\n")
  write_file(head_path, head)
  write_file(events_path, events)
  lines
}

fn leave_beyond_head(tail: Str) { write_file(events_path, saved(events_path) + tail) }

test "a failure that's whole stands with all of its holds, wherever a crash cuts it off" {
  with_lots(() => {
    _ = ok("recall v1 --by ann --reason notice")
    _ = ok("convert b --version v2 --run ./better")
    accept(3)
    [failure, hold] = unsaved_lines(fail_command(2, "b/1")) else panic("it holds lot 3")
    tail = each(
      failure[..1],
      failure[..failure.size - 1],
      with_hole(failure) + hold,
      failure,
      failure + hold[..hold.size - 1],
      failure + with_hole(hold),
      failure + hold,
    )
    leave_beyond_head(tail)

    expected = "rejected rejected {if tail.starts_with(failure) { "held" } else { "accepted" }}"
    expect stages() == expected
    _ = ok("convert a --version v3 --run ./better")
    power_loss()
    expect stages() == "{expected} converted"
  })
}

test "the whole entries of a torn batch stand, and a rerun does the rest" {
  with_job(() => {
    convert = "convert a --version v1 --run ./good"
    var lines = unsaved_lines(convert)
    torn = each(1..=4)
    lines[torn] = with_hole(lines[torn])
    leave_beyond_head(lines.join(""))

    expect rows("ledger")[..4].map(row => row[3] == "waiting") == [1, 2, 3, 4].map(at => at == torn)
    expect ok(convert) == "converted 1 of 1 file\n" and ok("check") == "1 of 1 lot unchanged\n"
  })
}

test "an entry beyond the head doesn't count if it breaks a rule" {
  with_lots(() => {
    leave_beyond_head(`{"at":"2027-03-01T09:08:00Z","event":{"type":"retiring","lot":2}}` + "\n")
    expect ok("retire") == "no lot is due\n" and sampled_files(2) == ["b/1", "b/2"]
    expect stages() == "converted inspecting"
  })
}

test "damage beyond the head is refused, if a later command's entry shows that it's no crash" {
  with_lots(() => {
    [failure] = unsaved_lines(fail_command(2, "b/1")) else panic("it's one entry")
    [later] = unsaved_lines(
      each(fail_command(2, "b/2"), "recall v1 --by ann --reason notice", "sample 1")
    ) else panic("it's one entry")

    leave_beyond_head(
      each(with_hole(failure), failure[..40], failure.replace(":2,", ":7,")) + later
    )
    events = saved(events_path)
    for command in ["ledger", "sample 1", "retire"] { expect letgo(command).exit_code == 3 }
    expect saved(events_path) == events
  })
}

test "whatever fails, a failure beyond the head is kept" {
  with_lots(() => {
    accept(1)
    leave_beyond_head(unsaved_lines(fail_command(2, "b/1")).join("") + `{"at":`)
    _ = simulate(() => letgo("check"))
    power_loss()
    expect stages() == "held rejected" and ok("check") == "2 of 2 lots unchanged\n"
  })
}

test "a failure whose sync went wrong is saved by the next command that sees it" {
  with_lots(() => {
    tail = unsaved_lines(fail_command(2, "b/1")).join("")
    power_loss()
    main_host().edit_disk(disk => disk.failing_syncs = 1)
    main_host().run_function(() => {
      {
        var file = io.open_appender("job/ledger/events.jsonl", append_only: true)
        file.add(tail)
        file.sync()
      } catch _ {}
    })

    main_host().edit_disk(disk => disk.lose_added_bytes())
    expect ok("check") == "2 of 2 lots unchanged\n"
    power_loss()
    expect stages() == "converted rejected"
  })
}

test "commands that find an older head at the same time all keep what follows it" {
  with_lots(() => {
    accept(1)
    leave_beyond_head(unsaved_lines(fail_command(2, "b/1")).join(""))
    (_, _, listed) =
      simulate(only: [], () => tasks.all(() => ok("sample 1"), () => ok("check"), () => stages()))
    expect listed.ends_with(" rejected") and stages() == "inspecting rejected"
  })
}
