// Whatever has happened to the originals, `check` and the ledger have to agree with the disk.
import io
import tasks
import server/scenarios {
  check_all_or_nothing, main_host, move_clock, power_loss, read_file, remove_file, start_command,
  wait, write_file,
}
import ./stage {
  accept, append_events, at_each_file_operation, by_hand, drop_command, fail_command, has_original,
  ledger_files, letgo, ok, positions, refused, rows, sampled_files, with_due_lot, with_job,
  with_lots,
}

with scenarios

const names: List<Text> = ["a/1", "a/2", "a/3", "a/4", "b/1", "b/2"]

type Pick = Int where 0 <= it < 6

type Step =
  | remove_original(Pick)
  | put_back_original(Pick)
  | remove_output(Pick)
  | convert(Pick)
  | reject(Pick)
  | drop(Pick)
  | add_again(Pick)
  | retire
  | check

type Steps = List<Step> where it.size <= 10

fn row_of(name: Str) -> List<Text>? { rows("ledger").first_where(row => row[0] == name) }

// `retired` has the files whose originals a retire was seen to remove.
fn take_step(step: Step, step_number: Int, edit retired: Set<Text>, edit dropped: Set<Text>) {
  match step {
    :remove_original(pick) => if has_original(names[pick]) {
      remove_file("job/originals/{names[pick]}")
    }
    :put_back_original(pick) => write_file("job/originals/{names[pick]}", "restored")
    :remove_output(pick) => if read_file("job/outputs/{names[pick]}.up") is not none
        and not retired.has(names[pick]) {
      remove_file("job/outputs/{names[pick]}.up")
    }
    :convert(pick) => {
      _ = letgo("convert {names[pick][..1]} --version v{step_number} --run ./good")
    }
    :reject(pick) => if row_of(names[pick]) is some(row) and row[2].to_int() is some(lot) {
      _ = ok(fail_command(lot, names[pick]))
    }
    :drop(pick) => {
      is_waiting = row_of(names[pick]) is some(row) and row[3] == "waiting"
      expect letgo(drop_command(names[pick])).exit_code == if is_waiting { 0 } else { 1 }
      if is_waiting { dropped.add(names[pick]) }
    }
    :add_again(pick) => {
      _ = letgo("add {names[pick][..1]} {names[pick]}")
      if has_original(names[pick]) { dropped.swap_remove(names[pick]) }
    }
    :retire => {
      present = names.filter(name => has_original(name))
      for lot in 1..=rows("lots").size {
        _ = letgo("sample {lot}")
        if rows("lots")[lot - 1][5] == "inspecting" { accept(lot) }
      }

      move_clock(24h)
      _ = letgo("retire")
      for name in present.filter(name => not has_original(name)) { expect retired.add(name) }
    }
    :check => { _ = letgo("check") }
  }
}

test "every check names just the files whose originals aren't as they should be" (
  steps: Steps,
  begins_retired: Bool,
) {
  set_time_limit(120s)
  with_job(() => {
    var retired = Set<Text>(), dropped = Set<Text>()
    opening: List<Step> = if begins_retired { [:convert(0), :retire] } else { [:convert(0)] }
    for step_number, step in opening + steps {
      take_step(step, step_number, edit retired, edit dropped)
    }

    first = letgo("check")
    power_loss()
    second = letgo("check")
    lost = names.filter(name => not has_original(name) and not retired.has(name))
    wrong = names.filter(name => has_original(name) == retired.has(name) and not dropped.has(name))
    expect wrong.all(name => first.exit_code == 1 and first.stderr.contains(name))
    expect names.filter(name => second.stderr.contains(name)) == wrong
    expect second.exit_code == if wrong.is_empty() { 0 } else { 1 }
    for row in rows("ledger") {
      expect (row[2..] == ["-", "lost", "its original is missing"]) == lost.has(row[0])
      expect (row[3] == "retired") == retired.has(row[0])
    }
  })
}

test "a retired file's name among the originals holds up nothing else, even if it's damaged" {
  with_lots(() => {
    accept(2)
    append_events("2027-03-05", [
      `{"type":"retiring","lot":2}`,
      `{"type":"retired","lot":2,"files":["b/1"]}`,
    ])

    move_clock(240h)
    expect ok("retire") == "lot 2: retired 1 of 1 original\n" and has_original("b/1")
    remove_file("job/outputs/b/1.up")
    _ = letgo("check")
    expect refused("check").ends_with("it's retired, but a file of its name is among the originals")
    expect positions().ends_with("2:damaged 2:retired") and has_original("b/1")
  })
}

test "any command that finds an original missing makes its file lost" {
  with_lots(() => {
    command =
      each("sample 2", "pass 2.1 b/1 --by ann", "retire", "convert b --version v2 --run ./better")
    accept(2)
    move_clock(24h)
    if command.starts_with("convert") { _ = ok("recall v1 --by ann --reason notice") }
    remove_file("job/originals/b/1")
    expect refused(command).contains("b/1")
    expect rows("ledger")[4] == ["b/1", "b", "-", "lost", "its original is missing"]
  })
}

test "an original that goes missing during a retire, before its own turn, is lost and not retired" {
  with_due_lot(() => {
    (result, was_removed) = at_each_file_operation(
      () => letgo("retire"),
      () => {
        is_early = has_original("b/1")

        // Unlike `remove_file`, this leaves a file that's open readable, as Linux does.
        if is_early { by_hand(() => io.remove("job/originals/b/2")) }
        is_early
      },
    )

    if was_removed == true {
      expect result.exit_code == 1 and positions().ends_with("-:lost")
    }
  })
}

test "a lost file's latest output is watched, whichever way it left its lot" {
  with_lots(() => {
    _ = ok("recall v1 --by ann --reason notice")
    write_file("job/originals/b/1", "amended")
    _ = ok("convert b --version v2 --run ./better")
    if each(true, false) { _ = ok(fail_command(3, "b/2")) }
    remove_file("job/originals/b/1")
    _ = letgo("check")

    (missing, output) = (`"b/1": its original is missing`, `letgo: "b/1": its output`)
    expect refused("check") == missing
    write_file("job/outputs/b/1.up", "FIVE")
    expect refused("check") == "{missing}\n{output} has changed"
    remove_file("job/outputs/b/1.up")
    for _ in 0..2 { expect refused("check") == "{missing}\n{output} is gone" }

    write_file("job/outputs/b/1.up", "AMENDED")
    expect refused("check") == missing
  })
}

test "a file whose original is back waits again, and is still owed its inspection" {
  with_lots(() => {
    drawn = sampled_files(1)[0]
    remove_file("job/originals/{drawn}")
    expect letgo("check").exit_code == 1
    write_file("job/originals/{drawn}", "restored")
    expect positions().contains("-:lost")

    _ = ok(each("check", "convert b --version v1 --run ./good"))
    expect rows("ledger").has([drawn, "a", "-", "waiting", "its files changed in lot 1"])

    for new in 5..=7 { write_file("job/originals/a/{new}", "new") }
    _ = ok("add a 'a/*'")
    _ = ok("convert a --version v1 --run ./good")
    expect sampled_files(3).has(drawn) and sampled_files(3).size == 3
  })
}

test "an original that can't be looked at is reported, and its position stays" {
  with_job(() => {
    is_lost = each(true, false)
    if is_lost { remove_file("job/originals/a/1") }
    _ = letgo("check")
    main_host().edit_disk(disk => disk.denied = ["job/originals/a/1"])
    expect refused("check").starts_with(`"a/1" can't be checked`)
    expect letgo("convert a --version v1 --run ./good").exit_code == 1
    expect positions().starts_with(if is_lost { "-:lost" } else { "-:waiting" })
  })
}

test "a file that a check finds lost after its converter has ended stays lost, and gets its output" {
  with_job(() => {
    running = start_command("job convert b --version v1 --run ./slow --jobs 1")
    wait(70s)
    remove_file("job/originals/b/1")
    expect refused("check").contains("b/1")
    expect running.wait_for_exit(5m) == 1 and positions().ends_with("-:lost 1:converted")
    expect read_file("job/outputs/b/1.up") == "FIVE"
  })
}

test "a check finds a missing original while other commands move its file about" {
  with_job(() => {
    _ = ok("convert a --version v1 --run ./good")
    running = start_command("job convert b --version v2 --run ./slow --jobs 1")
    wait(70s)
    for name in ["a/1", "b/1"] { remove_file("job/originals/{name}") }
    wait(each(49s, 49.8s, 49.9s, 50s, 51s))
    (checked, _) =
      simulate(only: [], () => tasks.all(() => refused("check"), () => ok(fail_command(1, "a/2"))))

    expect checked.contains("a/1") and checked.contains("b/1")
    expect running.wait_for_exit(5m) is not none
  })
}

test "an earlier release's ledger shows a file as lost until it was converted again" {
  with_lots(() => {
    append_events("2027-03-01", [
      `{"type":"changed","lot":2,"file":"b/1","change":"original_gone"}`,
      `{"type":"changed","lot":2,"file":"b/2","change":"original_gone"}`,
      `{"type":"converted","file":"b/2","layout":"b","version":"v1","lot":2,`
        + `"original":"01","output":"02"}`,
    ])

    expect positions().ends_with("-:lost 2:converted")
  })
}

test "whatever fails, an original that's back is recorded or left for the next check" {
  with_job(() => {
    remove_file("job/originals/a/1")
    _ = letgo("check")
    write_file("job/originals/a/1", "one")
    check_all_or_nothing("job check", reads: ["job ledger"], ignored_files: ledger_files)
  })
}
