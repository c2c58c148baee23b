// A failure or a recall that arrives while `retire` runs has to save every original that it can.
import file_details
import io
import tasks
import server/scenarios {
  HostProcess, becomes_true, move_clock, remove_file, set_disk_fault, start_command, wait,
}
import ./stage {
  accept, by_hand, events_path, fail_command, has_original, ok, rows, saved, stages, with_due_lot,
  with_lots,
}
import ./upsets {
  Upset, cause, due_files, link_to_copy, originals_left, race_with_failure, with_only_lot_due,
}

with scenarios

test "no original goes once a related failure has been acknowledged" {
  with_due_lot(() => {
    (_, _, left) = simulate(
      only: [],
      () => tasks.all(
        () => ok("retire"),
        () => ok("retire"),
        () => {
          _ = ok(fail_command(1, "a/1"))
          ["b/1", "b/2"].filter(name => has_original(name))
        },
      ),
    )

    expect left.all(name => has_original(name))
    expect stages() == if left.is_empty() { "rejected retired" } else { "rejected held" }
  })
}

test "a failure that's reported during a retire goes ahead of the next lot" {
  with_due_lot(() => {
    accept(1)
    move_clock(24h)
    set_disk_fault(:slow(1s))
    running = start_command("job retire")
    expect becomes_true(5m, () => not has_original("a/1"))

    _ = ok(fail_command(2, "b/1"))
    expect running.wait_for_exit(5m) == 0 and has_original("b/1") and has_original("b/2")
  })
}

// Runs a scene in which lots 1 and 2 are due, and a retire has been suspended with lot 1 in hand.
fn with_lot_in_hand(scene: fn(HostProcess)) {
  with_lots(() => {
    for lot in 1..=2 { accept(lot) }
    move_clock(24h)
    set_disk_fault(:slow(1s))
    retiring = start_command("job retire")
    expect becomes_true(5m, () => not has_original("a/1"))
    retiring.signal(:stop)
    set_disk_fault(:ok)
    scene(retiring)
  })
}

fn start_waiting(command: Str) -> HostProcess {
  waiting = start_command("job {command}")
  wait(200ms)
  expect waiting.exit_code() is none
  waiting
}

test "a failure goes ahead of the next lot, though a sample was waiting first" {
  with_lot_in_hand(retiring => {
    sampling = start_waiting("sample 2")
    failing = start_waiting(fail_command(2, "b/1"))
    retiring.signal(:cont)
    for process in [retiring, sampling, failing] { expect process.wait_for_exit(5m) == 0 }
    expect has_original("b/1") and has_original("b/2") and stages() == "retired rejected"
  })
}

const failures: List<Text> = [
  "fail 2 b/1 --by ann --reason total",
  "fail 1 a/1 --by ann --reason total",
  "recall v1 --by ann --reason notice",
]

// One that lags is suspended for long enough to lose every race.
type Fate = runs | lags | is_killed

test "the next lot goes just if no failure or recall is waiting, whoever else is" {
  with_lot_in_hand(retiring => {
    var others = ["sample 2", "retire", "check", "sample 2"][..each(0, 1, 2, 4)].map(
      command => start_waiting(command)
    )
    first = each(0..3)
    fates = [each(Fate.all), each(Fate.all)]
    failing = [first, (first + 1) % 3].map(at => start_waiting(failures[at]))
    others.push(start_waiting("retire"))
    for at, fate in fates {
      if fate is :lags { failing[at].signal(:stop) }
      if fate is :is_killed { failing[at].signal(:kill) }
    }

    retiring.signal(:cont)
    wait(3s)
    for at, fate in fates {
      if fate is :lags { failing[at].signal(:cont) }
    }

    for at, fate in fates {
      if fate is not :is_killed { expect failing[at].wait_for_exit(5m) == 0 }
    }

    for process in others + [retiring] { expect process.wait_for_exit(5m) == 0 }
    is_saved = fates.any(fate => fate is not :is_killed)
    expect has_original("b/1") == is_saved and has_original("b/2") == is_saved
    expect stages().ends_with("retired") == not is_saved
  })
}

test "a failure that's answered after the lock was removed stands, and keeps the originals" {
  with_due_lot(() => {
    set_disk_fault(:stalled("job/originals/b/2"))
    retiring = start_command("job retire")
    wait(5s)
    remove_file("job/ledger/turn.lock")
    expect ok(fail_command(2, "b/1")) == "lot 2 rejected: 1 file failed\n"

    events = saved(events_path)
    set_disk_fault(:ok)
    code = retiring.wait_for_exit(5m)
    expect saved(events_path) == events and stages() == "converted rejected"
    expect code == 1 and has_original("b/1") and has_original("b/2")
  })
}

test "whenever a retire loses its turn, a failure waits, or no original goes after it" {
  with_only_lot_due(() => { _ = race_with_failure("retire", `"type":"failed"`) })
}

test "a failure that was waiting before the upset goes ahead of a retire that starts after it" {
  with_only_lot_due(() => {
    set_disk_fault(:stalled("job/originals/b/2"))
    checking = start_command("job check")
    wait(1s)
    failing = start_command("job {fail_command(1, "b/1")}")
    wait(1s)
    for process in [checking, failing] { process.signal(:stop) }
    set_disk_fault(:ok)

    cause(each(Upset.all))
    retiring = start_command("job retire")
    wait(3s)
    for process in [checking, failing] { process.signal(:cont) }
    expect failing.wait_for_exit(5m) == 0 and originals_left() == due_files
    for process in [checking, retiring] { expect process.wait_for_exit(5m) == 0 }
    expect originals_left() == due_files and rows("lots")[0][5] == "rejected"
  })
}

test "a failure that's waiting follows the ledger to a copy that's made of hard links" {
  with_only_lot_due(() => {
    set_disk_fault(:stalled("job/originals/b/2"))
    retiring = start_command("job retire")
    wait(1s)
    failing = start_command("job {fail_command(1, "b/1")}")
    wait(1s)

    // As after `cp -al`, the locks are the same files in both.
    by_hand(() => {
      io.make_folders("elsewhere")
      for name in io.list_names("job/ledger") {
        file_details.make_hard_link("job/ledger/{name}", "elsewhere/{name}")
      }
    })

    link_to_copy()
    set_disk_fault(:ok)
    expect failing.wait_for_exit(5m) == 0 and rows("lots")[0][5] == "rejected"
    expect retiring.wait_for_exit(5m) == 1 and originals_left() == due_files
  })
}
