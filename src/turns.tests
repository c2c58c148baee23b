// Commands that wait for each other at the ledger.
import server/scenarios {
  HostProcess, becomes_true, move_clock, remove_file, set_disk_fault, start_command, wait,
}
import ./stage {
  accept, events_path, fail_command, has_original, ok, saved, stages, with_due_lot, with_lots,
}

with scenarios

// Runs a scene in which lots 1 and 2 are due, and a retire has been suspended with lot 1 in hand.
fn with_lot_in_hand(scene: fn(HostProcess)) {
  with_lots(() => {
    for lot in 1..=2 { accept(lot) }
    move_clock(24h)
    set_disk_fault(:slow(1s))
    retiring = start_command("job retire")
    expect becomes_true(5m, () => not has_original("a/1"))
    retiring.signal(:stop)
    set_disk_fault(:ok)
    scene(retiring)
  })
}

fn start_waiting(command: Str) -> HostProcess {
  waiting = start_command("job {command}")
  wait(200ms)
  expect waiting.exit_code() is none
  waiting
}

test "a failure goes ahead of the next lot, though a sample was waiting first" {
  with_lot_in_hand(retiring => {
    sampling = start_waiting("sample 2")
    failing = start_waiting(fail_command(2, "b/1"))
    retiring.signal(:cont)
    for process in [retiring, sampling, failing] { expect process.wait_for_exit(5m) == 0 }
    expect has_original("b/1") and has_original("b/2") and stages() == "retired rejected"
  })
}

const failures: List<Text> = [
  "fail 2 b/1 --by ann --reason total",
  "fail 1 a/1 --by ann --reason total",
  "recall v1 --by ann --reason notice",
]

// One that lags is suspended for long enough to lose every race.
type Fate = runs | lags | is_killed

test "the next lot goes just if no failure or recall is waiting, whoever else is" {
  with_lot_in_hand(retiring => {
    var others = ["sample 2", "retire", "check", "sample 2"][..each(0, 1, 2, 4)].map(
      command => start_waiting(command)
    )
    first = each(0..3)
    fates = [each(Fate.all), each(Fate.all)]
    failing = [first, (first + 1) % 3].map(at => start_waiting(failures[at]))
    others.push(start_waiting("retire"))
    for at, fate in fates {
      if fate is :lags { failing[at].signal(:stop) }
      if fate is :is_killed { failing[at].signal(:kill) }
    }

    retiring.signal(:cont)
    wait(3s)
    for at, fate in fates {
      if fate is :lags { failing[at].signal(:cont) }
    }

    for at, fate in fates {
      if fate is not :is_killed { expect failing[at].wait_for_exit(5m) == 0 }
    }

    for process in others + [retiring] { expect process.wait_for_exit(5m) == 0 }
    is_saved = fates.any(fate => fate is not :is_killed)
    expect has_original("b/1") == is_saved and has_original("b/2") == is_saved
    expect stages().ends_with("retired") == not is_saved
  })
}

test "a failure that's answered after the lock was removed stands, and keeps the originals" {
  with_due_lot(() => {
    set_disk_fault(:stalled("job/originals/b/2"))
    retiring = start_command("job retire")
    wait(5s)
    remove_file("job/ledger/turn.lock")
    expect ok(fail_command(2, "b/1")) == "lot 2 rejected: 1 file failed\n"

    events = saved(events_path)
    set_disk_fault(:ok)
    code = retiring.wait_for_exit(5m)
    expect saved(events_path) == events and stages() == "converted rejected"
    expect code == 1 and has_original("b/1") and has_original("b/2")
  })
}
