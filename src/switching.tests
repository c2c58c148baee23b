// Easing after a clean run, and stopping a version that keeps failing.
import server/scenarios { power_loss, write_file }
import ./stage { accept, append_events, fail_command, letgo, ok, rows, sampled_files, with_archive }

with scenarios

// Runs a scene on a job whose lots have three files. One is drawn, or two if that's tightened.
fn with_policy(options: Str, scene: fn()) {
  with_archive(() => {
    _ = ok("init --suffix .up --lot-size 3 --sample 1 --tightened-sample 2 --wait 0s {options}")
    scene()
  })
}

// Converts new files as the next lot, and returns its number. Lot 4's files are 4/1, 4/2 and so on.
// Each version has a converter of its own.
fn new_lot(layout: Str, version: Str, size: Int = 3) -> Int {
  lot = rows("lots").size + 1
  for file in 1..=size { write_file("job/originals/{lot}/{file}", "balance") }
  _ = ok("add {layout} '{lot}/*'")
  write_file("good", version)
  _ = letgo("convert {layout} --version {version} --run ./good")
  expect rows("lots").size == lot
  lot
}

// A new layout takes the lot's files, so that no later lot is filled with them.
fn reject(lot: Int, file: Int = 1) -> Text {
  answer = ok(fail_command(lot, "{lot}/{file}"))
  _ = ok("add aside '{lot}/*' --move")
  answer
}

fn detail(lot: Int) -> Text { rows("lots")[lot - 1][6] }

test "a run of accepted lots eases its version and its layout, until the next failure" {
  with_policy("--relax-after 2", () => {
    _ = reject(new_lot("x", "v1"))
    probes = [new_lot("y", "v1"), new_lot("x", "v2")]
    for _ in 0..2 {
      expect probes.all(lot => detail(lot) == "needs a tightened sample")
      accept(new_lot("x", "v1"))
    }

    power_loss()
    expect probes.all(lot => detail(lot) == "needs a sample")
    expect sampled_files(new_lot("x", "v1")).size == 1

    _ = reject(1, file: 2)
    expect probes.all(lot => sampled_files(lot).size == 2)
  })
}

test "a sample is tightened while either its version or its layout is" {
  with_policy("--relax-after 1", () => {
    _ = reject(new_lot("x", "v1"))
    probe = new_lot("x", "v1")
    first = each(0, 1)
    for turn in [first, 1 - first] {
      expect detail(probe) == "needs a tightened sample"
      accept(if turn == 0 { new_lot("y", "v1") } else { new_lot("x", "v2") })
    }

    expect detail(probe) == "needs a sample"
  })
}

test "a lot counts once, and only for a full sample that was drawn since the failure" {
  with_policy("--relax-after 2", () => {
    early = new_lot("x", "v2", size: 2)
    _ = reject(new_lot("x", "v1"))
    _ = ok("sample {early}")
    _ = ok("recall v1 --by ann --reason notice")
    accept(early)
    accept(new_lot("x", "v2", size: 1))

    twice = new_lot("x", "v2")
    probe = new_lot("x", "v3")
    accept(twice)
    write_file("job/outputs/{twice}/1.up", "edited")
    _ = letgo("check")
    _ = ok("add aside '{twice}/*' --move")
    if each(true, false) { accept(twice) }
    expect detail(probe) == "needs a tightened sample"

    accept(new_lot("x", "v2"))
    expect detail(probe) == "needs a sample"
  })
}

test "a lot that's held for a failure has a tightened sample, even after easing" {
  with_policy("--relax-after 1", () => {
    accept(new_lot("x", "v1"))
    _ = reject(new_lot("x", "v1"))
    accept(new_lot("x", "v1"))
    expect detail(new_lot("x", "v1")) == "needs a sample"
    expect detail(1) == "needs a tightened sample, since lot 2 failed"
    expect sampled_files(1).size == 2
  })
}

test "an earlier release's tightened sample stands, though it would now be a normal one" {
  with_policy("--relax-after 1", () => {
    _ = reject(new_lot("x", "v1"))
    accept(new_lot("x", "v1"))
    expect detail(new_lot("x", "v1")) == "needs a sample"
    append_events("2027-03-01", [`{"type":"sampled","lot":3,"files":["3/1","3/3"]}`])
    expect sampled_files(3) == ["3/1", "3/3"]
  })
}

test "so does its normal sample of a lot that was held for another version's and layout's failure" {
  with_policy("", () => {
    _ = reject(new_lot("x", "v1"))
    _ = ok("convert aside --version v2 --run ./better")
    accept(2)
    _ = ok(fail_command(1, "1/2"))
    expect detail(2) == "needs a tightened sample, since lot 1 failed"
    if each(true, false) {
      expect sampled_files(2) == ["1/1", "1/2", "1/3"]
    } else {
      append_events("2027-03-01", [`{"type":"sampled","lot":2,"files":["1/2","1/3"]}`])
      expect sampled_files(2) == ["1/2", "1/3"]
    }
  })
}
