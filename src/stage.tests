// What the scenario tests share: a simulated machine with a small archive on it.
import file_details
import io
import sim
import system
import tasks
import server/scenarios { CommandResult, main_host, move_clock, read_file, run_command }
import ./journal { Journal }
import ./locks
import ./main

// Plays the converters and the verifier. A good conversion is the original in capitals.
fn play(program: Str) -> u8 {
  [from, to] = Env.args() else return 2
  input: Path = "{from}"
  output: Path = "{to}"
  {
    text = io.read_text(input)
    match program.trim_prefix("./") {
      "good" | "better" | "renamed" => io.save(output, text.upper_ascii(), durable: false)
      "picky" => if text == "two" {
        return 7
      } else {
        io.save(output, text.upper_ascii(), durable: false)
      }
      "slow" => {
        _ = tasks.sleep(1m)
        io.save(output, text.upper_ascii(), durable: false)
      }
      "blank" => io.save(output, "")
      "idle" => {}
      "stuck" => { _ = tasks.sleep(24h) }
      "vandal" => for path in [input, output] { io.save(path, "0") }
      "verify" => if io.read_text(output) != text.upper_ascii() { return 1 }
      "meddler" => {
        if io.read_text(output) != text.upper_ascii() { return 1 }
        io.save(output, "looks fine")
      }
      "messy" => {
        io.save(output, text.upper_ascii(), durable: false)
        return follow_orders(text, "converter", from, to)
      }
      "messy-verifier" => return follow_orders(text, "verifier", from, to)
      else => panic("no such program")
    }

    0
  } catch _ {
    9
  }
}

// A messy program does what its input says, in lines such as "converter file out/page2". A path
// starts at the folder of its input or its output.
fn follow_orders(orders: Str, role: Str, input: Str, output: Str) -> u8 {
  for line in orders.lines() {
    [who, verb, what] = line.words().list() else continue
    if who != role { continue }
    if verb == "exit" { return u8(what.to_int() else panic("it's a code")) }

    (start, below) = what.cut('/')
    folder = (if start == "in" { input } else { output }).cut_last('/').0
    path = system.any_path(if below is some(rest) { "{folder}/{rest}" } else { Text(folder) })
    match verb {
      "file" => io.save(path, "page 2", durable: false)
      "empty" => io.save(path, "", durable: false)
      "folder" => io.make_folders(path, durable: false)
      "link" => file_details.make_symlink("/here/outside", path)
      "pipe" => file_details.make_pipe(path, 0o600)
      "remove" => io.remove_tree(path, durable: false)
      else => file_details.chmod(path, verb.parse_digits(8) else panic("it's a mode"))
    }
  }

  0
}

// Runs a scene on a machine that has the originals a/1 to a/4, b/1 and b/2, and no job yet.
pub fn with_archive(scene: fn()) {
  scenarios.run(
    main.main,
    autostart: false,
    files: [
      ("job/originals/a/1", "one"),
      ("job/originals/a/2", "two"),
      ("job/originals/a/3", "three"),
      ("job/originals/a/4", "four"),
      ("job/originals/b/1", "five"),
      ("job/originals/b/2", "six"),
      ("good", "1"),
      ("picky", "2"),
      ("blank", "3"),
      ("idle", "4"),
      ("stuck", "5"),
      ("vandal", "6"),
      ("verify", "7"),
      ("meddler", "8"),
      ("better", "9"),
      ("slow", "10"),
      ("messy", "11"),
      ("messy-verifier", "12"),
    ],
    other_programs: program => play(program),
    scene,
  )
}

pub fn letgo(arguments: Str) -> CommandResult { run_command("job {arguments}") }

// Returns what a command prints, and expects it to succeed.
pub fn ok(arguments: Str) -> Text {
  result = letgo(arguments)
  expect result.stderr == "" and result.exit_code == 0
  result.stdout
}

// Returns what a command complains of, and expects it to exit with 1.
pub fn refused(arguments: Str) -> Text {
  result = letgo(arguments)
  expect result.exit_code == 1
  result.stderr.trim().trim_prefix("letgo: ")
}

// Returns the rows of a listing, without its heading.
pub fn rows(command: Str) -> List<List<Text>> {
  ok(command).lines()[1..].map(line => line.split('\t').map(cell => Text(cell)))
}

pub const events_path = "job/ledger/events.jsonl"
pub const head_path = "job/ledger/head.json"

// These hold times, so two runs that did the same thing can still differ in them.
pub const ledger_files: List<Text> = [events_path, head_path]

pub fn saved(path: Str) -> Text { read_file(path) else panic("{path} is missing") }

// Runs a scene on a job whose files have been added as the layouts a and b. Two files are drawn
// from a lot, or three after a failure, and the wait is a day.
pub fn with_job(scene: fn(), options: Str = "") {
  with_archive(() => {
    _ = ok("init --suffix .up --lot-size 4 --sample 2 --tightened-sample 3 --wait 24h {options}")
    for layout in ["a", "b"] { _ = ok("add {layout} '{layout}/*'") }
    scene()
  })
}

// Returns each file's lot and position, as in "1:converted -:waiting".
pub fn positions() -> Text { rows("ledger").map(row => "{row[2]}:{row[3]}").join(" ") }

// Runs a scene on a job in which v1 has converted a/1 to a/4 as lot 1, and b/1 and b/2 as lot 2.
pub fn with_lots(scene: fn(), options: Str = "") {
  with_job(options: options, () => {
    for layout in ["a", "b"] { _ = ok("convert {layout} --version v1 --run ./good") }
    scene()
  })
}

// Runs a scene in which lot 2, of b/1 and b/2, was accepted a day ago. Lot 1 has no sample.
pub fn with_due_lot(scene: fn()) {
  with_lots(() => {
    accept(2)
    move_clock(24h)
    scene()
  })
}

pub fn sampled_files(lot: Int) -> List<Text> { rows("sample {lot}").map(row => row[1]) }

// Passes every file in the lot's sample.
pub fn accept(lot: Int) {
  for row in rows("sample {lot}") { _ = ok("pass {row[0]} {row[1]} --by ann") }
}

pub fn stages() -> Text { rows("lots").map(row => row[5]).join(" ") }

pub fn fail_command(lot: Int, file: Str) -> Text {
  "fail {lot} {file} --by ann --reason 'wrong total'"
}

pub fn drop_command(file: Str) -> Text { "drop {file} --by Kim --reason 'not a statement'" }

pub fn has_original(name: Str) -> Bool { read_file("job/originals/{name}") is not none }

// Acts on the machine's files as a person at its shell would. That isn't expected to fail.
pub fn by_hand<R, E: Shown>(act: fn() -> R fails E) -> R {
  main_host().run_function(() => act() catch e { panic("{e}") })
}

pub fn move_path(from: Path, to: Path) { by_hand(() => io.rename(from, to)) }

pub fn make_link(target: Path, at: Path) { by_hand(() => file_details.make_symlink(target, at)) }

pub fn set_mode(path: Path, mode: Int) { by_hand(() => file_details.chmod(path, mode)) }

// Reruns the test for each file operation that the programs make during `work`, and pauses them
// just before it for `interrupt`. Returns both results. One more run isn't paused, and has no
// second one.
pub fn at_each_file_operation<A, B>(
  work: concurrent fn() -> A,
  interrupt: concurrent fn() -> B,
) -> (A, B?) {
  count = count_file_operations(work)
  operation = each(1..=count + 1)
  (result, meanwhile) = sim.pause_at_file_operation(operation, 1m, work, _ => interrupt())
  expect (meanwhile is none) == (operation > count)  // So no moment was left out.
  (result, meanwhile)
}

// This takes a run of the test for itself, so `work` leaves no trace in the others.
fn count_file_operations<A>(work: concurrent fn() -> A) -> Int {
  digits = sim.in_own_run(() => {
    earlier = sim.file_operations()
    _ = work()
    concat(["{sim.file_operations() - earlier}"])
  })

  digits.to_int() else panic("it's a count")
}

// Adds events to the ledger without asking the rules. A test begins on 2027-03-01.
pub fn append_events(day: Str, events: [Str]) {
  lines = events.map(event => `{"at":"` + day + `T12:00:00Z","event":` + event + "}\n").join("")
  by_hand(() => {
    var log = Journal.new("job/ledger")
    turn = locks.take_turn("job/ledger")
    log.read_on(_ => {})
    log.append(turn, lines)
  })
}
