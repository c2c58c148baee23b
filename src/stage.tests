// What the scenario tests share: a simulated machine with a small archive on it.
import server/scenarios { CommandResult, run_command }
import ./main

// Runs a scene on a machine that has the originals a/1 to a/4, b/1 and b/2, and no job yet.
pub fn with_archive(scene: fn()) {
  scenarios.run(
    main.main,
    autostart: false,
    files: [
      ("job/originals/a/1", "one"),
      ("job/originals/a/2", "two"),
      ("job/originals/a/3", "three"),
      ("job/originals/a/4", "four"),
      ("job/originals/b/1", "five"),
      ("job/originals/b/2", "six"),
    ],
    scene,
  )
}

pub fn letgo(arguments: Str) -> CommandResult { run_command("job {arguments}") }

// Returns what a command prints, and expects it to succeed.
pub fn ok(arguments: Str) -> Text {
  result = letgo(arguments)
  expect result.stderr == "" and result.exit_code == 0
  result.stdout
}

// Returns what a command complains of, and expects it to exit with 1.
pub fn refused(arguments: Str) -> Text {
  result = letgo(arguments)
  expect result.exit_code == 1
  result.stderr.trim().trim_prefix("letgo: ")
}

// Returns the rows of a listing, without its heading.
pub fn rows(command: Str) -> List<List<Text>> {
  ok(command).lines()[1..].map(line => line.split('\t').map(cell => Text(cell)))
}

// These hold times, so two runs that did the same thing can still differ in them.
pub const ledger_files: List<Text> = ["job/ledger/events.jsonl", "job/ledger/head.json"]
