// What a converter or a verifier leaves behind, and what happens to an original meanwhile.
import file_details
import io
import sim
import system
import server/scenarios { CommandResult, read_file, start_command, wait, write_file }
import ./stage {
  at_each_file_operation, by_hand, drop_command, letgo, make_link, move_path, ok, rows, set_mode,
  with_job,
}

with scenarios

const left_more = "the converter left more than its output"

test "a file whose converter wrote a second page isn't converted, and is tried again" {
  with_job(() => {
    write_file("job/originals/b/1", "converter file out/1.up.page2")
    expect letgo("convert b --version v1 --run ./messy") == CommandResult {
      exit_code: 1,
      stdout: "converted 1 of 2 files\n",
      stderr: "letgo: \"b/1\" wasn't converted: {left_more}\n",
    }

    expect rows("ledger")[4] == ["b/1", "b", "-", "waiting", "v1: {left_more}"]
    expect read_file("job/outputs/b/1.up") is none
    expect ok("convert b --version v2 --run ./good") == "converted 1 of 1 file\n"
  })
}

// Converts b/1 and b/2 with the messy programs. Returns b/1's detail, which is empty if it's
// converted. Nothing may hold up b/2.
fn convert_with(orders: [Str], verifies: Bool) -> Text {
  write_file("job/originals/b/1", orders.join("\n"))
  verify = if verifies { "--verify ./messy-verifier" } else { "" }
  result = letgo("convert b --version v1 --run ./messy {verify}")
  (first, second) = (rows("ledger")[4], rows("ledger")[5])
  is_converted = first[3] == "converted"
  expect second[3] == "converted" and result.exit_code == if is_converted { 0 } else { 1 }
  expect result.stderr.contains("b/1") != is_converted
  expect (read_file("job/outputs/b/1.up") is not none) == is_converted
  first[4].trim_prefix("v1: ")
}

test "just what a converter leaves in its output's folder keeps a file from being converted" {
  with_job(() => {
    (role, folder) = (each("converter", "verifier"), each("in", "out"))
    kind = each("file", "empty", "folder", "link", "pipe")
    detail = convert_with(
      ["{role} {kind} {folder}/{each("1.up.page2", ".hidden")}"],
      verifies: role == "verifier" or each(true, false),
    )

    expect detail == if role == "converter" and folder == "out" { left_more } else { "" }
  })
}

table Slip | order: Str                  | detail: Str {
  tidied   | "converter remove out/part" | ""
  exited   | "converter exit 4"          | "the converter exited with 4"
  emptied  | "converter empty out/1.up"  | "the output is empty"
  misnamed | "converter remove out/1.up" | "the output can't be read: no such file or folder"
  doubted  | "verifier exit 1"           | "the converter left more than its output"
}

test "a second file is only the reason if the converter has otherwise succeeded" {
  with_job(() => {
    slip = each(Slip.all)
    expect convert_with(["converter file out/part", slip.order], verifies: true) == slip.detail
  })
}

fn make_private(path: Path) {
  set_mode(path, 0o600)
  by_hand(() => file_details.chown(path, 1234, 1234))
}

// Returns the mode and the owner.
fn permissions(path: Path) -> (Int, Int)? {
  found = try by_hand(() => file_details.metadata(path, follow: false))
  (found.mode, found.user)
}

test "a private original that's away when its converter ends gets no output until it's back" {
  with_job(() => {
    make_private("job/originals/b/1")
    running = start_command("job convert b --version v1 --run ./slow")
    wait(10s)
    move_path("job/originals/b/1", "away")
    code = running.wait_for_exit(5m)
    expect permissions("job/outputs/b/1.up") is none
    expect code == 1 and running.stdout() == "converted 1 of 2 files\n"
    expect running.stderr().contains("b/1") and rows("ledger")[4][3] == "lost"

    move_path("away", "job/originals/b/1")
    expect ok("convert b --version v1 --run ./slow") == "converted 1 of 1 file\n"
    expect permissions("job/outputs/b/1.up") == (0o600, 1234)
  })
}

// What takes the place of b/1. A twin has the same bytes, and the usual permissions.
type StandIn = nothing | twin | link | folder | pipe | other_parent | linked_parent

fn StandIn.moved(self) -> Path {
  if self is :other_parent | :linked_parent { "job/originals/b" } else { "job/originals/b/1" }
}

fn StandIn.arrive(self) {
  move_path(@moved(), "job/originals/away")
  match self {
    :nothing => {}
    :twin | :other_parent => write_file("job/originals/b/1", "five")
    :link => make_link("../away", @moved())
    :linked_parent => make_link("away", @moved())
    :folder => by_hand(() => io.make_folders(@moved()))
    :pipe => by_hand(() => file_details.make_pipe(@moved(), 0o666))
  }
}

fn StandIn.leave(self) {
  if self is not :nothing { move_path(@moved(), "gone") }
  move_path("job/originals/away", @moved())
}

// Runs a scene in which the private b/1 and a/1 are the files of the layout c.
fn with_private_file(scene: fn()) {
  with_job(() => {
    make_private("job/originals/b/1")
    for name in ["a/1", "b/1"] { _ = ok("add c {name} --move") }
    scene()
  })
}

test "a file isn't converted if anything else is at its name when its converter ends" {
  with_private_file(() => {
    stand_in = each(StandIn.all)
    options = each("", "--verify ./verify", "--timeout 30s")
    running = start_command("job convert c --version v1 --run ./slow {options}")
    wait(10s)
    stand_in.arrive()
    expect running.wait_for_exit(5m) == 1 and running.stderr().contains("b/1")
    expect rows("ledger")[0][3] == if options == "--timeout 30s" { "waiting" } else { "converted" }
    expect permissions("job/outputs/b/1.up") is none
    expect rows("ledger")[4][3..]
      == if stand_in is :twin | :other_parent {
        ["waiting", "v1: the original changed during the conversion"]
      } else {
        ["lost", "its original is missing"]
      }
  })
}

test "a run says nothing of a dropped file, whatever has taken its place" {
  with_private_file(() => {
    running = start_command("job convert c --version v1 --run ./slow")
    wait(10s)
    _ = ok(drop_command("b/1"))
    each(StandIn.all).arrive()
    expect running.wait_for_exit(5m) == 0 and running.stderr() == ""
    expect running.stdout() == "converted 1 of 1 file\n"
  })
}

test "an original that's back before its converter ends is converted" {
  with_private_file(() => {
    stand_in = each(StandIn.all)
    running = start_command("job convert c --version v1 --run ./slow")
    wait(10s)
    stand_in.arrive()
    stand_in.leave()
    expect running.wait_for_exit(5m) == 0 and permissions("job/outputs/b/1.up") == (0o600, 1234)
  })
}

test "however briefly an original is away, its output has no other file's permissions" {
  with_job(() => {
    make_private("job/originals/b/1")
    _ = ok("add c b/1 --move")
    running = start_command("job convert c --version v1 --run ./slow")
    wait(59500ms)

    stand_in = each(StandIn.nothing, StandIn.twin, StandIn.other_parent)
    (_, arrived) = at_each_file_operation(
      () => wait(2s),
      () => {
        stand_in.arrive()
        wait(3s)  // This outlasts the other wait, so the run goes no further before the next pause.
      },
    )

    if arrived is none {
      expect permissions("job/outputs/b/1.up") is not none  // So the moments reached that far.
      return
    }

    operations_away = each(1, 2, 3, 4, 6, 12, 200)
    (_, left) =
      sim.pause_at_file_operation(operations_away, 1m, () => wait(2s), _ => stand_in.leave())
    if left is none { stand_in.leave() }

    code = running.wait_for_exit(5m)
    expect code is some(0 | 1)
    expect permissions("job/outputs/b/1.up") == if code == 0 { (0o600, 1234) } else { none }
  })
}

test "a read-only folder beside the input stops neither this run nor the next" {
  with_job(() => {
    write_file(
      "job/originals/b/1",
      "converter folder in/pages\nconverter file in/pages/p\nconverter 555 in/pages",
    )
    expect ok("convert b --version v1 --run ./messy") == "converted 2 of 2 files\n"
    expect ok("convert a --version v2 --run ./good") == "converted 4 of 4 files\n"
  })
}

// Runs a scene beside the read-only folder that a messy program's links lead to. That has to stay
// as it is, and the work folder has to be gone afterward.
fn with_outside_folder(scene: fn()) {
  with_job(() => {
    write_file("outside/inner/kept", "kept")
    for path in ["outside/inner", "outside"] { set_mode(system.any_path(path), 0o555) }
    scene()
    expect permissions("outside") == (0o555, 0) and permissions("outside/inner") == (0o555, 0)
    expect read_file("outside/inner/kept") == "kept"
    expect permissions("job/outputs/.letgo/work") is none
  })
}

test "no mode on a working folder, or on one inside it, stops a run or changes its result" {
  with_outside_folder(() => {
    (role, folder) = each(("converter", "in"), ("verifier", "in"), ("verifier", "out"))
    locked = each(
      ["{folder}/pages/deep"],
      ["{folder}/pages/deep", "{folder}/pages", "in", "out"],
      ["in/.."],
    )
    mode = each("000", "300", "444", "555")
    code = each(0, 4)
    orders = [
      "folder {folder}/pages/deep",
      "file {folder}/pages/deep/p",
      "000 {folder}/pages/deep/p",
      "link {folder}/pages/deep/link",
    ].map(order => "{role} {order}")
      + locked.map(path => "{role} {mode} {path}")
      + ["{role} exit {code}"]

    detail = convert_with(orders.map(order => order[..]), role == "verifier" or each(true, false))
    expect detail == if code == 0 { "" } else { "the {role} exited with 4" }
  })
}

test "a working folder that has been swapped for a link isn't followed" {
  with_outside_folder(() => {
    (role, folder) = (each("converter", "verifier"), each("in", "out"))
    detail = convert_with(["{role} remove {folder}", "{role} link {folder}"], verifies: true)
    expect detail.is_empty() == (folder == "in")
  })
}

test "what an earlier run left in the work folder is removed, whatever its mode" {
  with_outside_folder(() => {
    if each(true, false) { _ = ok("convert b --version v1 --run ./good") }
    work: Path = "job/outputs/.letgo/work"
    write_file("job/outputs/.letgo/work/0-0/in/pages/p", "page")
    make_link("/here/outside", "{work}/0-0/in/link")

    mode = each(0o000, 0o300, 0o444, 0o555)
    folders: List<Path> = ["{work}/0-0/in/pages", "{work}/0-0/in", "{work}/0-0", work]
    for folder in folders[..each(1..=4)] { set_mode(folder, mode) }
    _ = ok("convert b --version v1 --run ./good")
    expect rows("ledger")[4..].all(row => row[3] == "converted")
  })
}
