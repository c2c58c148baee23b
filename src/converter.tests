// What a converter or a verifier leaves behind, and what happens to an original meanwhile.
import file_details
import io
import server/scenarios { CommandResult, main_host, read_file, start_command, wait, write_file }
import ./stage { letgo, move_folder, ok, rows, with_job }

with scenarios

const left_more = "the converter left more than its output"

test "a file whose converter wrote a second page isn't converted, and is tried again" {
  with_job(() => {
    write_file("job/originals/b/1", "converter file out/1.up.page2")
    expect letgo("convert b --version v1 --run ./messy") == CommandResult {
      exit_code: 1,
      stdout: "converted 1 of 2 files\n",
      stderr: "letgo: \"b/1\" wasn't converted: {left_more}\n",
    }

    expect rows("ledger")[4] == ["b/1", "b", "-", "waiting", "v1: {left_more}"]
    expect read_file("job/outputs/b/1.up") is none
    expect ok("convert b --version v2 --run ./good") == "converted 1 of 1 file\n"
  })
}

// Converts b/1 and b/2 with the messy programs. Returns b/1's detail, which is empty if it's
// converted. Nothing may hold up b/2.
fn convert_with(orders: [Str], verifies: Bool) -> Text {
  write_file("job/originals/b/1", orders.join("\n"))
  verify = if verifies { "--verify ./messy-verifier" } else { "" }
  result = letgo("convert b --version v1 --run ./messy {verify}")
  (first, second) = (rows("ledger")[4], rows("ledger")[5])
  is_converted = first[3] == "converted"
  expect second[3] == "converted" and result.exit_code == if is_converted { 0 } else { 1 }
  expect result.stderr.contains("b/1") != is_converted
  expect (read_file("job/outputs/b/1.up") is not none) == is_converted
  first[4].trim_prefix("v1: ")
}

test "just what a converter leaves in its output's folder keeps a file from being converted" {
  with_job(() => {
    (role, folder) = (each("converter", "verifier"), each("in", "out"))
    kind = each("file", "empty", "folder", "link", "pipe")
    detail = convert_with(
      ["{role} {kind} {folder}/{each("1.up.page2", ".hidden")}"],
      verifies: role == "verifier" or each(true, false),
    )

    expect detail == if role == "converter" and folder == "out" { left_more } else { "" }
  })
}

table Slip | order: Str                  | detail: Str {
  tidied   | "converter remove out/part" | ""
  exited   | "converter exit 4"          | "the converter exited with 4"
  emptied  | "converter empty out/1.up"  | "the output is empty"
  misnamed | "converter remove out/1.up" | "the output can't be read: no such file or folder"
  doubted  | "verifier exit 1"           | "the converter left more than its output"
}

test "a second file is only the reason if the converter has otherwise succeeded" {
  with_job(() => {
    slip = each(Slip.all)
    expect convert_with(["converter file out/part", slip.order], verifies: true) == slip.detail
  })
}

fn make_private(path: Path) {
  main_host().run_function(() => {
    {
      file_details.chmod(path, 0o600)
      file_details.chown(path, 1234, 1234)
    } catch e {
      panic("{e}")
    }
  })
}

// Returns the mode and the owner.
fn permissions(path: Path) -> (Int, Int)? {
  found = try main_host().run_function(() => {
    file_details.metadata(path, follow: false) catch e { panic("{e}") }
  })

  (found.mode, found.user)
}

test "a private original that's away when its converter ends gets no output until it's back" {
  with_job(() => {
    make_private("job/originals/b/1")
    running = start_command("job convert b --version v1 --run ./slow")
    wait(10s)
    move_folder("job/originals/b/1", "away")
    code = running.wait_for_exit(5m)
    expect permissions("job/outputs/b/1.up") is none
    expect code == 1 and running.stdout() == "converted 1 of 2 files\n"
    expect running.stderr().contains("b/1") and rows("ledger")[4][3] == "lost"

    move_folder("away", "job/originals/b/1")
    expect ok("convert b --version v1 --run ./slow") == "converted 1 of 1 file\n"
    expect permissions("job/outputs/b/1.up") == (0o600, 1234)
  })
}
