// What a converter or a verifier leaves behind, and what happens to an original meanwhile.
import server/scenarios { CommandResult, read_file, write_file }
import ./stage { letgo, ok, rows, with_job }

with scenarios

const left_more = "the converter left more than its output"

test "a file whose converter wrote a second page isn't converted, and is tried again" {
  with_job(() => {
    write_file("job/originals/b/1", "converter file out/1.up.page2")
    expect letgo("convert b --version v1 --run ./messy") == CommandResult {
      exit_code: 1,
      stdout: "converted 1 of 2 files\n",
      stderr: "letgo: \"b/1\" wasn't converted: {left_more}\n",
    }

    expect rows("ledger")[4] == ["b/1", "b", "-", "waiting", "v1: {left_more}"]
    expect read_file("job/outputs/b/1.up") is none
    expect ok("convert b --version v2 --run ./good") == "converted 1 of 1 file\n"
  })
}
