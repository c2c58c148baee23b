import file_details
import io
import server/scenarios { main_host, move_clock, read_file, remove_file, write_file }
import ./stage { accept, append_events, fail_command, letgo, ok, positions, rows, with_lots }

with scenarios

test "a line that can't be read, or that breaks a rule, is never skipped" {
  with_lots(() => {
    event = each(
      `{"type":"failed","lot":2,"by":"ann"}`,
      `{"type":"from_a_later_release"}`,
      `{"type":"sampled","lot":1,"files":["a/1"]}`,
      `{"type":"retiring","lot":2}`,
      `{"type":"retired","lot":2,"files":["b/1"]}`,
    )
    append_events("2027-03-05", [event])
    for command in ["ledger", "sample 1", "retire"] {
      result = letgo(command)
      expect result.exit_code == 3 and result.stderr.contains("the ledger is damaged")
    }
  })
}

// Runs a scene in which a retire of lot 2 was killed after it had removed b/1.
fn with_interrupted_removal(scene: fn()) {
  with_lots(() => {
    accept(2)
    append_events("2027-03-05", [`{"type":"retiring","lot":2}`])
    remove_file("job/originals/b/1")
    scene()
  })
}

test "a removal isn't settled while its originals can't be looked at" {
  with_interrupted_removal(() => {
    main_host().edit_disk(disk => disk.denied = ["job/originals/b/2"])
    expect letgo("ledger").exit_code == 3

    main_host().edit_disk(disk => disk.denied = [])
    expect positions().ends_with("2:retired 2:accepted") and read_file("job/originals/b/2") == "six"
  })
}

test "an original that's hidden behind a link isn't taken to be retired" {
  with_interrupted_removal(() => {
    main_host().run_function(() => {
      {
        io.rename("job/originals/b", "job/originals/moved")
        file_details.make_symlink("moved", "job/originals/b")
      } catch e {
        panic("{e}")
      }
    })

    expect positions().ends_with("2:accepted 2:accepted")
  })
}

const head_path = "job/ledger/head.json"
const events_path = "job/ledger/events.jsonl"

fn saved(path: Str) -> Text { read_file(path) else panic("init saves it") }

test "an older head doesn't forget a failure" {
  with_lots(() => {
    accept(1)
    head = saved(head_path)
    _ = ok(fail_command(2, "b/1"))
    events = saved(events_path)
    write_file(head_path, head)
    write_file(events_path, events + `{"at":"2027-03-01T09:08:00Z","event":{"type":"samp`)

    move_clock(24h)
    expect ok("retire") == "no lot is due\n" and saved(events_path).starts_with(events)
    expect rows("lots") == [
      ["1", "a", "v1", "4", "0", "held", "needs a tightened sample, since lot 2 failed"],
      ["2", "b", "v1", "2", "0", "rejected", "1 file failed"],
    ]
  })
}
