import file_details
import io
import server/scenarios { main_host, read_file, remove_file }
import ./stage { accept, append_events, letgo, ok, positions, with_lots }

with scenarios

test "a line that can't be read, or that breaks a rule, is never skipped" {
  with_lots(() => {
    event = each(
      `{"type":"failed","lot":2,"by":"ann"}`,
      `{"type":"from_a_later_release"}`,
      `{"type":"sampled","lot":1,"files":["a/1"]}`,
      `{"type":"retiring","lot":2}`,
      `{"type":"retired","lot":2,"files":["b/1"]}`,
    )
    append_events("2027-03-05", [event])
    for command in ["ledger", "sample 1", "retire"] {
      result = letgo(command)
      expect result.exit_code == 3 and result.stderr.contains("the ledger is damaged")
    }
  })
}

// Runs a scene in which a retire of lot 2 was killed after it had removed b/1.
fn with_interrupted_removal(scene: fn()) {
  with_lots(() => {
    accept(2)
    append_events("2027-03-05", [`{"type":"retiring","lot":2}`])
    remove_file("job/originals/b/1")
    scene()
  })
}

test "a removal isn't settled while its originals can't be looked at" {
  with_interrupted_removal(() => {
    main_host().edit_disk(disk => disk.denied = ["job/originals/b/2"])
    expect letgo("ledger").exit_code == 3

    main_host().edit_disk(disk => disk.denied = [])
    expect positions().ends_with("2:retired 2:accepted") and read_file("job/originals/b/2") == "six"
  })
}

test "an original that's hidden behind a link isn't taken to be retired" {
  with_interrupted_removal(() => {
    main_host().run_function(() => {
      {
        io.rename("job/originals/b", "job/originals/moved")
        file_details.make_symlink("moved", "job/originals/b")
      } catch e {
        panic("{e}")
      }
    })

    expect positions().ends_with("2:accepted 2:accepted")
  })
}
