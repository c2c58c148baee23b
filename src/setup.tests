import file_details
import server/scenarios { main_host, run_command, write_file }
import ./stage { letgo, ok, refused, with_archive }

with scenarios

fn link(target: Path, at: Path) {
  main_host().run_function(() => file_details.make_symlink(target, at) catch e { panic("{e}") })
}

test "a job is created once" {
  with_archive(() => {
    expect ok("init") == ""
    expect refused("init --wait 0s") == "this job has been created already"
  })
}

test "an interrupted init can be run again" {
  with_archive(() => {
    _ = simulate(() => letgo("init"))
    _ = letgo("init")
    expect refused("init") == "this job has been created already"
  })
}

test "a policy has to make sense" {
  with_archive(() => {
    options = each("--sample 0", "--lot-size 0", "--sample 50", "--wait=-1s")
    expect letgo("init {options}").exit_code == 2
  })
}

test "a job needs originals, and an empty place for outputs" {
  with_archive(() => {
    expect run_command("elsewhere init").stderr.contains("has to be the originals' folder")
    write_file("job/outputs/kept", "someone else's")
    expect refused("init").ends_with("has to be empty")
  })
}

test "the outputs can't be among the originals" {
  with_archive(() => {
    link("originals/a", "job/outputs")
    expect refused("init") == "none of originals, outputs and ledger may be inside another"
  })
}

test "two jobs can't share a folder" {
  with_archive(() => {
    _ = ok("init")
    write_file("second/readme", "")
    link("../job/originals", "second/originals")
    expect run_command("second init").stderr.contains("belongs to another job")
  })
}
