import server/scenarios {
  check_all_or_nothing, check_concurrent, read_file, remove_file, run_command, write_file,
}
import ./events { Event, Lost }
import ./histories { added, converted, registered, with_history }
import ./stage {
  accept, ledger_files, letgo, make_link, move_path, ok, refused, rows, set_mode, stages,
  with_archive, with_lots,
}

with scenarios

test "a job is created once" {
  with_archive(() => {
    expect ok("init") == ""
    expect refused("init --wait 0s") == "this job has been created already"
  })
}

test "the default policy is the one in the README" {
  with_archive(() => {
    _ = ok("init")
    expect read_file("job/ledger/events.jsonl")?.trim()
      == `{"suffix":"","lot_size":500,"normal_sample":20,"tightened_sample":50,"wait":2592000,`
        + `"relax_after":5,"stop_after":3}`
  })
}

test "an interrupted init can be run again" {
  with_archive(() => {
    _ = simulate(() => letgo("init"))
    _ = letgo("init")
    expect refused("init") == "this job has been created already"
  })
}

test "a policy has to make sense" {
  with_archive(() => {
    options = each(
      "--sample 0",
      "--lot-size 0",
      "--sample 50",
      "--wait=-1s",
      "--relax-after 0",
      "--stop-after 0",
    )
    expect letgo("init {options}").exit_code == 2
  })
}

test "a job needs originals, and an empty place for outputs" {
  with_archive(() => {
    expect run_command("elsewhere init").stderr.contains("has to be the originals' folder")
    write_file("job/outputs/kept", "someone else's")
    expect refused("init").ends_with("has to be empty")
  })
}

test "the outputs can't be among the originals" {
  with_archive(() => {
    make_link("originals/a", "job/outputs")
    expect refused("init") == "none of originals, outputs and ledger may be inside another"
  })
}

test "two jobs can't share a folder" {
  with_archive(() => {
    _ = ok("init")
    write_file("second/readme", "")
    make_link("../job/originals", "second/originals")
    expect run_command("second init").stderr.contains("belongs to another job")
  })
}

test "the folder of a pilot job isn't taken over by a job for the whole archive" {
  with_archive(() => {
    write_file("pilot/readme", "")
    make_link("../job/originals/b", "pilot/originals")
    expect run_command("pilot init").exit_code == 0

    _ = ok("init")
    expect refused("add new '**'") == `"b" was left out, since it belongs to another job`
    expect layouts() == "a/1=new a/2=new a/3=new a/4=new"
  })
}

test "nothing that another job keeps among the originals is added, and all the rest is" {
  with_archive(() => {
    write_file("second/originals/1", "one")
    for command in ["init", "add new 1", "convert new --version v1 --run ./good"] {
      expect run_command("second {command}").exit_code == 0
    }

    place = each("theirs", "a/theirs")
    among_originals = Path.inside("job/originals", place) else panic("it's a plain path")
    move_path("second/{each("originals", "outputs", "ledger")}", among_originals)
    _ = ok("init")
    _ = letgo("add new '{each("**", "**/*", "{place}/*", "{place}/.letgo/job")}'")
    _ = ok("add new '[ab]/[1-4]'")
    expect layouts() == "a/1=new a/2=new a/3=new a/4=new b/1=new b/2=new"
  })
}

fn layouts() -> Text { rows("ledger").map(row => "{row[0]}={row[1]}").join(" ") }

test "a file keeps its first layout, unless it's moved" {
  with_archive(() => {
    _ = ok("init")
    expect ok("add old 'a/[12]'") == "added 2 files to old\n"
    expect ok("add new '**'") == "added 4 files to new\n"
    expect layouts() == "a/1=old a/2=old a/3=new a/4=new b/1=new b/2=new"
    expect ok("add old 'a/[23]' --move") == "added 1 file to old\n"
    expect layouts() == "a/1=old a/2=old a/3=old a/4=new b/1=new b/2=new"
  })
}

test "a lost file is moved along with the waiting ones, and a converted file isn't" {
  lost: List<Event> = [:lost(Lost { file: "b.txt" })]
  with_history(500, [added("stmt", "abc"), registered("v1"), converted(1, "a"), lost], () => {
    for name in ["b.txt", "c.txt"] { write_file("job/originals/{name}", "balance") }
    expect ok("add card '*.txt' --move") == "added 2 files to card\n"
    expect layouts() == "a.txt=stmt b.txt=card c.txt=card"
  })
}

test "a link isn't an original, and a pattern that finds nothing is reported" {
  with_archive(() => {
    _ = ok("init")
    make_link("1", "job/originals/b/link")
    expect refused("add new 'b/*'") == `"b/link" was left out, since it isn't a regular file`
    expect refused("add new 'c/*'").starts_with("no originals match")
    expect layouts() == "b/1=new b/2=new"
  })
}

test "lost+found doesn't keep the other originals from being added" {
  with_archive(() => {
    _ = ok("init")
    write_file("job/originals/lost+found/#12", "orphan")
    set_mode("job/originals/lost+found", 0)
    result = letgo("add new '**'")
    expect result.exit_code == 1 and result.stderr.contains("lost+found")
    expect result.stdout == "added 6 files to new\n"
  })
}

test "a folder that can't be read is named and left out, and all the rest is added" {
  with_archive(() => {
    _ = ok("init")
    place = each("0", "a/0", "b/z")
    write_file("job/originals/{place}/inner/1", "hidden")
    folder = Path.inside("job/originals", place) else panic("it's a plain path")
    set_mode(folder, each(0, 0o100, 0o400))  // It can't be listed, or entered, or either.

    expect ok("add new '[ab]/1'") == "added 2 files to new\n"
    expect refused("add new '{each("**", "**/?")}'")
      == "\"{place}\" was left out, since it can't be read: access is denied"
    expect layouts() == "a/1=new b/1=new a/2=new a/3=new a/4=new b/2=new"

    set_mode(folder, 0o700)
    expect ok("add new '**'") == "added 1 file to new\n"
  })
}

test "a folder that isn't the job's own is refused" {
  with_archive(() => {
    _ = ok("init")
    marker = "job/{each("originals", "outputs")}/.letgo/job"
    if each(true, false) { remove_file(marker) } else { write_file(marker, "another job's") }
    expect refused("add new '**'").ends_with("Is it mounted?")
  })
}

fn swap_folders(first: Path, second: Path) {
  move_path(first, "aside")
  move_path(second, first)
  move_path("aside", second)
}

test "the originals and the outputs aren't taken for each other" {
  with_lots(() => {
    accept(1)
    swap_folders("job/originals", "job/outputs")
    expect refused("check").ends_with("Is it mounted?")

    swap_folders("job/originals", "job/outputs")
    expect ok("check") == "2 of 2 lots unchanged\n" and stages() == "accepted converted"
  })
}

test "no folder of any job can stand in for another" {
  with_archive(() => {
    write_file("second/originals/1", "one")
    for job in ["job", "second"] { expect run_command("{job} init").exit_code == 0 }

    tree = each("job/originals", "job/outputs")
    source = each("job/originals", "job/outputs", "second/originals", "second/outputs")
    write_file("{tree}/.letgo/job", read_file("{source}/.letgo/job") else panic("init marks it"))
    expect letgo("check").exit_code == if source == tree { 0 } else { 1 }
  })
}

test "a job that an earlier release marked still opens" {
  with_lots(() => {
    id = read_file("job/ledger/id") else panic("init saves it")
    for tree in ["originals", "outputs"] { write_file("job/{tree}/.letgo/job", id) }
    expect ok("check") == "2 of 2 lots unchanged\n"
  })
}

test "whatever fails, all of the files are added or none" {
  with_archive(() => {
    _ = ok("init")
    check_all_or_nothing("job add new '**'", reads: ["job ledger"], ignored_files: ledger_files)
  })
}

test "two runs that add the same files act as if one came first" {
  with_archive(() => {
    _ = ok("init")
    check_concurrent("job add old 'a/*'", "job add new '**'", reads: ["job ledger"])
  })
}
