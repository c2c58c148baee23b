import server/scenarios { main_host, read_file, remove_file, write_file }
import ./stage { accept, letgo, ok, positions, refused, rows, sampled_files, stages, with_lots }

with scenarios

test "an output that changes after acceptance reopens its lot, and is in the next sample" {
  with_lots(() => {
    for lot in 1..=2 { accept(lot) }
    expect ok("check") == "2 of 2 lots unchanged\n"

    file = "a/{each(1..=4)}"
    write_file("job/outputs/{file}.up", "edited")
    expect refused("check") == "lot 1: {file}: its output has changed, and has to be inspected"
    expect stages() == "held accepted"
    expect sampled_files(1).has(file) and sampled_files(1).size == 3

    accept(1)
    expect ok("check") == "2 of 2 lots unchanged\n" and stages() == "accepted accepted"
  })
}

test "a pass doesn't count for an output that has changed since the sample was drawn" {
  with_lots(() => {
    _ = ok("sample 2")
    _ = ok("pass 2.1 b/1 --by ann")
    write_file("job/outputs/b/2.up", "edited")
    expect refused("pass 2.1 b/2 --by ann").ends_with("the pass wasn't recorded")

    expect rows("sample 2").map(row => "{row[0]} {row[2]}") == ["2.2 pending", "2.2 pending"]
    expect refused("pass 2.1 b/2 --by ann") == "that sample isn't open for verdicts"
  })
}

test "a file whose original changes is converted again, and its first output is kept" {
  with_lots(() => {
    accept(2)
    write_file("job/originals/b/1", "amended")
    expect refused("check").contains("the original has changed")
    expect positions().ends_with("-:waiting 2:held")

    _ = ok("convert b --version v1 --run ./good")
    expect positions().ends_with("3:converted 2:held")
    expect read_file("job/outputs/b/1.up") == "AMENDED"
    expect read_file("job/outputs/.letgo/superseded/1/b/1.up") == "FIVE"
  })
}

test "removing a drawn file's output doesn't get it out of being inspected" {
  with_lots(() => {
    drawn = sampled_files(1)[0]
    for file in 1..=4 { remove_file("job/outputs/a/{file}.up") }
    expect letgo("sample 1").exit_code == 1 and stages() == "empty converted"

    _ = ok("convert a --version v1 --run ./good")
    expect sampled_files(3).has(drawn) and sampled_files(3).size == 4
  })
}

test "an output that can't be read is reported, and its lot is left as it was" {
  with_lots(() => {
    accept(2)
    main_host().edit_disk(disk => disk.denied = ["job/outputs/b/1.up"])
    expect refused("check").contains("can't be checked")
    expect stages() == "converted accepted"
  })
}
