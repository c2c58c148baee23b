import clock { FakeRandom }
import io
import system { FakeDisk }

with Fs, Disk, FileInfo, FileControl = FakeDisk.new(), Random = FakeRandom.new()

fn create() {
  io.make_folders("log")
  var journal = Journal.new("log")
  journal.create(locks.take_turn("log"), "first")
}

fn add(lines: Str) {
  var journal = Journal.new("log")
  turn = locks.take_turn("log")
  journal.read_on(_ => {})
  _ = journal.read_tail()
  journal.append(turn, lines)
}

fn contents() -> Text {
  var journal = Journal.new("log"), lines = List<Text>()
  journal.read_on(line => lines.push(line.utf8_lossy()))
  lines.join(" ")
}

test "a batch is kept completely or not at all, whenever the power fails" {
  create()
  Disk.power_loss_after = each(0..16)
  was_committed = {
    add("a\nb\n")
    true
  } catch _ {
    false
  }

  Disk.restart(each(0..10))

  seen = contents()
  expect seen == "first a b" or (seen == "first" and not was_committed)
  add("c\n")
  expect contents() == "{seen} c"
}

test "a change to any committed byte is refused, and so is a shorter file" {
  create()
  add("a\nb\n")
  var bytes = io.read("log/events.jsonl")
  at = each(0..10)
  if each(true, false) { bytes[at] ^= 1 } else { bytes.truncate(at) }
  io.save("log/events.jsonl", bytes)
  expect contents() fails Damaged { .. }
}

test "a journal that lost its head isn't started again" {
  create()
  add("a\n")
  io.remove("log/head.json")
  expect create() fails Damaged { .. }
  expect io.read_text("log/events.jsonl") == "first\na\n"
}
