// Jobs that were created before the switching rules and `drop`, and go by their whole histories.
import codec
import json
import sha256
import server/scenarios { write_file }
import ./events {
  Added, Changed, Converted, Converter, Entry, Event, Failed, NotConverted, Passed, Recalled,
  Sampled,
}
import ./stage { drop_command, events_path, head_path, letgo, ok, refused, with_archive }

with scenarios

fn digest(text: Str) -> Text { codec.hex(sha256.sha256(text)) }

// Each file is named by a letter, as in a.txt.
fn names(letters: Str) -> List<Text> { letters.char_list().map(letter => "{letter}.txt") }

fn added(layout: Str, letters: Str) -> List<Event> {
  [:added(Added { layout, files: names(letters) })]
}

fn registered(version: Str) -> List<Event> {
  [:registered(Converter { version, program: digest("converter {version}"), verifier: none })]
}

fn converted(lot: Int, letters: Str, version: Str = "v1", layout: Str = "stmt") -> List<Event> {
  names(letters).map(file => Event.converted(Converted {
    file,
    layout,
    version,
    lot,
    original: digest("balance"),
    output: digest("BALANCE"),
  }))
}

fn failed(lot: Int, letter: Str) -> List<Event> {
  [:failed(Failed { lot, file: "{letter}.txt", by: "Kim", reason: "wrong total" })]
}

fn sampled(lot: Int, letters: Str) -> List<Event> {
  [:sampled(Sampled { lot, files: names(letters) })]
}

fn passed(lot: Int, letters: Str) -> List<Event> {
  names(letters).map(file => Event.passed(Passed { lot, round: 1, file, by: "Kim" }))
}

fn accepted(lot: Int, letters: Str) -> List<Event> { sampled(lot, letters) + passed(lot, letters) }

// v1 converts each file as a lot of its own.
fn single_lots(letters: Str) -> List<Event> {
  var events = added("stmt", letters) + registered("v1")
  for at, letter in letters.char_list() { events.append(converted(at + 1, "{letter}")) }
  events
}

// The events come a minute apart.
fn with_history(lot_size: Int, history: [List<Event>], scene: fn()) {
  with_archive(() => {
    _ = ok("init")
    var lines = `{"suffix":".new","lot_size":`
      + "{lot_size}"
      + `,"normal_sample":20,"tightened_sample":50,"wait":0}`
      + "\n"
    var at = Moment.from_seconds(1_578_301_200)
    for events in history {
      for event in events {
        lines.add("{json.encode(Entry { at, event })}\n")
        at += 1m
        if event is :converted(Converted { file, .. }) {
          write_file("job/originals/{file}", "balance")
          write_file("job/outputs/{file}.new", "BALANCE")
        }
      }
    }

    write_file(events_path, lines)
    write_file(head_path, "\{\"size\":{lines.size},\"sha256\":\"{digest(lines)}\"\}")
    scene()
  })
}

test "a third failed lot stops the version, until it's resumed" {
  with_history(1, [single_lots("abcde"), failed(1, "a"), failed(2, "b"), accepted(4, "d")], () => {
    expect ok("fail 3 c.txt --by Kim --reason 'wrong total'").lines() == [
      "lot 3 rejected: 1 file failed",
      "lot 4 stopped: v1 has to be resumed or recalled",
      "v1 stopped: too many lots failed",
    ]
    expect refused("sample 5").contains("stopped") and letgo("sample 5").stdout == ""
    expect ok("resume v1 --by Lee --reason 'the three originals were bad scans'") == "v1 resumed\n"
    expect ok("lots").lines()[1..] == [
      "1\tstmt\tv1\t1\t0\trejected\t1 file failed",
      "2\tstmt\tv1\t1\t0\trejected\t1 file failed",
      "3\tstmt\tv1\t1\t0\trejected\t1 file failed",
      "4\tstmt\tv1\t1\t0\theld\tneeds a tightened sample, since lot 3 failed",
      "5\tstmt\tv1\t1\t0\tconverted\tneeds a tightened sample",
    ]
  })
}

test "a version whose third lot had failed already is stopped" {
  history = [single_lots("abcd"), failed(1, "a"), failed(2, "b"), failed(3, "c"), accepted(4, "d")]
  with_history(1, history, () => {
    expect ok("retire") == "no lot is due\n"

    write_file("renamed", "converter v1")
    result = letgo("convert stmt --version v1b --run ./renamed")
    expect result.exit_code == 1 and result.stdout == "" and result.stderr.contains("stopped")
  })
}

test "a version that has had five accepted lots since its failure is normal" {
  var history: List<List<Event>> = [single_lots("abcdefgh"), accepted(1, "a"), failed(2, "b")]
  for at, letter in ["c", "d", "e", "f", "g"] { history.push(accepted(at + 3, letter)) }
  with_history(1, history, () => {
    expect ok("lots").lines()[1..] == [
      "1\tstmt\tv1\t1\t0\theld\tneeds a tightened sample, since lot 2 failed",
      "2\tstmt\tv1\t1\t0\trejected\t1 file failed",
      "3\tstmt\tv1\t1\t0\taccepted\tmay be retired from 2020-01-06T09:14:00.000Z",
      "4\tstmt\tv1\t1\t0\taccepted\tmay be retired from 2020-01-06T09:16:00.000Z",
      "5\tstmt\tv1\t1\t0\taccepted\tmay be retired from 2020-01-06T09:18:00.000Z",
      "6\tstmt\tv1\t1\t0\taccepted\tmay be retired from 2020-01-06T09:20:00.000Z",
      "7\tstmt\tv1\t1\t0\taccepted\tmay be retired from 2020-01-06T09:22:00.000Z",
      "8\tstmt\tv1\t1\t0\tconverted\tneeds a sample",
    ]
  })
}

test "the standings leave out a lot that was drawn too early, or whose sample was too small" {
  history: List<List<Event>> = [
    added("stmt", "abcdefg") + added("card", "mn"),
    registered("v1") + converted(1, "ab"),
    registered("v2") + converted(2, "cd", "v2") + sampled(2, "cd"),
    failed(1, "a") + failed(1, "b") + passed(2, "cd"),
    converted(3, "ef", "v2") + accepted(3, "ef"),
    converted(4, "g", "v2") + accepted(4, "g"),
    converted(5, "mn", layout: "card") + accepted(5, "mn"),
    registered("v3"),
    [:recalled(Recalled { version: "v3", by: "Lee", reason: "vendor notice" })],
  ]

  with_history(2, history, () => {
    expect ok("standing").lines() == [
      "kind\tname\tstanding\tfailed\taccepted",
      "version\tv1\ttightened\t1\t1",
      "version\tv2\tnormal\t-\t-",
      "version\tv3\trecalled\t-\t-",
      "layout\tstmt\ttightened\t-\t1",
      "layout\tcard\tnormal\t-\t-",
    ]
  })
}

test "a file that was added by mistake is dropped, and can be added again" {
  history: List<List<Event>> = [
    [:added(Added { layout: "stmt", files: ["a.txt", "b.txt", "Thumbs.db"] })],
    registered("v1") + converted(1, "ab"),
    [
      :not_converted(NotConverted {
        file: "Thumbs.db",
        version: "v1",
        reason: "the converter exited with 1",
      }),
    ],
  ]

  with_history(500, history, () => {
    write_file("job/originals/Thumbs.db", "thumbnails")
    write_file("renamed", "converter v1")
    listing = "file\tlayout\tlot\tposition\tdetail\n"
      + "a.txt\tstmt\t1\tconverted\t\nb.txt\tstmt\t1\tconverted\t\n"

    expect ok(drop_command("Thumbs.db")) == "Thumbs.db dropped\n"
    expect refused(drop_command("a.txt")) == "only a waiting file can be dropped"
    expect ok("ledger") == listing
    expect ok("convert stmt --version v1 --run ./renamed") == "converted 0 of 0 files\n"
    expect refused(drop_command("Thumbs.db")) == "the ledger has no such file"
    expect ok("add misc '*.db'") == "added 1 file to misc\n"
    expect ok("ledger") == listing + "Thumbs.db\tmisc\t-\twaiting\t\n"
  })
}

test "a file that has left its lot can be dropped" {
  left: List<Event> = [:changed(Changed { lot: 1, file: "a.txt", change: :original_changed })]
  with_history(500, [added("stmt", "ab"), registered("v1"), converted(1, "ab"), left], () => {
    write_file("job/originals/a.txt", "a scratch note")
    expect ok("drop a.txt --by Kim --reason 'a scratch file'") == "a.txt dropped\n"
  })
}
