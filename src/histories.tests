// Builds a job from a list of events, as an earlier release would have saved them.
import codec
import json
import sha256
import server/scenarios { write_file }
import ./events { Added, Converted, Converter, Entry, Event, Failed, Passed, Recalled, Sampled }
import ./stage { events_path, head_path, ok, with_archive }

fn digest(text: Str) -> Text { codec.hex(sha256.sha256(text)) }

// Each file is named by a letter, as in a.txt.
fn names(letters: Str) -> List<Text> { letters.char_list().map(letter => "{letter}.txt") }

pub fn added(layout: Str, letters: Str) -> List<Event> {
  [:added(Added { layout, files: names(letters) })]
}

// The converter's bytes are "converter v1" if `release` is v1, which is the version by default.
pub fn registered(version: Str, release: Str? = none) -> List<Event> {
  program = digest("converter {release else version}")
  [:registered(Converter { version, program, verifier: none })]
}

pub fn converted(lot: Int, letters: Str, version: Str = "v1", layout: Str = "stmt") -> List<Event> {
  names(letters).map(file => Event.converted(Converted {
    file,
    layout,
    version,
    lot,
    original: digest("balance"),
    output: digest("BALANCE"),
  }))
}

pub fn failed(lot: Int, letter: Str) -> List<Event> {
  [:failed(Failed { lot, file: "{letter}.txt", by: "Kim", reason: "wrong total" })]
}

pub fn recalled(version: Str) -> List<Event> {
  [:recalled(Recalled { version, by: "Lee", reason: "vendor notice" })]
}

pub fn sampled(lot: Int, letters: Str) -> List<Event> {
  [:sampled(Sampled { lot, files: names(letters) })]
}

pub fn passed(lot: Int, letters: Str) -> List<Event> {
  names(letters).map(file => Event.passed(Passed { lot, round: 1, file, by: "Kim" }))
}

pub fn accepted(lot: Int, letters: Str) -> List<Event> {
  sampled(lot, letters) + passed(lot, letters)
}

// v1 converts each file as a lot of its own.
pub fn single_lots(letters: Str) -> List<Event> {
  var events = added("stmt", letters) + registered("v1")
  for at, letter in letters.char_list() { events.append(converted(at + 1, "{letter}")) }
  events
}

pub const usual_samples = `"normal_sample":20,"tightened_sample":50`

// Runs a scene on a job with this history, whose events come a minute apart. `settings` has the
// policy's other members, as JSON.
pub fn with_history(
  lot_size: Int,
  history: [List<Event>],
  scene: fn(),
  settings: Str = usual_samples,
) {
  with_archive(() => {
    _ = ok("init")
    var lines = `{"suffix":".new","wait":0,"lot_size":` + "{lot_size},{settings}\}\n"
    var at = Moment.from_seconds(1_578_301_200)
    for events in history {
      for event in events {
        lines.add("{json.encode(Entry { at, event })}\n")
        at += 1m
        if event is :converted(Converted { file, .. }) {
          write_file("job/originals/{file}", "balance")
          write_file("job/outputs/{file}.new", "BALANCE")
        }
      }
    }

    write_file(events_path, lines)
    write_file(head_path, "\{\"size\":{lines.size},\"sha256\":\"{digest(lines)}\"\}")
    scene()
  })
}
