// What a command has to say. It's printed once the command has ended, so that a slow reader never
// holds up the ledger, and nothing is shown that isn't saved.
import json

// A problem is something that a person should look at, and makes the exit code 1.
pub type Outcome { pub readonly text: Text = "", pub readonly problems: List<LogLine> = [] }

pub fn Outcome.new() -> Outcome { Outcome {} }

pub fn Outcome.of(line: Str) -> Outcome { Outcome { text: "{line}\n" } }

pub fn Outcome.say(edit self, line: Str) {
  @text.add(line)
  @text.add("\n")
}

pub fn Outcome.warn(edit self, take problem: LogLine) { @problems.push(problem) }

// Quotes a name only if it could break a row of the output, or control a terminal.
pub fn printable(name: Str) -> Text {
  if not name.has_controls() and not name.has('"') { return name }

  // JSON doesn't have to escape the controls that come after the space, so `quote` leaves them.
  var quoted = ""
  for char in json.quote(name).chars {
    if 0x7f <= Int(char) <= 0x9f {
      quoted.add("\\u{Int(char).hex(4)}")
    } else {
      quoted.push_char(char)
    }
  }

  quoted
}

test printable {
  "2009/a b.txt"           => "2009/a b.txt"
  "a\nb\tc"                => `"a\nb\tc"`
  "a\u{85}b\u{9b}2J\u{7f}" => `"a\u0085b\u009b2J\u007f"`
}

test "no control character is printed, and the name can be read back" (start: Text, end: Text) {
  name = "{start}{Char(u8(each(0..=0xa0)))}{end}"
  shown = printable(name)
  expect not shown.has_controls()
  expect name == if shown.starts_with(`"`) { json.decode<Text>(shown) } else { shown }
}
