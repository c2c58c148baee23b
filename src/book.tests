import ./events { Added, Converted, Converter }
import ./policy { Policy }

const start = Moment.epoch()

// Lots hold three files. One is drawn from each, or two after a failure.
fn new_book() -> Book {
  var state = Book.new(Policy { lot_size: 3, normal_sample: 1, tightened_sample: 2, wait: 24h })
  for version in ["v1", "v2"] {
    state.apply(:registered(Converter { version, program: version, verifier: none }), start)
  }

  state
}

// Converts a file, whose layout is its first letter, and returns the number of its lot.
fn Book.convert(edit self, file: Str, version: Str) -> Int {
  layout = file.first_bytes(1)
  if not @files.has(file) { @apply(:added(Added { layout, files: [file] }), start) }
  lot = @lot_to_fill(layout, version)
  @apply(:converted(Converted { file, layout, version, lot, original: "in", output: "out" }), start)
  lot
}

test "a lot has one layout and one version, and is no larger than the policy says" {
  var state = new_book()
  expect state.convert("a1", "v1") == 1
  expect state.convert("b1", "v1") == 2
  expect state.convert("a2", "v2") == 3
  expect state.convert("a3", "v1") == 1
  expect state.convert("a4", "v1") == 1
  expect state.convert("a5", "v1") == 4
}

test "a file is converted once, and then stays in its layout" {
  var state = new_book()
  _ = state.convert("a1", "v1")
  expect state.convert("a1", "v2") fails :already_converted
  expect state.apply(:added(Added { layout: "b", files: ["a1"] }), start) fails :already_converted
}

test "a version can't stand for two converters" {
  var state = new_book()
  other = Converter { version: "v1", program: "patched", verifier: none }
  expect state.apply(:registered(other), start) fails :other_programs
  expect state.convert("a1", "v3") fails :unknown_version
}
