import ./events {
  Added, Changed, Converted, Converter, Failed, Passed, Recalled, Retired, Retiring, Sampled,
}
import ./policy { Policy }

const start = Moment.epoch()

// Lots hold three files. One is drawn from each, or two after a failure.
fn new_book() -> Book {
  var state = Book.new(Policy { lot_size: 3, normal_sample: 1, tightened_sample: 2, wait: 24h })
  for version in ["v1", "v2"] {
    state.apply(:registered(Converter { version, program: version, verifier: none }), start)
  }

  state
}

// Converts a file, whose layout is its first letter, and returns the number of its lot.
fn Book.convert(edit self, file: Str, version: Str) -> Int {
  layout = file.first_bytes(1)
  if not @files.has(file) { @apply(:added(Added { layout, files: [file] }), start) }
  lot = @lot_to_fill(layout, version)
  @apply(:converted(Converted { file, layout, version, lot, original: "in", output: "out" }), start)
  lot
}

test "a lot has one layout and one version, and is no larger than the policy says" {
  var state = new_book()
  expect state.convert("a1", "v1") == 1
  expect state.convert("b1", "v1") == 2
  expect state.convert("a2", "v2") == 3
  expect state.convert("a3", "v1") == 1
  expect state.convert("a4", "v1") == 1
  expect state.convert("a5", "v1") == 4
}

test "a file is converted once, and then stays in its layout" {
  var state = new_book()
  _ = state.convert("a1", "v1")
  expect state.convert("a1", "v2") fails :already_converted
  expect state.apply(:added(Added { layout: "b", files: ["a1"] }), start) fails :already_converted
}

test "a version can't stand for two converters" {
  var state = new_book()
  other = Converter { version: "v1", program: "patched", verifier: none }
  expect state.apply(:registered(other), start) fails :other_programs
  expect state.convert("a1", "v3") fails :unknown_version
}

fn Book.draw(edit self, lot: Int, files: [Text]) {
  @apply(:sampled(Sampled { lot, files: copy files }), start)
}

fn Book.pass_all(edit self, lot: Int) {
  for file in copy @lot(lot).sample {
    @apply(:passed(Passed { lot, round: @lot(lot).round, file, by: "ann" }), start)
  }
}

fn Book.reject(edit self, lot: Int, file: Str) {
  @apply(:failed(Failed { lot, file, by: "ann", reason: "wrong" }), start)
}

test "a failure holds its own version's lots, and tightens that version's and that layout's" {
  var state = new_book()
  for (file, version) in [("a1", "v1"), ("b1", "v1"), ("a2", "v2"), ("b2", "v2")] {
    lot = state.convert(file, version)
    state.draw(lot, [file])
    state.pass_all(lot)
  }

  state.reject(1, "a1")
  expect state.lots.map(lot => lot.stage)
    == [:rejected, :held(:related_failure(1)), :accepted(start), :accepted(start)]
  expect [2, 3, 4].map(lot => state.sampling_plan(lot).count) == [2, 2, 1]
}

test "a drawn file that has no verdict stays in the sample after a hold" {
  var state = new_book()
  for file in ["a1", "a2", "a3", "b1"] { _ = state.convert(file, "v1") }
  state.draw(1, ["a1"])
  expect state.draw(1, ["a1", "a2"]) fails :already_sampled

  state.reject(2, "b1")
  expect state.draw(1, ["a2", "a3"]) fails :wrong_sample
  state.draw(1, ["a1", "a2", "a3"])
}

test "a file that failed is in the sample of its next lot" {
  var state = new_book()
  for file in ["a1", "a2", "a3"] { _ = state.convert(file, "v1") }
  state.reject(1, "a2")
  expect state.convert("a1", "v1") fails :rejected_before

  for file in ["a1", "a2", "a3"] { _ = state.convert(file, "v2") }
  expect state.sampling_plan(2).required == ["a2"]
}

// Lot 1 has a1 and a2, and was accepted at the start. Lot 2 has b1, and is related to it.
fn with_accepted_lot() -> Book {
  var state = new_book()
  for file in ["a1", "a2", "b1"] { _ = state.convert(file, "v1") }
  state.draw(1, ["a1"])
  state.pass_all(1)
  state
}

fn Book.retire(edit self, lot: Int, files: [Text], now: Moment) {
  @apply(:retiring(Retiring { lot }), now)
  @apply(:retired(Retired { lot, files: copy files }), now)
}

test "a lot is retired only after its acceptance and the whole wait" {
  var state = with_accepted_lot()
  expect state.retire(2, ["b1"], start + 48h) fails :not_accepted
  expect state.retire(1, ["a1"], start + each(-48h, 0s, 24h - 1us)) fails :still_waiting
  expect state.apply(:retired(Retired { lot: 1, files: ["a1"] }), start + 24h) fails :no_removal

  state.retire(1, ["a1", "a2"], start + 24h)
  state.reject(2, "b1")
  expect state.lot(1).stage is :accepted(_) and not state.is_due(1, start + 48h)
}

test "nothing else happens during a removal" {
  var state = with_accepted_lot()
  state.apply(:retiring(Retiring { lot: 1 }), start + 24h)
  expect state.reject(2, "b1") fails :removal_unsettled
}

test "what's left of a partly retired lot can still be held or rejected" {
  var state = with_accepted_lot()
  state.retire(1, ["a1"], start + 24h)
  state.reject(2, "b1")
  expect not state.is_due(1, start + 48h) and state.sampling_plan(1).candidates == ["a2"]

  state.reject(1, "a1")
  expect state.is_retired("a1")
    and not state.needs_conversion("a1")
    and state.needs_conversion("a2")
}

test "a version never gets another try at a file, however many lots it has been through since" {
  var state = new_book()
  for version in ["v1", "v2"] { state.reject(state.convert("a1", version), "a1") }
  expect state.convert("a1", each("v1", "v2")) fails :rejected_before
}

test "only a ledger that's being read may have a sample of an earlier release's size" {
  var state = new_book()
  for file in ["a1", "a2", "a3", "b1"] { _ = state.convert(file, "v1") }
  expect state.draw(1, ["a1", "a2"]) fails :wrong_sample

  state.reject(2, "b1")
  for layout in ["c", "d", "e", "f", "g"] {
    expect state.draw(1, ["a1"]) fails :wrong_sample
    _ = state.convert("{layout}1", "v1")
    lot = state.convert("{layout}2", "v1")
    state.draw(lot, ["{layout}1", "{layout}2"])
    state.pass_all(lot)
  }

  larger: Event = :sampled(Sampled { lot: 1, files: ["a1", "a2"] })
  expect state.apply_new(larger, start) fails :wrong_sample
  state.apply(larger, start)
}

test "only a ledger that's being read may have a conversion by a recalled program" {
  var state = new_book()
  state.apply(:registered(Converter { version: "v1b", program: "v1", verifier: none }), start)
  state.apply(:recalled(Recalled { version: "v1", by: "ann", reason: "notice" }), start)
  state.apply(:added(Added { layout: "a", files: ["a1"] }), start)

  conversion: Event = :converted(Converted {
    file: "a1",
    layout: "a",
    version: "v1b",
    lot: 1,
    original: "in",
    output: "out",
  })

  expect state.apply_new(conversion, start) fails :recalled
  state.apply(conversion, start)
}

test "only a ledger that's being read may have a pass of a file that has left its lot" {
  var state = new_book()
  state.draw(state.convert("a1", "v1"), ["a1"])
  state.apply(:changed(Changed { lot: 1, file: "a1", change: :output_gone }), start)

  pass: Event = :passed(Passed { lot: 1, round: 1, file: "a1", by: "ann" })
  expect state.apply_new(pass, start) fails :sample_not_open
  state.apply(pass, start)
}

test "only a ledger that's being read may have a removal of a file that's owed an inspection" {
  var state = new_book()
  for file in ["a1", "a2", "a3"] { _ = state.convert(file, "v1") }
  state.apply(:recalled(Recalled { version: "v1", by: "ann", reason: "notice" }), start)
  for file in ["a1", "a2", "a3"] { _ = state.convert(file, "v2") }
  state.draw(2, ["a1", "a2"])
  state.pass_all(2)
  state.reject(1, "a3")

  removal: Event = :retiring(Retiring { lot: 2 })
  expect state.apply_new(removal, start + 24h) fails :inspection_owed
  state.apply(removal, start + 24h)
}
