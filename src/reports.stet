// The listings that people read. Each row is one line, with tabs between its columns.
import ./book { Book, File }
import ./folders { Job }
import ./lots { Lot }
import ./outcome { Outcome, printable }

pub fn list_files(state: Book) -> Outcome {
  var listing = Outcome.of("file\tlayout\tlot\tposition\tdetail")
  for name in state.file_names() {
    file = state.files[name]
    place = if state.current_lot(name) is some(number) {
      "{number}\t{position_in(state, state.lot(number), name)}"
    } else if state.lost.has(name) {
      "-\tlost\tits original is missing"
    } else {
      "-\twaiting\t{why_waiting(state, file)}"
    }

    listing.say("{printable(name)}\t{file.layout}\t{place}")
  }

  listing
}

fn why_waiting(state: Book, file: File) -> Text {
  if file.problem is some(problem) { return problem }
  if file.output is none { return "" }  // Any lots that it has are from before a drop.
  number = file.lots.last() else panic("a conversion puts its file in a lot")
  if state.lot(number).stage is :rejected {
    "lot {number} was rejected"
  } else {
    "its files changed in lot {number}"
  }
}

// Returns the columns for the file's position and its detail.
fn position_in(state: Book, lot: Lot, name: Str) -> Text {
  member = lot.members[name]
  match member.fate {
    :retired if not member.is_verified =>
      return "retired\tits output was edited, and never verified"
    :retired =>
      return "retired\t{if lot.stage is :rejected { "its lot was rejected afterward" } else { "" }}"
    :damaged => return "damaged\tit's retired, and its output has to be restored"
    :kept => {}
  }

  detail = if lot.sample.has(name) { "in the sample: {verdict_on(lot, name)}" } else { "" }
  "{stage_word(state, lot)}\t{detail}"
}

pub fn list_lots(state: Book) -> Outcome {
  var listing = Outcome.of("lot\tlayout\tversion\tfiles\tretired\tstage\tdetail")
  for at, lot in state.lots {
    contents = "{lot.layout}\t{lot.version}\t{lot.members.size}\t{lot.retired_count()}"
    listing.say("{at + 1}\t{contents}\t{stage_word(state, lot)}\t{stage_detail(state, lot)}")
  }

  listing
}

pub fn list_standings(state: Book) -> Outcome {
  var listing = Outcome.of("kind\tname\tstanding\tfailed\taccepted")
  for version, _ in state.converters {
    listing.say("version\t{version}\t{version_standing(state, version)}")
  }

  for layout in Set.of(state.lots.map(lot => lot.layout)) {
    listing.say("layout\t{layout}\t{layout_standing(state, layout)}")
  }

  listing
}

// These two return the columns for the standing and its counts.
fn version_standing(state: Book, version: Str) -> Text {
  if state.recalled_versions.has(version) { return "recalled\t-\t-" }
  if state.stopped_versions.has(version) { return "stopped\t-\t-" }
  if not state.version_streaks.is_tightened(version, state.policy) { return "normal\t-\t-" }
  "tightened\t{state.failed_lots[version]}\t{state.version_streaks.by_name[version].accepted.size}"
}

fn layout_standing(state: Book, layout: Str) -> Text {
  if not state.layout_streaks.is_tightened(layout, state.policy) { return "normal\t-\t-" }
  "tightened\t-\t{state.layout_streaks.by_name[layout].accepted.size}"
}

pub fn list_sample(job: Job, state: Book, number: Int, edit listing: Outcome) {
  lot = state.lot(number)
  listing.say("sample\tfile\tverdict\toriginal\toutput")
  for name in lot.sample {
    original = printable("{job.originals.display()}/{name}")
    output = printable("{job.outputs.display()}/{state.policy.output_of(name)}")
    listing.say(
      "{number}.{lot.round}\t{printable(name)}\t{verdict_on(lot, name)}\t{original}\t{output}"
    )
  }
}

pub fn describe_lot(state: Book, number: Int) -> Text {
  lot = state.lot(number)
  "lot {number} {stage_word(state, lot)}: {stage_detail(state, lot)}"
}

fn verdict_on(lot: Lot, name: Str) -> Str {
  if lot.failed.has(name) { return "failed" }
  if lot.passed.has(name) { return "passed" }
  if lot.stage is :inspecting and lot.keeps(name) { "pending" } else { "closed" }
}

fn is_retired(lot: Lot) -> Bool { not lot.has_originals() and lot.stage is not :rejected }

fn stage_word(state: Book, lot: Lot) -> Str {
  if lot.members.is_empty() { return "empty" }
  if is_retired(lot) { return "retired" }
  if state.is_stopped(lot) { return "stopped" }
  match lot.stage {
    :unsampled => "converted"
    :inspecting => "inspecting"
    :accepted(_) => "accepted"
    :held(_) => "held"
    :rejected => "rejected"
  }
}

fn stage_detail(state: Book, lot: Lot) -> Text {
  if lot.members.is_empty() { return "all of its files have left" }
  if is_retired(lot) { return "all of its originals are gone" }
  if state.is_stopped(lot) { return "{lot.version} has to be resumed or recalled" }
  need = if state.is_tightened(lot) { "needs a tightened sample" } else { "needs a sample" }
  match lot.stage {
    :unsampled => need
    :inspecting => "{lot.passed.size} of {lot.sample.size} passed"
    :accepted(at) => "may be retired from {at + state.policy.wait}"
    :held(:related_failure(number)) => "{need}, since lot {number} failed"
    :held(:files_changed) => "{need}, since its files changed"
    :rejected if lot.failed.is_empty() => "{lot.version} was recalled"
    :rejected => "{lot.failed.size.with_noun("file", "files")} failed"
  }
}
