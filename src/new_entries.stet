// The rules that only a new entry has to keep. An earlier release's ledger may break them and still
// has to open, so `Book.apply` can't have them.
//
// The next such rule belongs here too: a function that decides it, a line in `apply_new` that
// refuses the entry, and a claim. A command that has to know beforehand asks that same function.
part of book

// Like `apply`, for an event that's happening now.
pub fn Book.apply_new(edit self, event: Event, now: Moment) {
  // Nothing is converted by a stopped or a recalled program, under any name.
  claim if succeeds and event is :converted(converted) {
    (old @converters).has(converted.version)
      and not rules.runs_stopped_program(old self, converted.version)
      and not rules.runs_recalled_program(old self, converted.version)
  }

  // None of a stopped version's lots is accepted, or begins to lose its originals.
  claim every at in 0..old @lots.size {
    not (old @stopped_versions).has((old @lots)[at].version)
      or rules.gets_no_further((old @lots)[at], @lots[at])
  }

  claim if @removal is some(removal) and @removal != old @removal {
    not @stopped_versions.has(@lots[removal.lot - 1].version)
  }

  // A sample has today's size.
  claim if succeeds and event is :sampled(sampled) {
    rules.has_enough_others(old self, (old @lots)[sampled.lot - 1], sampled.files)
  }

  // A file only passes while it's in the lot.
  claim if succeeds and event is :passed(verdict) {
    rules.has_original((old @lots)[verdict.lot - 1], verdict.file)
  }

  // A removal doesn't begin while one of the lot's originals is owed an inspection.
  claim if succeeds and event is :retiring(retiring) {
    rules.frees_originals(old self, self, retiring.lot)
  }

  match event {
    :converted(converted) => if @converters.get(converted.version) is some(converter)
        and @bar_on(converter) is some(bar) {
      fail if bar is :stopped(_, _) { Refusal.stopped } else { Refusal.recalled }
    }
    :sampled(sampled) => {
      if @is_of_stopped_version(sampled.lot) { fail Refusal.stopped }
      if not @sampling_plan(sampled.lot).is_met_by(sampled.files) { fail Refusal.wrong_sample }
    }
    :passed(verdict) => {
      if @has_left_its_sample(verdict) { fail Refusal.sample_not_open }
      if @is_of_stopped_version(verdict.lot) { fail Refusal.stopped }
    }
    :retiring(retiring) => {
      if @is_of_stopped_version(retiring.lot) { fail Refusal.stopped }
      if @owed_original(retiring.lot) is not none { fail Refusal.inspection_owed }
    }
    else => {}
  }

  @apply(event, now)
}

// Why a converter may not be used.
pub type Bar =
  | stopped(version: Text, is_recalled_too: Bool)  // That version has its name or its program.
  | recalled_program(version: Text)                // That version has its program.
  | recalled_name

// A stop or a recall bars the version's name, and also its program under any other.
pub fn Book.bar_on(self, converter: Converter) -> Bar? {
  claim if result is none {
    every version in @stopped_versions { @converters.get(version)?.program != converter.program }
  }

  claim if result is none {
    every version in @recalled_versions { @converters.get(version)?.program != converter.program }
  }

  recall = @recall_against(converter)
  if @stop_against(converter) is some(version) { return :stopped(version, recall is not none) }
  recall
}

// Returns a stopped version that has this one's name, or else its program.
fn Book.stop_against(self, converter: Converter) -> Text? {
  if @stopped_versions.has(converter.version) { return converter.version }
  for version in @stopped_versions {
    if @runs(version, converter.program) { return version }
  }

  none
}

// Of the recalled versions that have its program, this names its own, or else the first to be used.
fn Book.recall_against(self, converter: Converter) -> Bar? {
  has_recalled_name = @recalled_versions.has(converter.version)
  if has_recalled_name and @runs(converter.version, converter.program) {
    return :recalled_program(converter.version)
  }

  for version, _ in @converters {
    if @recalled_versions.has(version) and @runs(version, converter.program) {
      return :recalled_program(version)
    }
  }

  if has_recalled_name { :recalled_name } else { none }
}

fn Book.runs(self, version: Str, program: Digest) -> Bool {
  @converters.get(version) is some(known) and known.program == program
}

fn Book.is_of_stopped_version(self, number: Int) -> Bool {
  @stopped_versions.has(@lot(number).version)
}

// A lot isn't held when its last file leaves, and a pass would excuse that from its next sample.
fn Book.has_left_its_sample(self, verdict: Passed) -> Bool {
  lot = @lot(verdict.lot)
  lot.sample.has(verdict.file) and not lot.keeps(verdict.file)
}

// Returns one of the lot's files that has its original and is owed an inspection. An earlier
// release left a lot accepted when one of its files failed in an earlier lot.
pub fn Book.owed_original(self, number: Int) -> Text? {
  claim if succeeds and result is none {
    every name in @owed { not rules.has_original(@lots[number - 1], name) }
  }

  for name, member in @lot(number).members {
    if member.fate is :kept and @owed.has(name) { return name }
  }

  none
}
