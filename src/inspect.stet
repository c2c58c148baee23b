// The commands that judge a converter's work: `sample`, `pass` and `fail` for a lot, and `recall`
// and `resume` for a whole version.
import ./audit
import ./book { Book }
import ./events { Failed, Passed, Recalled, Resumed, Sampled }
import ./folders { Job }
import ./ledger { Ledger }
import ./outcome { Outcome }
import ./refusals { Refusal }
import ./reports

// Names one sample of a lot, as in 3.2 for the second of lot 3. A pass has to give it, so that a
// look at an earlier sample's outputs can't count for a later one.
pub data SampleName { lot: Int, round: Int }

pub SampleName is Shown {
  fn text(self) -> Text { "{@lot}.{@round}" }
}

pub SampleName is FromText {
  misfit = "has to name a sample, such as 3.1"

  fn read(text: Str) -> SampleName? {
    (lot, round) = text.cut('.')
    SampleName { lot: try lot.to_int(), round: try (try round).to_int() }
  }
}

// Shows the lot's saved sample, and draws one first if it needs one.
pub fn show_sample(job: Job, number: Int) -> Outcome {
  var ledger = Ledger.open(job), result = Outcome.new()
  turn = ledger.take_turn()
  if ledger.book.is_stopped(ledger.book.lot(number)) { fail Refusal.stopped }

  _ = audit.check_lot(edit ledger, turn, job.open_trees(), number, edit result)
  if ledger.book.lot(number).needs_sample() {
    files = ledger.book.sampling_plan(number).draw()
    ledger.record(turn, :sampled(Sampled { lot: number, files }))
    ledger.commit(turn)
  }

  reports.list_sample(job, ledger.book, number, edit result)
  result
}

pub fn pass_file(job: Job, sample: SampleName, file: Str, by: Str) -> Outcome {
  var ledger = Ledger.open(job), result = Outcome.new()
  turn = ledger.take_turn()
  if ledger.book.is_stopped(ledger.book.lot(sample.lot)) { fail Refusal.stopped }

  if ledger.book.lot(sample.lot).stands_for(file)
      and not audit.check_files(
        edit ledger,
        turn,
        job.open_trees(),
        sample.lot,
        [file],
        edit result,
      ) {
    result.warn("the pass wasn't recorded")
    return result
  }

  // Someone who didn't see the answer may give the same verdict again.
  lot = ledger.book.lot(sample.lot)
  if not (lot.round == sample.round and lot.passed.has(file)) {
    ledger.record(turn, :passed(Passed { lot: sample.lot, round: sample.round, file, by }))
    ledger.commit(turn)
  }

  Outcome.of(reports.describe_lot(ledger.book, sample.lot))
}

// The answer lists each lot that's on hold for this lot's failure.
pub fn fail_file(job: Job, number: Int, file: Str, by: Str, reason: Str) -> Outcome {
  var ledger = Ledger.open(job)
  turn = ledger.take_turn()

  // A verdict that's repeated is nothing new, so it doesn't hold the related lots a second time.
  if not ledger.book.lot(number).failed.has(file) {
    verdict = Failed { lot: number, file, by, reason }
    ledger.record(turn, :failed(verdict))
    if ledger.book.reopening_for(verdict) is some(reopened) {
      ledger.record(turn, :reopened(reopened))
    }

    ledger.commit(turn)
  }

  var result = Outcome.of(reports.describe_lot(ledger.book, number))
  for at, lot in ledger.book.lots {
    if lot.stage == :held(:related_failure(number)) {
      result.say(reports.describe_lot(ledger.book, at + 1))
    }
  }

  version = ledger.book.lot(number).version
  mention_retired(ledger.book, version, edit result)
  if ledger.book.stopped_versions.has(version) {
    result.say("{version} stopped: too many lots failed")
  }

  result
}

// Rejects all of a version's lots, for a fault that's known without inspecting each of them.
pub fn recall_version(job: Job, version: Str, by: Str, reason: Str) -> Outcome {
  var ledger = Ledger.open(job), result = Outcome.new()
  turn = ledger.take_turn()
  if not ledger.book.recalled_versions.has(version) {
    ledger.record(turn, :recalled(Recalled { version, by, reason }))
    ledger.commit(turn)
  }

  for at, lot in ledger.book.lots {
    if lot.version == version { result.say(reports.describe_lot(ledger.book, at + 1)) }
  }

  mention_retired(ledger.book, version, edit result)

  // Their lots stay as they are, since the program may be a wrapper that ran something else.
  for other in ledger.book.versions_running(ledger.book.converters[version].program) {
    if not ledger.book.recalled_versions.has(other) {
      result.say("same converter, not recalled: {other}")
    }
  }

  result
}

pub fn resume_version(job: Job, version: Str, by: Str, reason: Str) -> Outcome {
  var ledger = Ledger.open(job)
  turn = ledger.take_turn()
  ledger.record(turn, :resumed(Resumed { version, by, reason }))
  ledger.commit(turn)
  Outcome.of("{version} resumed")
}

// Those files can't be converted again, so whoever has found a fault needs to hear of them.
fn mention_retired(state: Book, version: Str, edit result: Outcome) {
  count = state.lots.sum(lot => if lot.version == version { lot.retired_count() } else { 0 })
  if count > 0 {
    result.say("retired already: {count.with_noun("file", "files")} from {version}")
  }
}
