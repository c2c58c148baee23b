// The words in which the book's claims are stated. None of this runs, and it calls none of the code
// that it describes.
import ./book { Book, File, Removal }
import ./events { Event, Failed, Retired }
import ./lots { Lot, Member }
import ./streaks { Streak, Streaks }

// --- Lots and their files ---

pub spec fn has_original(lot: Lot, name: Text) -> Bool {
  lot.members.get(name) is some(member) and member.fate is :kept
}

spec fn has_retired(lot: Lot, name: Text) -> Bool {
  lot.members.get(name) is some(member) and member.fate is not :kept
}

pub spec fn stands_for(lot: Lot, name: Text) -> Bool {
  lot.members.get(name) is some(member) and (lot.stage is not :rejected or member.fate is not :kept)
}

// A rejected lot has given up its files, except for those that it retired first.
pub spec fn is_latest_for_its_files(lot: Lot, number: Int, files: Map<Text, File>) -> Bool {
  every name, member in lot.members {
    (lot.stage is :rejected and member.fate is :kept)
      or (files.get(name) is some(file) and file.lots.last() == number)
  }
}

spec fn is_vouched_for(lot: Lot) -> Bool { lot.stage is :inspecting | :accepted(_) }

// None of the lot's originals can go on the strength of the verdicts so far.
pub spec fn is_reopened(lot: Lot) -> Bool {
  not is_vouched_for(lot) or every _, member in lot.members { member.fate is not :kept }
}

// The event that a lot's move to each stage takes. `lots` is all of the job's.
pub spec fn moves_for_cause(
  before: Lot,
  after: Lot,
  number: Int,
  event: Event,
  lots: [Lot],
) -> Bool {
  after.stage == before.stage or match after.stage {
    :unsampled => false
    :inspecting =>
      event is :sampled(sampled) and sampled.lot == number and after.sample == sampled.files
    :accepted(_) => event is :passed(verdict) and verdict.lot == number
    :held(:files_changed) => event is :changed(changed) and changed.lot == number
    :held(:related_failure(failed)) => lots.get(failed - 1) is some(cause) and match event {
      :failed(verdict) => verdict.lot == failed and cause.version == before.version
      :reopened(reopened) => reopened.lot == number
        and has_original(before, reopened.file)
        and cause.failed.has(reopened.file)
      else => false
    }
    :rejected => (event is :failed(verdict) and verdict.lot == number)
      or (event is :recalled(recalled) and recalled.version == before.version)
  }
}

// --- Conversions ---

pub spec fn is_conversion_of(event: Event, name: Text, member: Member) -> Bool {
  event is :converted(converted)
    and converted.file == name
    and member.original == converted.original
    and member.output == converted.output
    and member.fate is :kept
}

pub spec fn verifies_by_conversion(before: Lot, after: Lot, event: Event) -> Bool {
  every name, member in after.members {
    not member.is_verified
      or is_conversion_of(event, name, member)
      or (before.members.get(name) is some(earlier)
        and earlier.is_verified
        and earlier.original == member.original
        and earlier.output == member.output)
  }
}

// --- Samples and passes ---

// A lot only gets a new sample if it had none or was on hold, and a new one starts with no passes.
pub spec fn keeps_sample(before: Lot, after: Lot) -> Bool {
  if before.stage is :unsampled | :held(_) and after.stage is :inspecting {
    after.passed.is_empty()
  } else {
    after.sample == before.sample
      and after.round == before.round
      and (after.stage is not :unsampled or before.stage is :unsampled)
  }
}

pub spec fn keeps_passes(before: Lot, after: Lot) -> Bool {
  not is_vouched_for(before)
    or not is_vouched_for(after)
    or every name in before.passed { after.passed.has(name) }
}

// Each pass comes from a verdict on that file in that sample, and the wait starts at the last one.
pub spec fn earns_acceptance(
  before: Lot,
  after: Lot,
  number: Int,
  event: Event,
  now: Moment,
) -> Bool {
  passes_are_earned = every name in after.passed {
    before.passed.has(name)
      or (event is :passed(verdict)
        and verdict.lot == number
        and verdict.round == before.round
        and verdict.file == name)
  }

  passes_are_earned
    and if after.stage is :accepted(at) {
      before.stage == after.stage or (before.stage is :inspecting and at == now)
    } else {
      true
    }
}

pub spec fn has_owed_files(state: Book, lot: Lot, sample: [Text]) -> Bool {
  every name in state.owed { not has_original(lot, name) or sample.has(name) }
}

pub spec fn has_enough_others(state: Book, lot: Lot, sample: [Text]) -> Bool {
  has_others(state, lot, sample, needs_tightened_sample(state, lot))
}

// It's right by today's rule, or by an earlier release's, for which tightening lasted for the job.
pub spec fn was_ever_enough(state: Book, lot: Lot, sample: [Text]) -> Bool {
  has_failed =
    state.version_streaks.by_name.has(lot.version) or state.layout_streaks.by_name.has(lot.layout)
  has_enough_others(state, lot, sample) or has_others(state, lot, sample, has_failed)
}

// It has the policy's number of the lot's other files, or all of them if there are fewer.
spec fn has_others(state: Book, lot: Lot, sample: [Text], is_tightened: Bool) -> Bool {
  wanted = if is_tightened { state.policy.tightened_sample } else { state.policy.normal_sample }
  others = other_files(state, lot)
  others.count(name => sample.has(name)) == min(wanted, others.size)
}

// The files that still have originals, and aren't owed an inspection.
pub spec fn other_files(state: Book, lot: Lot) -> [Text] {
  lot.members.keys()
    .filter(name => has_original(lot, name))
    .filter(name => not state.owed.has(name))
}

pub spec fn owes_inspections(state: Book, event: Event) -> Bool {
  match event {
    :sampled(sampled) => every name in sampled.files { state.owed.has(name) }
    :failed(verdict) => state.owed.has(verdict.file)
    :changed(changed) =>
      changed.change is not :output_edited(_) | :output_changed(_) or state.owed.has(changed.file)
    else => true
  }
}

// The event passes this file in a sample that's open, and that has it.
pub spec fn is_pass_for(state: Book, event: Event, name: Text) -> Bool {
  event is :passed(verdict)
    and verdict.file == name
    and state.lots.get(verdict.lot - 1) is some(lot)
    and lot.stage is :inspecting
    and lot.round == verdict.round
    and lot.sample.has(name)
}

// --- Failures ---

// The lot is rejected, its version's lots are reopened, and later samples are tightened.
pub spec fn has_taken_effect(state: Book, verdict: Failed) -> Bool {
  if not 1 <= verdict.lot <= state.lots.size { return false }
  failed = state.lots[verdict.lot - 1]
  failed.stage is :rejected
    and failed.failed.has(verdict.file)
    and starts_again(state.version_streaks, failed.version)
    and starts_again(state.layout_streaks, failed.layout)
    and every lot in state.lots { lot.version != failed.version or is_reopened(lot) }
}

pub spec fn keeps_failures(before: Lot, after: Lot) -> Bool {
  after.layout == before.layout
    and after.version == before.version
    and (before.stage is not :rejected or after.stage is :rejected)
    and every name in before.failed { after.failed.has(name) }
}

pub spec fn remembers_lots(before: File, after: File?) -> Bool {
  after is some(file) and every number in before.lots { file.lots.has(number) }
}

// --- Stops and resumes ---

// A lot counts at its first failed file, and the count starts again if the version was normal.
pub spec fn counts_failure(before: Book, after: Book, verdict: Failed) -> Bool {
  lot = before.lots.get(verdict.lot - 1) else return false
  earlier = if is_short_of_a_streak(before, before.version_streaks, lot.version) {
    before.failed_lots.get(lot.version) else 0
  } else {
    0
  }

  count = if lot.failed.is_empty() { earlier + 1 } else { earlier }
  is_too_many = count >= before.policy.stop_after and not before.recalled_versions.has(lot.version)
  after.failed_lots.get(lot.version) is some(saved)
    and saved == count
    and after.stopped_versions.has(lot.version)
      == (is_too_many or before.stopped_versions.has(lot.version))
}

// The event is a failure in one of the version's lots, or would end its stop.
pub spec fn is_about(event: Event, version: Text, lots: [Lot]) -> Bool {
  ends_stop(event, version)
    or (event is :failed(verdict)
      and lots.get(verdict.lot - 1) is some(lot)
      and lot.version == version)
}

pub spec fn keeps_count(before: Book, after: Book, version: Text) -> Bool {
  after.failed_lots.get(version) == before.failed_lots.get(version)
    and after.stopped_versions.has(version) == before.stopped_versions.has(version)
}

pub spec fn ends_stop(event: Event, version: Text) -> Bool {
  (event is :resumed(resumed) and resumed.version == version)
    or (event is :recalled(recalled) and recalled.version == version)
}

pub spec fn is_resumed(state: Book, version: Text) -> Bool {
  not state.stopped_versions.has(version)
    and state.failed_lots.get(version) == 0
    and state.version_streaks.by_name.get(version) is some(streak)
    and streak.accepted.is_empty()
}

pub spec fn gets_no_further(before: Lot, after: Lot) -> Bool {
  after.stage == before.stage or not is_vouched_for(after)
}

// Some stopped version, which may be this one, has this one's converter, byte for byte.
pub spec fn runs_stopped_program(state: Book, version: Text) -> Bool {
  state.converters.get(version) is some(own) and any stopped in state.stopped_versions {
    state.converters.get(stopped) is some(other) and other.program == own.program
  }
}

// --- Recalls ---

// All of the version's lots are rejected, and later samples of their layouts are tightened.
pub spec fn is_recalled(state: Book, version: Str) -> Bool {
  state.recalled_versions.has(version)
    and not state.stopped_versions.has(version)
    and every lot in state.lots {
      lot.version != version
        or (lot.stage is :rejected and starts_again(state.layout_streaks, lot.layout))
    }
}

// Some recalled version has this one's converter, byte for byte.
pub spec fn runs_recalled_program(state: Book, version: Text) -> Bool {
  state.converters.get(version) is some(own) and any recalled in state.recalled_versions {
    state.converters.get(recalled) is some(other) and other.program == own.program
  }
}

pub spec fn keeps_versions(before: Book, after: Book) -> Bool {
  identical(after.converters, before.converters)
    and identical(after.recalled_versions, before.recalled_versions)
}

// --- Easing ---

pub spec type Owner = version(Text) | layout(Text)

spec fn owns(owner: Owner, lot: Lot) -> Bool {
  match owner {
    :version(version) => lot.version == version
    :layout(layout) => lot.layout == layout
  }
}

// A lot only joins a streak by the pass that accepts it, on a large enough sample that was drawn
// during that streak. `state` is the one after the event.
pub spec fn is_earned(
  after: Streak,
  before: Streak?,
  state: Book,
  event: Event,
  owner: Owner,
) -> Bool {
  draws_are_real = every number in after.drawn {
    (before is some(earlier) and earlier.drawn.has(number))
      or (event is :sampled(sampled) and sampled.lot == number)
  }

  draws_are_real and every number in after.accepted {
    before is some(earlier)
      and (earlier.accepted.has(number)
        or (earlier.drawn.has(number) and accepts_in_full(state, event, number, owner)))
  }
}

spec fn accepts_in_full(state: Book, event: Event, number: Int, owner: Owner) -> Bool {
  event is :passed(verdict)
    and verdict.lot == number
    and state.lots.get(number - 1) is some(lot)
    and owns(owner, lot)
    and lot.stage is :accepted(_)
    and (lot.sample.size >= state.policy.tightened_sample
      or lot.sample.size >= state.policy.lot_size)
}

// Nothing that was drawn or accepted before now will count toward easing.
pub spec fn starts_again(streaks: Streaks, name: Text) -> Bool {
  streaks.by_name.get(name) is some(streak)
    and streak.drawn.is_empty()
    and streak.accepted.is_empty()
}

spec fn is_short_of_a_streak(state: Book, streaks: Streaks, name: Text) -> Bool {
  streaks.by_name.get(name) is some(streak) and streak.accepted.size < state.policy.relax_after
}

pub spec fn needs_tightened_sample(state: Book, lot: Lot) -> Bool {
  is_short_of_a_streak(state, state.version_streaks, lot.version)
    or is_short_of_a_streak(state, state.layout_streaks, lot.layout)
    or lot.stage is :held(:related_failure(_))
}

// --- Changes ---

// While verdicts count, every original in the lot has the output that it had when they were given.
pub spec fn vouches_for_same_outputs(before: Lot, after: Lot) -> Bool {
  not is_vouched_for(after) or every name, member in after.members {
    member.fate is not :kept or before.members.get(name) == member
  }
}

pub spec fn leaves_for_cause(before: Lot, after: Lot, number: Int, event: Event) -> Bool {
  every name, _ in before.members {
    after.members.has(name)
      or (event is :changed(changed) and changed.lot == number and changed.file == name)
  }
}

// --- Losses ---

pub spec fn notes_losses(after: Book, event: Event) -> Bool {
  match event {
    :lost(lost) => after.lost.has(lost.file)
    :changed(changed) => changed.change is not :original_gone or after.lost.has(changed.file)
    else => true
  }
}

// An earlier release converted a file whose original was back without recording that first.
pub spec fn shows_original(event: Event, name: Text) -> Bool {
  (event is :found(found) and found.file == name)
    or (event is :converted(converted) and converted.file == name)
}

// --- Drops ---

// It's in the job, isn't lost, and has no place in any lot.
pub spec fn is_waiting(state: Book, name: Text) -> Bool {
  state.files.has(name)
    and not state.dropped.has(name)
    and not state.lost.has(name)
    and every lot in state.lots { not stands_for(lot, name) }
}

// --- Removals ---

// The lot's removal is under way, and neither a stop nor an owed inspection stands against it.
pub spec fn frees_originals(before: Book, after: Book, number: Int) -> Bool {
  after.removal?.lot == number
    and not after.stopped_versions.has(after.lots[number - 1].version)
    and every name in after.owed { not has_original(before.lots[number - 1], name) }
}

pub spec fn has_ended_removal(state: Book, retired: Retired) -> Bool {
  state.removal is none
    and state.lots.get(retired.lot - 1) is some(lot)
    and every name in retired.files { has_retired(lot, name) }
}

pub spec fn retires_by_removal(
  before: Lot,
  after: Lot,
  number: Int,
  event: Event,
  under_way: Removal?,
) -> Bool {
  every name, member in after.members {
    member.fate is :kept
      or has_retired(before, name)
      or (event is :retired(retired)
        and retired.lot == number
        and retired.files.has(name)
        and under_way?.lot == number)
  }
}

// The output is the only copy, so the digest that it's checked against never changes.
pub spec fn keeps_retired(before: Lot, after: Lot) -> Bool {
  every name, member in before.members {
    member.fate is :kept
      or (has_retired(after, name) and after.members[name].output == member.output)
  }
}
