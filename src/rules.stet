// The words in which `Book.apply` states its claims. None of this runs, and it calls none of the
// code that it describes.
import ./book { Book, File, Removal }
import ./events { Event, Failed, Retired }
import ./lots { Lot, Member }

spec fn is_vouched_for(lot: Lot) -> Bool { lot.stage is :inspecting | :accepted(_) }

// None of the lot's originals can go on the strength of the verdicts so far.
pub spec fn is_reopened(lot: Lot) -> Bool {
  not is_vouched_for(lot) or every _, member in lot.members { member.fate is not :kept }
}

pub spec fn keeps_failures(before: Lot, after: Lot) -> Bool {
  after.layout == before.layout
    and after.version == before.version
    and (before.stage is not :rejected or after.stage is :rejected)
    and every name in before.failed { after.failed.has(name) }
}

// A lot only gets a new sample if it had none or was on hold, and a new one starts with no passes.
pub spec fn keeps_sample(before: Lot, after: Lot) -> Bool {
  if before.stage is :unsampled | :held(_) and after.stage is :inspecting {
    after.passed.is_empty()
  } else {
    after.sample == before.sample
      and after.round == before.round
      and (after.stage is not :unsampled or before.stage is :unsampled)
  }
}

// The event that a lot's move to each stage takes. `lots` is all of the job's.
pub spec fn moves_for_cause(
  before: Lot,
  after: Lot,
  number: Int,
  event: Event,
  lots: [Lot],
) -> Bool {
  after.stage == before.stage or match after.stage {
    :unsampled => false
    :inspecting =>
      event is :sampled(sampled) and sampled.lot == number and after.sample == sampled.files
    :accepted(_) => event is :passed(verdict) and verdict.lot == number
    :held(:files_changed) => event is :changed(changed) and changed.lot == number
    :held(:related_failure(failed)) => lots.get(failed - 1) is some(cause) and match event {
      :failed(verdict) => verdict.lot == failed and cause.version == before.version
      :reopened(reopened) => reopened.lot == number
        and has_original(before, reopened.file)
        and cause.failed.has(reopened.file)
      else => false
    }
    :rejected => (event is :failed(verdict) and verdict.lot == number)
      or (event is :recalled(recalled) and recalled.version == before.version)
  }
}

pub spec fn keeps_passes(before: Lot, after: Lot) -> Bool {
  not is_vouched_for(before)
    or not is_vouched_for(after)
    or every name in before.passed { after.passed.has(name) }
}

// Each pass comes from a verdict on that file in that sample, and the wait starts at the last one.
pub spec fn earns_acceptance(
  before: Lot,
  after: Lot,
  number: Int,
  event: Event,
  now: Moment,
) -> Bool {
  passes_are_earned = every name in after.passed {
    before.passed.has(name)
      or (event is :passed(verdict)
        and verdict.lot == number
        and verdict.round == before.round
        and verdict.file == name)
  }

  passes_are_earned
    and if after.stage is :accepted(at) {
      before.stage == after.stage or (before.stage is :inspecting and at == now)
    } else {
      true
    }
}

// While verdicts count, every original in the lot has the output that it had when they were given.
pub spec fn vouches_for_same_outputs(before: Lot, after: Lot) -> Bool {
  not is_vouched_for(after) or every name, member in after.members {
    member.fate is not :kept or before.members.get(name) == member
  }
}

// The lot is rejected, its version's lots are reopened, and later samples are tightened.
pub spec fn has_taken_effect(state: Book, verdict: Failed) -> Bool {
  if not 1 <= verdict.lot <= state.lots.size { return false }
  failed = state.lots[verdict.lot - 1]
  failed.stage is :rejected
    and failed.failed.has(verdict.file)
    and state.failed_versions.has(failed.version)
    and state.failed_layouts.has(failed.layout)
    and every lot in state.lots { lot.version != failed.version or is_reopened(lot) }
}

// All of the version's lots are rejected, and later samples of their layouts are tightened.
pub spec fn is_recalled(state: Book, version: Str) -> Bool {
  state.recalled_versions.has(version) and every lot in state.lots {
    lot.version != version or (lot.stage is :rejected and state.failed_layouts.has(lot.layout))
  }
}

// Some recalled version has this one's converter, byte for byte.
pub spec fn runs_recalled_program(state: Book, version: Text) -> Bool {
  state.converters.get(version) is some(own) and any recalled in state.recalled_versions {
    state.converters.get(recalled) is some(other) and other.program == own.program
  }
}

pub spec fn keeps_versions(before: Book, after: Book) -> Bool {
  identical(after.converters, before.converters)
    and identical(after.recalled_versions, before.recalled_versions)
}

pub spec fn owes_inspections(state: Book, event: Event) -> Bool {
  match event {
    :sampled(sampled) => every name in sampled.files { state.unanswered.has(name) }
    :failed(verdict) => state.unanswered.has(verdict.file)
    :changed(changed) => changed.change is not :output_edited(_) | :output_changed(_)
      or state.unanswered.has(changed.file)
    else => true
  }
}

pub spec fn notes_losses(after: Book, event: Event) -> Bool {
  match event {
    :lost(lost) => after.lost.has(lost.file)
    :changed(changed) => changed.change is not :original_gone or after.lost.has(changed.file)
    else => true
  }
}

// An earlier release converted a file whose original was back without recording that first.
pub spec fn shows_original(event: Event, name: Text) -> Bool {
  (event is :found(found) and found.file == name)
    or (event is :converted(converted) and converted.file == name)
}

// The event passes this file in a sample that's open, and that has it.
pub spec fn is_pass_for(state: Book, event: Event, name: Text) -> Bool {
  event is :passed(verdict)
    and verdict.file == name
    and state.lots.get(verdict.lot - 1) is some(lot)
    and lot.stage is :inspecting
    and lot.round == verdict.round
    and lot.sample.has(name)
}

pub spec fn has_original(lot: Lot, name: Text) -> Bool {
  lot.members.get(name) is some(member) and member.fate is :kept
}

pub spec fn has_owed_files(state: Book, lot: Lot, sample: [Text]) -> Bool {
  every name in state.unanswered { not has_original(lot, name) or sample.has(name) }
}

// It has the policy's number of the lot's other files, or all of them if there are fewer.
pub spec fn has_enough_others(state: Book, lot: Lot, sample: [Text]) -> Bool {
  wanted = if state.failed_versions.has(lot.version) or state.failed_layouts.has(lot.layout) {
    state.policy.tightened_sample
  } else {
    state.policy.normal_sample
  }

  others = other_files(state, lot)
  others.count(name => sample.has(name)) == min(wanted, others.size)
}

// The files that still have originals, and aren't owed an inspection.
pub spec fn other_files(state: Book, lot: Lot) -> [Text] {
  lot.members.keys()
    .filter(name => has_original(lot, name))
    .filter(name => not state.unanswered.has(name))
}

spec fn has_retired(lot: Lot, name: Text) -> Bool {
  lot.members.get(name) is some(member) and member.fate is not :kept
}

pub spec fn retires_by_removal(
  before: Lot,
  after: Lot,
  number: Int,
  event: Event,
  under_way: Removal?,
) -> Bool {
  every name, member in after.members {
    member.fate is :kept
      or has_retired(before, name)
      or (event is :retired(retired)
        and retired.lot == number
        and retired.files.has(name)
        and under_way?.lot == number)
  }
}

// The output is the only copy, so the digest that it's checked against never changes.
pub spec fn keeps_retired(before: Lot, after: Lot) -> Bool {
  every name, member in before.members {
    member.fate is :kept
      or (has_retired(after, name) and after.members[name].output == member.output)
  }
}

pub spec fn has_ended_removal(state: Book, retired: Retired) -> Bool {
  state.removal is none
    and state.lots.get(retired.lot - 1) is some(lot)
    and every name in retired.files { has_retired(lot, name) }
}

pub spec fn is_conversion_of(event: Event, name: Text, member: Member) -> Bool {
  event is :converted(converted)
    and converted.file == name
    and member.original == converted.original
    and member.output == converted.output
    and member.fate is :kept
}

pub spec fn verifies_by_conversion(before: Lot, after: Lot, event: Event) -> Bool {
  every name, member in after.members {
    not member.is_verified
      or is_conversion_of(event, name, member)
      or (before.members.get(name) is some(earlier)
        and earlier.is_verified
        and earlier.original == member.original
        and earlier.output == member.output)
  }
}

pub spec fn leaves_for_cause(before: Lot, after: Lot, number: Int, event: Event) -> Bool {
  every name, _ in before.members {
    after.members.has(name)
      or (event is :changed(changed) and changed.lot == number and changed.file == name)
  }
}

// A rejected lot has given up its files, except for those that it retired first.
pub spec fn is_latest_for_its_files(lot: Lot, number: Int, files: Map<Text, File>) -> Bool {
  every name, member in lot.members {
    (lot.stage is :rejected and member.fate is :kept)
      or (files.get(name) is some(file) and file.lots.last() == number)
  }
}
