// One lot: files of one layout, converted by one version, which are accepted or rejected together.
import json { Json }
import ./refusals { Refusal }

// The SHA-256 of a file's contents, in hex, as sha256sum prints it.
pub type Digest = Text

// A file in a lot: what was converted, and what came of it.
pub data Member {
  original: Digest,
  output: Digest,
  fate: Fate = :kept,
  is_verified: Bool = true,  // false if an earlier release left an edited output in the lot
}

pub type Fate =
  | kept     // The original is still there.
  | retired  // The original has been removed, so the output is the only copy.
  | damaged  // The original has been removed, and since then the output has changed or gone.

pub type Stage =
  | unsampled             // Files may still join it.
  | inspecting            // Its sample is saved, and some verdicts are missing.
  | accepted(at: Moment)  // Every file in its sample has passed.
  | held(Hold)            // Its verdicts so far no longer count, and it needs a new sample.
  | rejected              // This is final. Its files are to be converted again.

pub type Hold = related_failure(lot: Int) | files_changed

// How a member's files have been found to differ from the ledger.
pub type Change =
  | output_edited(Digest)   // The original is still there, and has to be converted again.
  | output_changed(Digest)  // The file is retired, or else an earlier release recorded this.
  | output_gone
  | original_changed
  | original_gone
  | output_restored

pub Change is Json

pub type Lot {
  pub readonly layout: Text,
  pub readonly version: Text,
  pub readonly members: Map<Text, Member> = Map(),
  pub readonly stage: Stage = :unsampled,
  pub readonly round: Int = 0,             // how many samples have been drawn
  pub readonly sample: List<Text> = [],    // the latest of them
  pub readonly passed: Set<Text> = Set(),  // the files in that sample that have passed
  pub readonly failed: Set<Text> = Set(),  // the files that have ever failed
}
  // An accepted lot has a sample, and all of it has passed.
  claim if @stage is :accepted(_) {
    @sample.size > 0 and every name in @sample { @passed.has(name) }
  }

  // A lot in which a file has failed is rejected.
  claim @failed.is_empty() or @stage is :rejected

  // A lot that files can still join has retired none, so a newcomer never takes the place of one.
  claim if @stage is :unsampled {
    every _, member in @members { member.fate is :kept }
  }

pub fn Lot.new(layout: Str, version: Str) -> Lot { Lot { layout, version } }

pub fn Lot.admit(edit self, name: Str, original: Digest, output: Digest) {
  require @stage is :unsampled

  @members[name] = Member { original, output }
}

// Whether the file's replacement is the one that this lot has.
pub fn Lot.stands_for(self, name: Str) -> Bool {
  @members.get(name) is some(member) and (@stage is not :rejected or member.fate is not :kept)
}

pub fn Lot.keeps(self, name: Str) -> Bool { @members.get(name)?.fate == :kept }

// Whether the lot's present sample is all that the file's original is waiting for.
pub fn Lot.vouches_for(self, name: Str) -> Bool {
  @stage is :inspecting | :accepted(_) and @keeps(name)
}

// The files whose originals are still there.
pub fn Lot.kept_files(self) -> List<Text> { @members.keys().filter(name => @keeps(name)) }

pub fn Lot.retired_count(self) -> Int { @members.count((_, member) => member.fate is not :kept) }

pub fn Lot.has_originals(self) -> Bool { @members.any((_, member) => member.fate is :kept) }

pub fn Lot.needs_sample(self) -> Bool { @stage is :unsampled | :held(_) and @has_originals() }

pub fn Lot.begin_inspection(edit self, sample: [Text]) {
  if not @needs_sample() { fail Refusal.already_sampled }
  if sample.is_empty() { fail Refusal.nothing_to_inspect }

  @stage = :inspecting
  @round += 1
  @sample = copy sample
  @passed.clear()
}

// The last pass that's missing accepts the lot.
pub fn Lot.pass(edit self, round: Int, name: Str, now: Moment) {
  if @stage is not :inspecting or round != @round { fail Refusal.sample_not_open }
  if not @sample.has(name) { fail Refusal.not_in_sample }

  @passed.add(name)
  if @sample.all(drawn => @passed.has(drawn)) { @stage = :accepted(now) }
}

// One bad file rejects the lot, whether or not it was drawn, and whatever has been decided before.
pub fn Lot.fail_file(edit self, name: Str) {
  @reject()
  @failed.add(name)
}

pub fn Lot.reject(edit self) { @stage = :rejected }

// Takes back an acceptance, or an inspection that's under way. It's too late for a lot that's
// been retired.
pub fn Lot.hold(edit self, reason: Hold) {
  if @stage is :inspecting | :accepted(_) and @has_originals() {
    @stage = :held(reason)
    @passed.clear()
  }
}

pub fn Lot.note_change(edit self, name: Str, change: Change) {
  edit member = @members.get(name) else fail Refusal.not_a_member
  if member.fate is not :kept {
    // There's nothing to inspect it against, so only the output that was accepted will do.
    member.fate = if change is :output_restored { :retired } else { :damaged }
  } else if change is :output_changed(digest) {
    // The ledger may go on to sample this file, so it stays until a check finds it unverified.
    member.output = digest
    member.is_verified = false
  } else {
    @members.swap_remove(name)
  }

  @hold(:files_changed)
}

// Returns why the lot's originals may not be removed now, or none if they may.
pub fn Lot.retirement_refusal(self, wait: Duration, now: Moment) -> Refusal? {
  :accepted(at) = @stage else return :not_accepted
  if now - at < wait { return :still_waiting }
  if not @has_originals() { return :already_retired }
  none
}

pub fn Lot.note_retired(edit self, names: [Text]) {
  if @stage is not :accepted(_) { fail Refusal.not_accepted }
  if not names.all(name => @keeps(name)) { fail Refusal.not_a_member }
  for name in names { @members[name].fate = :retired }
}
