// The state of a whole job, which is what its events add up to. Nothing here touches the system.
//
// Every change goes through `Book.apply`, both when it's first made and when the ledger is read
// again, so an event that breaks a rule is never saved. new_entries.stet has the further rules for
// one that's first made.
part new_entries

import ./events {
  Added, Changed, Converted, Converter, Event, Failed, NotConverted, Passed, Reopened, Retired,
  Sampled,
}
import ./fairness
import ./lots { Digest, Lot }
import ./policy { Policy }
import ./refusals { Refusal }
import ./rules
import ./sampling { Plan }
import ./streaks { Streaks }

pub data File {
  layout: Text,
  rank: Int,               // how many files were added before it
  lots: List<Int> = [],    // the number of each lot that it has been in, oldest first
  problem: Text? = none,   // why the latest try at converting it failed
  output: Digest? = none,  // from its latest conversion since it was added, in a lot or not
}

// A lot whose originals are being removed. Nothing else happens until it's known which of them
// went.
pub data Removal { lot: Int, began: Moment }

pub type Book {
  pub readonly policy: Policy,
  pub readonly files: Map<Text, File> = Map(),  // all that were ever added
  pub readonly dropped: Set<Text> = Set(),      // those of them that are out of the job
  pub readonly next_rank: Int = 0,
  pub readonly lots: List<Lot> = [],  // numbered from 1
  pub readonly converters: Map<Text, Converter> = Map(),
  // The files that are owed an inspection: they've been drawn, have failed or have a changed
  // output, and haven't passed since. Each is in the next sample of its lot, so a new sample is
  // never a way around a bad file.
  pub readonly owed: Set<Text> = Set(),
  // The unretired files whose originals were missing when they were last looked for.
  pub readonly lost: Set<Text> = Set(),
  pub readonly version_streaks: Streaks = Streaks.new(),
  pub readonly layout_streaks: Streaks = Streaks.new(),
  // How many of each version's lots have failed since it was last normal or resumed.
  pub readonly failed_lots: Map<Text, Int> = Map(),
  pub readonly stopped_versions: Set<Text> = Set(),
  pub readonly recalled_versions: Set<Text> = Set(),
  pub readonly removal: Removal? = none,
}
  // Originals are only being removed from a lot that's accepted, and whose wait was over first.
  claim if @removal is some(removal) {
    1 <= removal.lot <= @lots.size
      and @lots[removal.lot - 1].stage is :accepted(at)
      and removal.began - at >= @policy.wait
  }

  // A recalled version has only rejected lots, so none can be sampled, accepted or retired.
  claim every lot in @lots {
    not @recalled_versions.has(lot.version) or lot.stage is :rejected
  }

  // Only a file's latest lot can stand for it, so no other lot's acceptance removes its original.
  claim every at in 0..@lots.size { rules.is_latest_for_its_files(@lots[at], at + 1, @files) }

  // No lot stands for a dropped file, so no acceptance removes its original. Nor is it lost.
  claim every lot in @lots {
    every name in @dropped { not rules.stands_for(lot, name) }
  }

  claim every name in @dropped { not @lost.has(name) }

  // A stopped version is known and not recalled, and has no accepted lots toward easing.
  claim every version in @stopped_versions {
    @converters.has(version)
      and not @recalled_versions.has(version)
      and @version_streaks.by_name.get(version) is some(streak)
      and streak.accepted.is_empty()
  }

  claim every lot in @lots { @converters.has(lot.version) }

pub fn Book.new(policy: Policy) -> Book { Book { policy } }

// Its claims go by subject, and rules.stet has their words in the same order.
pub fn Book.apply(edit self, event: Event, now: Moment) {
  // --- Any event ---
  claim if fails { identical(self, old self) }
  claim @policy == old @policy and @lots.size >= old @lots.size

  // Only a failure, a recall or a changed file undoes an inspection, so nothing else leads to a
  // new draw.
  claim every at in 0..old @lots.size {
    rules.moves_for_cause((old @lots)[at], @lots[at], at + 1, event, old @lots)
  }

  // --- Conversions ---
  // A new lot starts with no verdicts, and just the file that was converted.
  claim every at in old @lots.size..@lots.size {
    @lots[at].stage is :unsampled
      and every name, member in @lots[at].members { rules.is_conversion_of(event, name, member) }
  }

  // Digests only count as verified if a conversion recorded them.
  claim every at in 0..old @lots.size {
    rules.verifies_by_conversion((old @lots)[at], @lots[at], event)
  }

  // --- Samples and passes ---
  // A sample and its passes stay until the lot is held, and only those passes accept it.
  claim every at in 0..old @lots.size {
    rules.keeps_sample((old @lots)[at], @lots[at])
      and rules.keeps_passes((old @lots)[at], @lots[at])
      and rules.earns_acceptance((old @lots)[at], @lots[at], at + 1, event, now)
  }

  // A sample has each of its lot's files that's owed an inspection, and its full number of others.
  claim if succeeds and event is :sampled(sampled) {
    1 <= sampled.lot <= old @lots.size
      and @lots[sampled.lot - 1].sample == sampled.files
      and rules.has_owed_files(old self, (old @lots)[sampled.lot - 1], sampled.files)
      and rules.was_ever_enough(old self, (old @lots)[sampled.lot - 1], sampled.files)
  }

  // A file that's drawn, fails or is edited is owed an inspection, and only its own pass ends that.
  claim if succeeds { rules.owes_inspections(self, event) }
  claim every name in old @owed { @owed.has(name) or rules.is_pass_for(old self, event, name) }

  // --- Failures ---
  // A failure is never refused, if the file has been in that lot and no removal is under way.
  claim if event is :failed(verdict)
      and old @removal is none
      and 1 <= verdict.lot <= old @lots.size
      and (old @files).get(verdict.file) is some(file)
      and file.lots.has(verdict.lot) {
    succeeds
  }

  // It takes effect at once, as does the hold on the lot that has its file now.
  claim if succeeds and event is :failed(verdict) { rules.has_taken_effect(self, verdict) }
  claim if succeeds and event is :reopened(reopened) {
    1 <= reopened.lot <= @lots.size and rules.is_reopened(@lots[reopened.lot - 1])
  }

  // No lot forgets its failures. Nor does a file forget its lots, so it can always fail in one, and
  // a rejected one bars it.
  claim every at in 0..old @lots.size { rules.keeps_failures((old @lots)[at], @lots[at]) }
  claim every name, file in old @files { rules.remembers_lots(file, @files.get(name)) }

  // --- Stops and resumes ---
  // A version is stopped just when too many of its lots have failed, and only a resume or a recall
  // ends that.
  claim if succeeds and event is :failed(verdict) { rules.counts_failure(old self, self, verdict) }
  claim every version: Text {
    rules.is_about(event, version, old @lots) or rules.keeps_count(old self, self, version)
  }

  claim every version in old @stopped_versions {
    @stopped_versions.has(version) or rules.ends_stop(event, version)
  }

  // Only a stopped version is resumed. It's then tightened, and its lots are as they were.
  claim if event is :resumed(resumed) {
    succeeds == (old @removal is none and (old @stopped_versions).has(resumed.version))
      and (fails or (rules.is_resumed(self, resumed.version) and identical(@lots, old @lots)))
  }

  // --- Recalls ---
  // A recall is final, and is never refused if the version is known and no removal is under way.
  claim every version in old @recalled_versions { @recalled_versions.has(version) }
  claim if event is :recalled(recalled) {
    succeeds == (old @removal is none and (old @converters).has(recalled.version))
      and (fails or rules.is_recalled(self, recalled.version))
  }

  // --- Easing ---
  // Sampling only eases through a streak, which only gains a lot of its own as that's accepted.
  claim every version, _ in old @version_streaks.by_name { @version_streaks.by_name.has(version) }
  claim every layout, _ in old @layout_streaks.by_name { @layout_streaks.by_name.has(layout) }
  claim every version, streak in @version_streaks.by_name {
    rules.is_earned(
      streak,
      (old @version_streaks).by_name.get(version),
      self,
      event,
      :version(version),
    )
  }

  claim every layout, streak in @layout_streaks.by_name {
    rules.is_earned(streak, (old @layout_streaks).by_name.get(layout), self, event, :layout(layout))
  }

  // --- Changes ---
  // A change takes back its lot's verdicts, so those only ever count for the same outputs.
  claim if succeeds and event is :changed(changed) {
    1 <= changed.lot <= @lots.size and rules.is_reopened(@lots[changed.lot - 1])
  }

  claim every at in 0..old @lots.size { rules.vouches_for_same_outputs((old @lots)[at], @lots[at]) }

  // A file only leaves its lot if it has changed, and one whose output was edited always does.
  claim every at in 0..old @lots.size {
    rules.leaves_for_cause((old @lots)[at], @lots[at], at + 1, event)
  }

  claim if succeeds and event is :changed(changed) and changed.change is :output_edited(_) {
    1 <= changed.lot <= @lots.size and not rules.has_original(@lots[changed.lot - 1], changed.file)
  }

  // --- Losses ---
  // A file whose original is missing is lost, and stays so until that's back.
  claim if succeeds { rules.notes_losses(self, event) }
  claim every name in old @lost { @lost.has(name) or rules.shows_original(event, name) }

  // --- Drops ---
  // Just a waiting file is dropped, and that changes nothing else.
  claim if event is :dropped(dropped) {
    succeeds == (old @removal is none and rules.is_waiting(old self, dropped.file))
      and (fails or @dropped.has(dropped.file))
      and identical(self, Book { ..old self, dropped: @dropped })
  }

  // A file only leaves the job by its own drop, and only comes back by an add that names it.
  claim every name in @dropped {
    (old @dropped).has(name) or (event is :dropped(dropped) and dropped.file == name)
  }

  claim every name in old @dropped {
    @dropped.has(name) != (succeeds and event is :added(added) and added.files.has(name))
  }

  // --- Removals ---
  // A removal begins now or not at all, and excuses no file from an inspection.
  claim if succeeds and event is :retiring(retiring) { @removal?.lot == retiring.lot }
  claim if @removal is some(removal) and @removal != old @removal {
    event is :retiring(retiring) and retiring.lot == removal.lot and removal.began == now
  }

  claim if event is :retiring(_) { @owed == old @owed }

  // Only its end can follow, which retires the files that it names.
  claim if old @removal is not none and event is not :retired(_) { fails }
  claim if succeeds and event is :retired(retired) { rules.has_ended_removal(self, retired) }

  // A file only becomes retired through its lot's removal, and then stays retired.
  claim every at in 0..old @lots.size {
    rules.retires_by_removal((old @lots)[at], @lots[at], at + 1, event, old @removal)
      and rules.keeps_retired((old @lots)[at], @lots[at])
  }

  if @removal is not none and event is not :retired(_) { fail Refusal.removal_unsettled }
  match event {
    :added(added) => @add(added)
    :dropped(dropped) => @drop_file(dropped.file)
    :registered(converter) => @register(converter)
    :converted(converted) => @admit(converted)
    :not_converted(failure) => @note_problem(failure)
    :sampled(sampled) => @begin_inspection(sampled)
    :passed(verdict) => @pass(verdict, now)
    :failed(verdict) => @fail_file(verdict)
    :reopened(reopened) => @reopen(reopened)
    :recalled(recalled) => @recall(recalled.version)
    :resumed(resumed) => @resume(resumed.version)
    :changed(changed) => @note_change(changed)
    :lost(lost) => @note_loss(lost.file)
    :found(found) => if not @lost.swap_remove(found.file) { fail Refusal.not_lost }
    :retiring(retiring) => @begin_removal(retiring.lot, now)
    :retired(retired) => @end_removal(retired)
  }
}

// A stop leaves the lot's own stage as it was, and only keeps it from going further.
pub fn Book.is_stopped(self, lot: Lot) -> Bool {
  @stopped_versions.has(lot.version) and lot.stage is not :rejected and lot.has_originals()
}

pub fn Book.lot(self, number: Int) -> read Lot { @lots[@index_of(number)] }

fn Book.index_of(self, number: Int) -> Int {
  if not 1 <= number <= @lots.size { fail Refusal.unknown_lot }
  number - 1
}

// Returns the number of the lot whose output stands for this file, if there's one.
pub fn Book.current_lot(self, name: Str) -> Int? {
  number = try (try @files.get(name)).lots.last()
  if @lots[number - 1].stands_for(name) { number } else { none }
}

pub fn Book.current_files(self, number: Int) -> List<Text> {
  lot = @lot(number)
  lot.members.keys().filter(name => lot.stands_for(name))
}

// Whether the file is in the job.
pub fn Book.has_file(self, name: Str) -> Bool { @files.has(name) and not @dropped.has(name) }

// The files that are in the job, in the order that they were added.
pub fn Book.file_names(self) -> List<Text> {
  var names = @files.keys().filter(name => not @dropped.has(name))
  names.sort_by_int(name => @files[name].rank)
  names
}

// Whether the file has yet to be converted, or has to be converted again. Its position is then
// `waiting` or `lost`.
pub fn Book.needs_conversion(self, name: Str) -> Bool {
  @has_file(name) and @current_lot(name) is none
}

fn Book.add(edit self, added: Added) {
  claim every name in old @dropped { @dropped.has(name) != (succeeds and added.files.has(name)) }

  if added.files.any(name => @has_file(name) and not @needs_conversion(name)) {
    fail Refusal.already_converted
  }

  for name in added.files {
    if @has_file(name) {
      @files[name].layout = added.layout
    } else {
      // A dropped file keeps its lots and what it owes, or this would be a way around a failure.
      earlier_lots = copy @files.get(name)?.lots else []
      @files[name] = File { layout: added.layout, rank: @next_rank, lots: earlier_lots }
      @dropped.swap_remove(name)
      @next_rank += 1
    }
  }
}

fn Book.drop_file(edit self, name: Str) {
  if not @has_file(name) { fail Refusal.unknown_file }
  if not @needs_conversion(name) or @lost.has(name) { fail Refusal.not_waiting }
  @dropped.add(name)
}

fn Book.register(edit self, converter: Converter) {
  if @converters.get(converter.version) is some(known) and known != converter {
    fail Refusal.other_programs
  }

  @converters[converter.version] = converter
}

// Returns the versions whose converter has this digest, in order of first use.
pub fn Book.versions_running(self, program: Digest) -> List<Text> {
  @converters.keys().filter(version => @runs(version, program))
}

// Returns why this file isn't one for this version to convert now, or none if it is. Whether the
// version may convert at all is for `bar_on`.
pub fn Book.conversion_refusal(self, name: Str, layout: Str, version: Str) -> Refusal? {
  require @has_file(name)

  file = @files[name]
  if file.layout != layout { return :other_layout }
  if not @needs_conversion(name) { return :already_converted }

  // The same output could otherwise go through new lots until a sample happened to miss it.
  if file.lots.any(
    number => @lots[number - 1].stage is :rejected and @lots[number - 1].version == version
  ) {
    return :rejected_before
  }

  none
}

// Returns the number of the lot that the next such file joins, which may be a new one.
pub fn Book.lot_to_fill(self, layout: Str, version: Str) -> Int {
  if @lots.find_last_where(lot => lot.layout == layout and lot.version == version) is some(at)
      and @lots[at].stage is :unsampled
      and @lots[at].members.size < @policy.lot_size {
    return at + 1
  }

  @lots.size + 1
}

fn Book.admit(edit self, converted: Converted) {
  Converted { file: name, layout, version, lot: number, original, output } = converted
  if not @has_file(name) { fail Refusal.unknown_file }
  if not @converters.has(version) { fail Refusal.unknown_version }
  if @recalled_versions.has(version) { fail Refusal.recalled }  // No release has allowed that.
  if @conversion_refusal(name, layout, version) is some(refusal) { fail refusal }
  if number != @lot_to_fill(layout, version) { fail Refusal.wrong_lot }

  if number > @lots.size { @lots.push(Lot.new(layout, version)) }
  @lots[number - 1].admit(name, original, output)
  @files[name].lots.push(number)
  @files[name].problem = none
  @files[name].output = output
  @lost.swap_remove(name)
}

fn Book.note_problem(edit self, failure: NotConverted) {
  if not @has_file(failure.file) { fail Refusal.unknown_file }
  @files[failure.file].problem = "{failure.version}: {failure.reason}"
}

pub fn Book.is_tightened(self, lot: Lot) -> Bool {
  lot.stage is :held(:related_failure(_))
    or @version_streaks.is_tightened(lot.version, @policy)
    or @layout_streaks.is_tightened(lot.layout, @policy)
}

pub fn Book.sampling_plan(self, number: Int) -> Plan {
  claim if succeeds and rules.needs_tightened_sample(self, @lots[number - 1]) {
    result.count == @policy.tightened_sample and result.count > @policy.normal_sample
  }

  // No owed file is left out, and any other may be drawn.
  claim if succeeds {
    rules.has_owed_files(self, @lots[number - 1], result.required)
  }

  claim if succeeds {
    result.candidates == rules.other_files(self, @lots[number - 1])
      and fairness.are_distinct(result.candidates)
  }

  lot = @lot(number)
  names = lot.kept_files()
  prove every name in @owed { not rules.has_original(lot, name) or names.has(name) }

  Plan {
    required: names.filter(name => @owed.has(name)),
    candidates: names.filter(name => not @owed.has(name)),
    count: @policy.sample_size(@is_tightened(lot)),
  }
}

// An earlier release never eased, and didn't tighten a lot's sample just for its being on hold.
fn Book.earlier_sampling_plan(self, number: Int) -> Plan {
  lot = @lot(number)
  has_failed = @version_streaks.by_name.has(lot.version) or @layout_streaks.by_name.has(lot.layout)
  Plan { ..@sampling_plan(number), count: @policy.sample_size(has_failed) }
}

fn Book.begin_inspection(edit self, sampled: Sampled) {
  claim if succeeds {
    rules.was_ever_enough(old self, (old @lots)[sampled.lot - 1], sampled.files)
  }

  if not @sampling_plan(sampled.lot).is_met_by(sampled.files)
      and not @earlier_sampling_plan(sampled.lot).is_met_by(sampled.files) {
    fail Refusal.wrong_sample
  }

  at = @index_of(sampled.lot)
  @lots[at].begin_inspection(sampled.files)
  @owed.extend(sampled.files)
  @version_streaks.note_draw(@lots[at].version, sampled.lot)
  @layout_streaks.note_draw(@lots[at].layout, sampled.lot)
}

fn Book.pass(edit self, verdict: Passed, now: Moment) {
  at = @index_of(verdict.lot)
  @lots[at].pass(verdict.round, verdict.file, now)
  @owed.swap_remove(verdict.file)

  lot = @lots[at]
  if lot.stage is :accepted(_)
      and lot.sample.size >= min(@policy.tightened_sample, @policy.lot_size) {
    @layout_streaks.note_acceptance(lot.layout, verdict.lot)

    // An earlier release went on accepting lots, which mustn't make a stopped version normal.
    if not @stopped_versions.has(lot.version) {
      @version_streaks.note_acceptance(lot.version, verdict.lot)
    }
  }
}

fn Book.fail_file(edit self, verdict: Failed) {
  proved require @removal is none

  at = @index_of(verdict.lot)
  file = @files.get(verdict.file) else fail Refusal.unknown_file
  if not file.lots.has(verdict.lot) { fail Refusal.not_in_lot }

  version = @lots[at].version
  @count_failure(version, is_first_in_lot: @lots[at].failed.is_empty())
  @lots[at].fail_file(verdict.file)
  @owed.add(verdict.file)
  @layout_streaks.tighten(@lots[at].layout)
  for other in 0..@lots.size {
    invariant every done in 0..other {
      @lots[done].version != version or rules.is_reopened(@lots[done])
    }

    if @lots[other].version == version { @lots[other].hold(:related_failure(verdict.lot)) }
  }
}

// Tightens the version, and stops it if too many of its lots have failed.
fn Book.count_failure(edit self, version: Str, is_first_in_lot: Bool) {
  proved require @converters.has(version)

  was_normal = not @version_streaks.is_tightened(version, @policy)
  @version_streaks.tighten(version)

  edit count = @failed_lots.get_or_insert(version, 0)
  if was_normal { count = 0 }
  if is_first_in_lot { count += 1 }
  if count >= @policy.stop_after and not @recalled_versions.has(version) {
    @stopped_versions.add(version)
  }
}

// Returns the hold that has to follow this failure, if another version's lot has the file now.
pub fn Book.reopening_for(self, verdict: Failed) -> Reopened? {
  present = try @current_lot(verdict.file)
  if not @lots[present - 1].vouches_for(verdict.file) { return none }
  Reopened { lot: present, file: verdict.file, failed_lot: verdict.lot }
}

fn Book.reopen(edit self, reopened: Reopened) {
  proved require @removal is none

  Reopened { lot: number, file: name, failed_lot } = reopened
  if not @lot(failed_lot).failed.has(name) or not @owed.has(name) { fail Refusal.no_failure }
  if not @lot(number).keeps(name) { fail Refusal.not_a_member }
  @lots[@index_of(number)].hold(:related_failure(failed_lot))
}

// Returns the number of the latest lot in which the file has failed.
pub fn Book.last_failure(self, name: Str) -> Int? {
  (try @lots.find_last_where(lot => lot.failed.has(name))) + 1
}

fn Book.recall(edit self, version: Str) {
  proved require @removal is none

  claim if succeeds { rules.is_recalled(self, version) }

  if not @converters.has(version) { fail Refusal.unknown_version }

  @recalled_versions.add(version)
  @stopped_versions.swap_remove(version)
  for edit lot in @lots {
    if lot.version == version {
      lot.reject()
      @layout_streaks.tighten(lot.layout)
    }
  }
}

// The failure that stopped the version has tightened it already.
fn Book.resume(edit self, version: Str) {
  if not @converters.has(version) { fail Refusal.unknown_version }
  if @recalled_versions.has(version) { fail Refusal.recalled }
  if not @stopped_versions.swap_remove(version) { fail Refusal.not_stopped }
  @failed_lots[version] = 0
}

fn Book.note_change(edit self, changed: Changed) {
  proved require @removal is none

  if @dropped.has(changed.file) { fail Refusal.unknown_file }
  @lots[@index_of(changed.lot)].note_change(changed.file, changed.change)

  // The edit may have been a correction, so someone has to look at what the converter makes of it.
  if changed.change is :output_edited(_) | :output_changed(_) { @owed.add(changed.file) }
  if changed.change is :original_gone { @lost.add(changed.file) }
}

fn Book.note_loss(edit self, name: Str) {
  if not @has_file(name) { fail Refusal.unknown_file }
  if not @needs_conversion(name) { fail Refusal.already_converted }
  @lost.add(name)
}

pub fn Book.is_due(self, number: Int, now: Moment) -> Bool {
  lot = @lot(number)
  lot.retirement_refusal(@policy.wait, now) is none and not @is_stopped(lot)
}

pub fn Book.is_retired(self, name: Str) -> Bool {
  @current_lot(name) is some(number) and not @lots[number - 1].keeps(name)
}

fn Book.begin_removal(edit self, number: Int, now: Moment) {
  if @lot(number).retirement_refusal(@policy.wait, now) is some(refusal) { fail refusal }
  @removal = Removal { lot: number, began: now }
}

fn Book.end_removal(edit self, retired: Retired) {
  if @removal?.lot != retired.lot { fail Refusal.no_removal }
  @lots[@index_of(retired.lot)].note_retired(retired.files)
  @removal = none
}
