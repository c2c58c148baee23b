// The state of a whole job, which is what its events add up to. Nothing here touches the system.
//
// Every change goes through `Book.apply`, both when it's first made and when the ledger is read
// again, so an event that breaks a rule is never saved.
import ./events { Added, Converted, Converter, Event, NotConverted, Passed, Sampled }
import ./lots { Lot }
import ./policy { Policy }
import ./refusals { Refusal }
import ./sampling { Plan }

pub data File {
  layout: Text,
  lots: List<Int> = [],   // the number of each lot that it has been in, oldest first
  problem: Text? = none,  // why the latest try at converting it failed
}

pub type Book {
  pub readonly policy: Policy,
  pub readonly files: Map<Text, File> = Map(),
  pub readonly lots: List<Lot> = [],  // numbered from 1
  pub readonly converters: Map<Text, Converter> = Map(),
}

pub fn Book.new(policy: Policy) -> Book { Book { policy } }

// An event that's refused changes nothing.
pub fn Book.apply(edit self, event: Event, now: Moment) {
  match event {
    :added(added) => @add(added)
    :registered(converter) => @register(converter)
    :converted(converted) => @admit(converted)
    :not_converted(failure) => @note_problem(failure)
    :sampled(sampled) => @begin_inspection(sampled)
    :passed(verdict) => @pass(verdict, now)
  }
}

pub fn Book.lot(self, number: Int) -> read Lot { @lots[@index_of(number)] }

fn Book.index_of(self, number: Int) -> Int {
  if not 1 <= number <= @lots.size { fail Refusal.unknown_lot }
  number - 1
}

// Returns the number of the lot whose output stands for this file, if there's one.
pub fn Book.current_lot(self, name: Str) -> Int? { (try @files.get(name)).lots.last() }

// Whether the file has yet to be converted.
pub fn Book.is_waiting(self, name: Str) -> Bool { @files.has(name) and @current_lot(name) is none }

fn Book.add(edit self, added: Added) {
  if added.files.any(name => @files.has(name) and not @is_waiting(name)) {
    fail Refusal.already_converted
  }

  for name in added.files {
    @files.get_or_insert(name, File { layout: added.layout }).layout = added.layout
  }
}

fn Book.register(edit self, converter: Converter) {
  if @converters.get(converter.version) is some(known) and known != converter {
    fail Refusal.other_programs
  }

  @converters[converter.version] = converter
}

// Returns why this version may not convert this file now, or none if it may.
pub fn Book.conversion_refusal(self, name: Str, layout: Str, version: Str) -> Refusal? {
  file = @files.get(name) else return :unknown_file
  if not @converters.has(version) { return :unknown_version }
  if file.layout != layout { return :other_layout }
  if not @is_waiting(name) { return :already_converted }
  none
}

// Returns the number of the lot that the next such file joins, which may be a new one.
pub fn Book.lot_to_fill(self, layout: Str, version: Str) -> Int {
  if @lots.find_last_where(lot => lot.layout == layout and lot.version == version) is some(at)
      and @lots[at].stage is :unsampled
      and @lots[at].members.size < @policy.lot_size {
    return at + 1
  }

  @lots.size + 1
}

fn Book.admit(edit self, converted: Converted) {
  Converted { file: name, layout, version, lot: number, original, output } = converted
  if @conversion_refusal(name, layout, version) is some(refusal) { fail refusal }
  if number != @lot_to_fill(layout, version) { fail Refusal.wrong_lot }

  if number > @lots.size { @lots.push(Lot.new(layout, version)) }
  @lots[number - 1].admit(name, original, output)
  @files[name].lots.push(number)
  @files[name].problem = none
}

fn Book.note_problem(edit self, failure: NotConverted) {
  edit file = @files.get(failure.file) else fail Refusal.unknown_file
  file.problem = "{failure.version}: {failure.reason}"
}

pub fn Book.sampling_plan(self, number: Int) -> Plan {
  Plan { candidates: @lot(number).members.keys(), count: @policy.normal_sample }
}

fn Book.begin_inspection(edit self, sampled: Sampled) {
  if not @sampling_plan(sampled.lot).is_met_by(sampled.files) { fail Refusal.wrong_sample }
  @lots[@index_of(sampled.lot)].begin_inspection(sampled.files)
}

fn Book.pass(edit self, verdict: Passed, now: Moment) {
  @lots[@index_of(verdict.lot)].pass(verdict.round, verdict.file, now)
}
