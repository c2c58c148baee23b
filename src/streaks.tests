// Plays long stories against the book, beside a plain model of the switching rules. The model keeps
// no counts, and works each standing out from the whole history.
import random
import ./book { Book }
import ./events {
  Added, Changed, Converted, Converter, Event, Failed, Passed, Recalled, Resumed, Sampled,
}
import ./lots { Lot }
import ./policy { Policy }
import ./reports

const versions: List<Text> = ["v1", "v2"]
const layouts: List<Text> = ["x", "y"]

// `drawn` is how long the history was when the lot's sample was drawn.
type Fact =
  | failure(lot: Int, is_first: Bool)
  | acceptance(lot: Int, drawn: Int, sample_size: Int)
  | recall(version: Text, layouts: List<Text>)
  | resume(version: Text)

type Story {
  state: Book,
  is_old: Bool = true,  // whether an earlier release is running, which has fewer rules
  history: List<Fact> = [],
  drawn: Map<Int, Int> = Map(),
}

// A name is either a version's or a layout's.
fn Story.owns(self, name: Str, lot: Int) -> Bool {
  name == @state.lot(lot).version or name == @state.lot(lot).layout
}

fn Story.tightens(self, name: Str, fact: Fact) -> Bool {
  (fact is :failure(lot, _) and @owns(name, lot)) or (fact is :recall(_, hit) and hit.has(name))
}

// Returns how many lots count toward easing after the first `end` facts, or none if it's normal.
fn Story.accepted(self, name: Str, end: Int) -> Int? {
  since = try @history[..end].find_last_where(fact => @tightens(name, fact))
  resumed = @history[..end].find_last_where(fact => fact == :resume(name)) else 0
  var lots = Set<Int>()
  for fact in @history[max(since, resumed)..end] {
    if fact is :acceptance(lot, drawn, size)
        and @owns(name, lot)
        and drawn > since
        and size >= min(@state.policy.tightened_sample, @state.policy.lot_size) {
      lots.add(lot)
    }
  }

  if lots.size < @state.policy.relax_after { lots.size } else { none }
}

fn Story.failed(self, version: Str) -> Int {
  var count = 0
  for at, fact in @history {
    if fact == :resume(version) { count = 0 }
    if fact is :failure(lot, is_first) and @owns(version, lot) {
      if count < @state.policy.stop_after and @accepted(version, at) is none { count = 0 }
      if is_first { count += 1 }
    }
  }

  count
}

fn Story.is_recalled(self, version: Str) -> Bool {
  @history.any(fact => fact is :recall(recalled, _) and recalled == version)
}

fn Story.is_stopped(self, version: Str) -> Bool {
  not @is_recalled(version) and @failed(version) >= @state.policy.stop_after
}

fn Story.standing(self, name: Str) -> Text {
  if @is_recalled(name) { return "recalled\t-\t-" }
  if versions.has(name) and @is_stopped(name) { return "stopped\t-\t-" }
  accepted = @accepted(name, @history.size) else return "normal\t-\t-"
  "tightened\t{if versions.has(name) { "{@failed(name)}" } else { "-" }}\t{accepted}"
}

fn Story.sample_size(self, lot: Lot) -> Int {
  is_tightened = [lot.version[..], lot.layout[..]].any(name => if @is_old {
    @history.any(fact => @tightens(name, fact))
  } else {
    @accepted(name, @history.size) is not none or lot.stage is :held(:related_failure(_))
  })

  if is_tightened { @state.policy.tightened_sample } else { @state.policy.normal_sample }
}

fn Story.record(edit self, event: Event) {
  if @is_old {
    @state.apply(event, Moment.epoch())
  } else {
    @state.apply_new(event, Moment.epoch())
  }
}

// Returns false if a stop refuses the event, as it has to.
fn Story.advance(edit self, version: Str, event: Event) -> Bool {
  if not @is_old and @is_stopped(version) {
    expect @record(event) fails :stopped
    return false
  }

  @record(event)
  true
}

fn Story.convert(edit self, layout: Str, version: Str, count: Int) {
  if @is_recalled(version) { return }
  for _ in 0..count {
    file = "{@state.files.size}"
    @record(:added(Added { layout, files: [file] }))
    lot = @state.lot_to_fill(layout, version)
    _ = @advance(version, :converted(Converted {
      file,
      layout,
      version,
      lot,
      original: "",
      output: "",
    }))
  }
}

fn Story.draw(edit self, number: Int) {
  lot = copy @state.lot(number)
  if not lot.needs_sample() { return }
  plan = @state.sampling_plan(number)
  files = plan.required + plan.candidates.first_items(@sample_size(lot))
  if @advance(lot.version, :sampled(Sampled { lot: number, files })) {
    @drawn[number] = @history.size
  }
}

fn Story.accept(edit self, number: Int) {
  @draw(number)
  lot = copy @state.lot(number)
  if lot.stage is not :inspecting { return }
  for file in lot.sample {
    verdict = Passed { lot: number, round: lot.round, file, by: "ann" }
    if not @is_old and not lot.members.has(file) {
      expect @record(:passed(verdict)) fails :sample_not_open
      return
    }

    if not @advance(lot.version, :passed(verdict)) { return }
  }

  @history.push(:acceptance(number, @drawn[number], lot.sample.size))
}

fn Story.find_fault(edit self, lot: Int) {
  failed = copy @state.lot(lot).failed
  file = copy @state.lot(lot).members.keys().first_where(name => not failed.has(name)) else return
  @record(:failed(Failed { lot, file, by: "ann", reason: "wrong" }))
  @history.push(:failure(lot, failed.is_empty()))
}

fn Story.lose_output(edit self, lot: Int) {
  file = copy @state.current_files(lot).first() else return
  @record(:changed(Changed { lot, file, change: :output_gone }))
}

fn Story.recall(edit self, version: Str) {
  if @is_recalled(version) { return }
  @record(:recalled(Recalled { version, by: "ann", reason: "notice" }))
  hit = @state.lots.filter(lot => lot.version == version).map(lot => copy lot.layout)
  @history.push(:recall(version, hit))
}

fn Story.resume(edit self, version: Str) {
  if @is_old { return }
  event: Event = :resumed(Resumed { version, by: "ann", reason: "bad scans" })
  if @is_stopped(version) {
    @record(event)
    @history.push(:resume(version))
  } else {
    expect @record(event) fails :not_stopped | :recalled
  }
}

type Small = Int where 1 <= it <= 3

test "each standing and each sample's size follows from the whole history" (
  seed: u64,
  lot_size: Small,
  stop_after: Small,
  relax_after: Small,
  old_steps: u8,
) {
  policy = Policy {
    lot_size,
    normal_sample: 1,
    tightened_sample: 2,
    wait: 0s,
    relax_after,
    stop_after,
  }

  var story = Story { state: Book.new(policy) }, dice = random.new(seed)
  for version in versions {
    story.record(:registered(Converter { version, program: version, verifier: none }))
  }

  for layout in layouts { story.convert(layout, "v1", lot_size) }
  for step in 0..120 {
    story.is_old = step < old_steps % 80
    version = versions[dice.below(2)]
    lot_count = story.state.lots.size
    lot = lot_count - dice.below(min(lot_count, 6))
    match dice.below(100) {
      0..=24 => story.convert(layouts[dice.below(2)], version, 1 + dice.below(3))
      25..=39 => story.draw(lot)
      40..=74 => story.accept(lot)
      75..=84 => story.find_fault(lot)
      85..=91 => story.lose_output(lot)
      92..=98 => story.resume(version)
      else => story.recall(version)
    }

    expect reports.list_standings(story.state).text.lines()[1..].map(line => Text(line))
      == versions.map(name => "version\t{name}\t{story.standing(name)}")
        + layouts.map(name => "layout\t{name}\t{story.standing(name)}")
  }
}
