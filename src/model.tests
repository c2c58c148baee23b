// Plays generated stories against the real program, beside a plain model of when an original may
// go. The model is written from the spec, and learns from the program only which lot a file is in
// and which files were drawn.
import server/scenarios { move_clock, power_loss, read_file, remove_file, write_file }
import ./stage {
  accept, drop_command, fail_command, head_path, letgo, ok, refused, rows, sampled_files, saved,
  with_lots,
}

with scenarios

const names: List<Text> = ["a/1", "a/2", "a/3", "a/4", "b/1", "b/2"]
const first_lots: List<Int> = [1, 1, 1, 1, 2, 2]

// A step picks a file, and acts on it or on its lot.
type Pick = Int where 0 <= it < 6

type Step =
  | draw(Pick)
  | inspect(Pick)
  | find_fault(Pick)
  | find_fault_in_first_lot(Pick)
  | recall(Pick)
  | resume(Pick)
  | edit_output(Pick)
  | lose_output(Pick)
  | amend_original(Pick)
  | drop(Pick)
  | add_again(Pick)
  | convert_again
  | check
  | next_day
  | retire

type Steps = List<Step> where it.size <= 14

data ModelLot { version: Int, sample: List<Text>? = none, accepted_on: Int? = none }

fn ModelLot.reopen(edit self) { self = ModelLot { version: @version } }

// No version has more than two lots, so none is eased, and 3 never stops one.
type StopAfter = Int where 1 <= it <= 3

type Model {
  stop_after: StopAfter,
  lots: List<ModelLot> = [ModelLot { version: 1 }, ModelLot { version: 1 }],
  lot_of: List<Int?> = [1, 1, 1, 1, 2, 2],  // none once the file has been sent back or retired
  originals: List<Text> = ["one", "two", "three", "four", "five", "six"],
  owed: Set<Text> = Set(),             // drawn or failed, and not passed since
  faults: Set<(Int, Pick)> = Set(),    // each lot and file that has failed
  failed_lots: Map<Int, Int> = Map(),  // for each version, since it was last resumed
  recalled: Set<Int> = Set(),
  version: Int = 1,
  day: Int = 0,
  retired: Set<Text> = Set(),
  listed: List<Text> = names,  // the files that are in the job, in order
}

fn pick_of(name: Str) -> Int { names.find(name) else panic("{name} was never added") }

fn Model.take_step(edit self, step: Step, step_number: Int) {
  match step {
    :draw(pick) => { _ = @draw(@lot_of[pick] else return) }
    :inspect(pick) => @inspect(@lot_of[pick] else return)
    :find_fault(pick) => @find_fault(@lot_of[pick] else return, pick)
    :find_fault_in_first_lot(pick) => @find_fault(first_lots[pick], pick)
    :recall(pick) => @recall(@lots[(@lot_of[pick] else return) - 1].version)
    :resume(pick) => @resume(@lots[(@lot_of[pick] else first_lots[pick]) - 1].version)
    :edit_output(pick) => if @send_back(pick) {
      write_file("job/outputs/{names[pick]}.up", "edit {step_number}")
    }
    :lose_output(pick) => if @send_back(pick) { remove_file("job/outputs/{names[pick]}.up") }
    :amend_original(pick) => if @send_back(pick) {
      @originals[pick] = "amendment {step_number}"
      write_file("job/originals/{names[pick]}", @originals[pick])
    }
    :drop(pick) => @drop_file(pick)
    :add_again(pick) => @add_again(names[pick])
    :convert_again => @convert_again()
    :check => { _ = letgo("check") }
    :next_day => {
      move_clock(24h)
      @day += 1
    }
    :retire => @retire()
  }
}

// Returns false if the file isn't in a lot.
fn Model.send_back(edit self, pick: Pick) -> Bool {
  lot = @lot_of[pick] else return false
  @lots[lot - 1].reopen()
  @lot_of[pick] = none
  true
}

fn Model.drop_file(edit self, pick: Pick) {
  _ = letgo("check")  // An edited output only waits once it has been noticed.
  name = names[pick]
  if not @listed.has(name) {
    expect refused(drop_command(name)) == "the ledger has no such file"
  } else if @lot_of[pick] is not none or @retired.has(name) {
    expect refused(drop_command(name)) == "only a waiting file can be dropped"
  } else {
    expect ok(drop_command(name)) == "{name} dropped\n"
    @listed.retain(other => other != name)
  }
}

fn Model.add_again(edit self, name: Text) {
  _ = letgo("add {name[..1]} {name}")
  @listed.push_unique(name)
}

fn Model.is_stopped(self, version: Int) -> Bool {
  not @recalled.has(version) and (@failed_lots.get(version) else 0) >= @stop_after
}

fn Model.resume(edit self, version: Int) {
  result = letgo("resume v{version} --by ann --reason scans")
  expect result.exit_code == if @is_stopped(version) { 0 } else { 1 }
  if @is_stopped(version) { @failed_lots[version] = 0 }
}

// Returns none if the lot is stopped.
fn Model.draw(edit self, lot: Int) -> List<Text>? {
  if @is_stopped(@lots[lot - 1].version) {
    expect refused("sample {lot}").contains("stopped")
    return none
  }

  _ = letgo("sample {lot}")  // This reports any edits.
  shown = sampled_files(lot)
  if @lots[lot - 1].sample is some(saved) {
    expect shown == saved
  } else {
    for at, name in names {
      if @lot_of[at] != lot {
        expect not shown.has(name)
      } else if @owed.has(name) {
        expect shown.has(name)
      }
    }

    @lots[lot - 1].sample = shown
    @owed.extend(shown)
  }

  shown
}

fn Model.inspect(edit self, lot: Int) {
  drawn = @draw(lot) else return
  for name in drawn { @owed.swap_remove(name) }
  accept(lot)
  @lots[lot - 1].accepted_on = @lots[lot - 1].accepted_on else @day
}

fn Model.recall(edit self, version: Int) {
  _ = ok("recall v{version} --by ann --reason notice")
  @recalled.add(version)
  for edit place in @lot_of {
    if place is some(lot) and @lots[lot - 1].version == version { place = none }
  }
}

fn Model.find_fault(edit self, lot: Int, pick: Pick) {
  _ = ok(fail_command(lot, names[pick]))
  if not @faults.add((lot, pick)) { return }

  @owed.add(names[pick])
  if @lot_of[pick] is some(present) { @lots[present - 1].reopen() }
  version = @lots[lot - 1].version
  if @faults.count(fault => fault.0 == lot) == 1 { @failed_lots.increment(version) }
  for edit related in @lots {
    if related.version == version { related.reopen() }
  }

  for edit place in @lot_of {
    if place == lot { place = none }
  }
}

fn Model.convert_again(edit self) {
  _ = letgo("check")  // An edited output only waits once it has been noticed.
  @version += 1
  write_file("good", "release {@version}")  // The last one may have been recalled.
  for layout in ["a", "b"] {
    if @listed.any(name => name.starts_with(layout)) {
      _ = ok("convert {layout} --version v{@version} --run ./good")
    }
  }

  for row in rows("ledger") {
    at = pick_of(row[0])
    if @retired.has(row[0]) or @lot_of[at] is not none { continue }
    lot = row[2].to_int() else panic("{row[0]} wasn't converted again")
    while lot > @lots.size { @lots.push(ModelLot { version: @version }) }
    @lot_of[at] = lot
  }
}

fn Model.retire(edit self) {
  _ = letgo("retire")
  for at, name in names {
    if @lot_of[at] is some(lot)
        and @lots[lot - 1].accepted_on is some(day)
        and day < @day
        and not @is_stopped(@lots[lot - 1].version) {
      @retired.add(name)
      @lot_of[at] = none
    }
  }
}

// After each step, head.json is put back as it was `head_age` steps before, which changes nothing.
test "exactly the originals that the model lets go are removed" (
  steps: Steps,
  head_age: Pick,
  stop_after: StopAfter,
) {
  set_time_limit(120s)
  with_lots(options: "--stop-after {stop_after}", () => {
    var model = Model { stop_after }, heads: List<Text> = [saved(head_path)]

    // Each story starts with something at stake, and ends with a chance to get it wrong.
    story: List<Step> = [Step.inspect(0), Step.inspect(4)] + steps + [Step.next_day, Step.retire]
    for step_number, step in story {
      model.take_step(step, step_number)
      power_loss()
      heads.push(saved(head_path))
      write_file(head_path, heads.last_items(head_age + 1)[0])
      listing = rows("ledger")
      expect listing.map(row => row[0]) == model.listed
      for row in listing { expect model.retired.has(row[0]) == (row[3] == "retired") }
      for at, name in names {
        is_gone = read_file("job/originals/{name}") is none
        expect is_gone == model.retired.has(name)
        if is_gone {
          expect read_file("job/outputs/{name}.up") == model.originals[at].upper_ascii()
        }
      }
    }
  })
}
