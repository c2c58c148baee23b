// Plays generated stories against the real program, beside a plain model of when an original may
// go. The model is written from the spec, and learns from the program only which lot a file is in.
import server/scenarios { move_clock, power_loss, read_file, write_file }
import ./stage { accept, fail_command, letgo, ok, rows, with_lots }

with scenarios

const names: List<Text> = ["a/1", "a/2", "a/3", "a/4", "b/1", "b/2"]

// A step picks a file, and acts on it or on its lot.
type Pick = Int where 0 <= it < 6

type Step =
  | inspect(Pick)
  | find_fault(Pick)
  | edit_output(Pick)
  | convert_again
  | check
  | next_day
  | retire

type Steps = List<Step> where it.size <= 14

data ModelLot { version: Int, accepted_on: Int? = none }

type Model {
  lots: List<ModelLot> = [ModelLot { version: 1 }, ModelLot { version: 1 }],
  lot_of: List<Int?> = [1, 1, 1, 1, 2, 2],  // none once the file has been sent back or retired
  version: Int = 1,
  day: Int = 0,
  retired: Set<Text> = Set(),
}

fn Model.take_step(edit self, step: Step, step_number: Int) {
  match step {
    :inspect(pick) => @inspect(@lot_of[pick] else return)
    :find_fault(pick) => @find_fault(@lot_of[pick] else return, names[pick])
    :edit_output(pick) => {
      lot = @lot_of[pick] else return
      write_file("job/outputs/{names[pick]}.up", "edit {step_number}")
      @lots[lot - 1].accepted_on = none
      @lot_of[pick] = none
    }
    :convert_again => @convert_again()
    :check => { _ = letgo("check") }
    :next_day => {
      move_clock(24h)
      @day += 1
    }
    :retire => @retire()
  }
}

fn Model.inspect(edit self, lot: Int) {
  _ = letgo("sample {lot}")  // This reports any edits.
  accept(lot)
  @lots[lot - 1].accepted_on = @lots[lot - 1].accepted_on else @day
}

fn Model.find_fault(edit self, lot: Int, name: Str) {
  _ = ok(fail_command(lot, name))
  version = @lots[lot - 1].version
  for edit related in @lots {
    if related.version == version { related.accepted_on = none }
  }

  for edit place in @lot_of {
    if place == lot { place = none }
  }
}

fn Model.convert_again(edit self) {
  _ = letgo("check")  // An edited output only waits once it has been noticed.
  @version += 1
  for layout in ["a", "b"] {
    _ = ok("convert {layout} --version v{@version} --run ./good")
  }

  for at, row in rows("ledger") {
    if @retired.has(row[0]) or @lot_of[at] is not none { continue }
    lot = row[2].to_int() else panic("{row[0]} wasn't converted again")
    if lot > @lots.size { @lots.push(ModelLot { version: @version }) }
    @lot_of[at] = lot
  }
}

fn Model.retire(edit self) {
  _ = letgo("retire")
  for at, name in names {
    if @lot_of[at] is some(lot) and @lots[lot - 1].accepted_on is some(day) and day < @day {
      @retired.add(name)
      @lot_of[at] = none
    }
  }
}

test "exactly the originals that the model lets go are removed" (steps: Steps) {
  set_time_limit(120s)
  with_lots(() => {
    var model = Model {}

    // Each story starts with something at stake, and ends with a chance to get it wrong.
    story: List<Step> = [Step.inspect(0), Step.inspect(4)] + steps + [Step.next_day, Step.retire]
    for step_number, step in story {
      model.take_step(step, step_number)
      power_loss()
      for row in rows("ledger") {
        is_gone = read_file("job/originals/{row[0]}") is none
        expect is_gone == model.retired.has(row[0]) and is_gone == (row[3] == "retired")
      }
    }
  })
}
