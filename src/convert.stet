// The convert command. It works in batches, and each is saved before the next begins, so an
// interrupted run loses one batch at most. Other commands can run meanwhile.
import codec
import error
import io
import system
import tasks
import ./audit
import ./book { Bar, Book }
import ./converter { Draft, Programs, Unconvertible }
import ./events { Converted, Converter, NotConverted }
import ./folders { Job, Trees, own_folder }
import ./ledger { Ledger }
import ./locks { Turn }
import ./outcome { Outcome }
import ./refusals { Refusal }
import ./rules
import ./work

const superseded_folder = "{own_folder}/superseded"

// A batch has this many files for each converter that runs at once, to share the cost of the syncs.
const files_per_worker = 16

pub type Workers = Int where 1 <= it <= 1024, "has to be from 1 to 1024"

type Attempt = made(Draft) | failed(Unconvertible)

type Run {
  ledger: Ledger,
  trees: Trees,
  layout: Text,
  programs: Programs,
  workers: Workers,
  rank_limit: Int = 0,  // the files from this rank on were added after the run began
  tried: Int = 0,
  converted: Int = 0,
  result: Outcome = Outcome.new(),
}

pub fn convert_layout(job: Job, layout: Str, programs: Programs, workers: Workers) -> Outcome {
  var run = Run { ledger: Ledger.open(job), trees: job.open_trees(), layout, programs, workers }
  _lock = locks.lock_for_convert(job)
  names = run.begin()
  _ = work.discard(run.trees.outputs, work.folder)
  for batch in names.chunks(workers * files_per_worker) {
    // A converter that outlived a killed run can't write to names that it never heard.
    folder = "{work.folder}/{codec.hex(Random.bytes(8))}"
    run.convert_batch(batch, folder)
    _ = work.discard(run.trees.outputs, folder)
  }

  // That's in no run's way, so it doesn't change the exit code.
  if not work.discard(run.trees.outputs, work.folder, durable: true) {
    Log.line(
      "letgo: {run.trees.path_to(work.folder).display()} has something that this user can't remove"
    )
  }

  run.result.say(
    "converted {run.converted.with_commas()} of {run.tried.with_noun("file", "files")}"
  )
  take run.result
}

// Ties the version to its programs, and returns the files to convert.
fn Run.begin(edit self) -> List<Text> {
  identity = @programs.identify()
  turn = @ledger.take_turn()
  added = @ledger.book.file_names()
  if not added.any(name => @ledger.book.files[name].layout == @layout) {
    fail error.other("no files have the layout {@layout}")
  }

  refuse_if_barred(@ledger.book, identity)
  if @ledger.book.converters.get(identity.version) != identity {
    @ledger.record(turn, :registered(identity))
  }

  // An original that can't be looked at stays lost, and is for `check` to report.
  for name in @ledger.book.lost.keys() {
    _ = audit.look_for_original(edit @ledger, turn, @trees, name) catch io.Error(_) { continue }
  }

  @ledger.commit(turn)

  @rank_limit = @ledger.book.next_rank
  var names = List<Text>(), barred = 0
  for name in added {
    match @ledger.book.conversion_refusal(name, @layout, identity.version) {
      none => names.push(name)
      some(:rejected_before) => barred += 1
      some(_) => {}
    }
  }

  if barred > 0 {
    @result.warn(
      "skipped {barred} from this version's rejected lots, which another version has to convert"
    )
  }

  names
}

fn refuse_if_barred(state: Book, identity: Converter) {
  if state.bar_on(identity) is some(bar) { fail error.other(describe(bar)) }
}

fn describe(bar: Bar) -> LogLine {
  match bar {
    :stopped(version, is_recalled_too) => {
      also: LogLine = if is_recalled_too {
        ", and this converter has been recalled as well"
      } else {
        ""
      }

      "{version} is stopped, which bars its name and its converter{also}"
    }
    :recalled_program(version) =>
      "this is the converter of {version}, and that version has been recalled"
    :recalled_name => Refusal.recalled.message
  }
}

// Whether the file has been dropped since the run began, even if it has been added again.
fn Run.was_dropped(self, name: Str) -> Bool {
  not @ledger.book.has_file(name) or @ledger.book.files[name].rank >= @rank_limit
}

fn Run.convert_batch(edit self, chosen: [Text], folder: Str) {
  proved require folder.starts_with(work.folder)

  names = chosen.filter(name => not @was_dropped(name))
  attempts = @make_drafts(names, folder)
  identity = @programs.identify()
  turn = @ledger.take_turn()
  if @ledger.book.converters.get(@programs.version) != identity {
    fail error.other("the converter or the verifier was changed during the run")
  }

  refuse_if_barred(@ledger.book, identity)

  were_lost = names.filter(name => @ledger.book.lost.has(name))
  var placed = List<Text>()
  for at, name in names {
    invariant not rules.runs_recalled_program(@ledger.book, @programs.version)

    // Another command may have had a turn since these files were chosen.
    if @was_dropped(name) { continue }
    @tried += 1
    if @ledger.book.conversion_refusal(name, @layout, @programs.version) is some(refusal) {
      @result.warn("{name} wasn't converted: {refusal.message}")
      continue
    }

    match attempts[at] {
      :made(draft) => if @place(turn, name, draft) {
        placed.push(@ledger.book.policy.output_of(name))
      }
      :failed(failure) => @record_failure(turn, name, failure.reason)
    }
  }

  // The ledger mustn't name an output that a power failure could still take away.
  folders.sync_with_parents(@trees.outputs, placed)
  @ledger.commit(turn)
  @converted += placed.size

  // A check may have found an original missing since it was copied.
  for name in were_lost {
    number = @ledger.book.current_lot(name) else continue
    _ = audit.check_files(edit @ledger, turn, @trees, number, [name], edit @result)
  }
}

fn Run.make_drafts(self, names: [Text], folder: Str) -> List<Attempt> {
  proved require folder.starts_with(work.folder)

  @trees.outputs.make_folders(work.folder, mode: 0o700, durable: false)
  tasks.map_index(names.size, max_tasks: @workers, at => {
    scratch = work.Scratch.new("{folder}/{at}", names[at], @ledger.book.policy.suffix)
    Attempt.made(@programs.make_draft(@trees, names[at], scratch)) catch Unconvertible(failure) {
      Attempt.failed(failure)
    }
  })
}

// Moves a draft to its place among the outputs. Returns false if that name can't be used.
fn Run.place(edit self, turn: Turn, name: Str, draft: Draft) -> Bool {
  // The ledger would refuse a recalled program's output, but only once it had been moved.
  proved require not rules.runs_recalled_program(@ledger.book, @programs.version)

  // A dropped file gets no output, and its earlier one isn't set aside.
  proved require not @ledger.book.dropped.has(name)

  claim rules.keeps_versions(old @ledger.book, @ledger.book)

  move_into_place(@trees.outputs, draft.path, @ledger.book.policy.output_of(name)) catch e {
    if e.reason is not :exists | :not_folder | :link | :denied | :invalid { fail e }
    @record_failure(turn, name, "the output's name can't be used: {e.reason}")
    return false
  }

  @ledger.record(turn, :converted(Converted {
    file: name,
    layout: @layout,
    version: @programs.version,
    lot: @ledger.book.lot_to_fill(@layout, @programs.version),
    original: draft.original,
    output: draft.output,
  }))

  true
}

// An earlier output is set aside and not replaced. It may be evidence of a converter's fault, or
// the only good copy of an original that has since been damaged.
fn move_into_place(outputs: io.Folder, draft: Str, target: Str) {
  if outputs.stat(target) is some(earlier) and earlier.kind is not :folder {
    var copies = 1
    while outputs.exists("{superseded_folder}/{copies}/{target}") { copies += 1 }
    kept = "{superseded_folder}/{copies}/{target}"
    outputs.make_folders(folders.parent_of(kept))
    outputs.rename_new(target, kept)
  }

  parent = folders.parent_of(target)
  if not parent.is_empty() { outputs.make_folders(parent, durable: false) }
  outputs.rename_new(draft, target, durable: false)
}

fn Run.record_failure(edit self, turn: Turn, name: Str, reason: Str) {
  claim rules.keeps_versions(old @ledger.book, @ledger.book)

  // An original that can't be looked at isn't known to be missing.
  is_there = audit.look_for_original(edit @ledger, turn, @trees, name) catch io.Error(_) { true }
  if is_there {
    @ledger.record(turn, :not_converted(NotConverted {
      file: name,
      version: @programs.version,
      reason,
    }))
  }

  @result.warn("{name} wasn't converted: {system.unquoted_line(reason)}")
}
