// The commands that create a job and say which files are in it: `init`, `add` and `drop`.
import error
import glob
import io
import json
import ./events { Added, Dropped }
import ./folders { Job }
import ./journal { Journal }
import ./ledger { Ledger }
import ./locks
import ./outcome { Outcome, printable }
import ./policy { Policy }

// The journal comes last, so a job that has one is complete.
pub fn create_job(job: Job, policy: Policy) {
  if io.stat(job.originals)?.kind != :folder {
    fail error.other("{job.originals.display()} has to be the originals' folder, or a link to it")
  }

  folders.make_if_missing(job.ledger)
  var log = Journal.new(job.ledger)
  turn = locks.take_turn(job.ledger)
  if log.exists() { fail error.other("this job has been created already") }

  folders.make_if_missing(job.outputs)
  job.mark_trees()
  log.create(turn, json.encode(policy))
}

// Gives a layout to the originals that match the pattern. A file that has one already keeps it,
// unless `moves` is set and the file is still waiting to be converted.
pub fn add_files(job: Job, layout: Str, pattern: Str, moves: Bool) -> Outcome {
  var ledger = Ledger.open(job), result = Outcome.new()
  found = find_originals(job, pattern, edit result)

  turn = ledger.take_turn()
  for name in found {
    if ledger.book.is_retired(name) {
      result.warn("{name} was left out, since a file of that name has been retired")
    }
  }

  names = found.filter(name => {
    if not ledger.book.has_file(name) { return true }
    moves and ledger.book.files[name].layout != layout and ledger.book.needs_conversion(name)
  })

  // This keeps the ledger's lines to a length that other tools can read.
  for files in names.chunks(100) { ledger.record(turn, :added(Added { layout, files })) }
  ledger.commit(turn)

  result.say("added {names.size.with_noun("file", "files")} to {layout}")
  result
}

pub fn drop_file(job: Job, file: Str, by: Str, reason: Str) -> Outcome {
  // It writes to nothing but the ledger.
  claim never uses files except [
    files.read,
    io.Folder.open_to_edit,
    io.Folder.sync_all,
    io.File.sync,
    io.sync,
    Journal.append,
    Journal.replace_tail,
    locks.lock_for_removal,
    locks.lock_lines_to_read,
    locks.take_turn,
  ]

  var ledger = Ledger.open(job)
  turn = ledger.take_turn()
  ledger.record(turn, :dropped(Dropped { file, by, reason }))
  ledger.commit(turn)
  Outcome.of("{printable(file)} dropped")
}

fn find_originals(job: Job, pattern: Str, edit result: Outcome) -> List<Text> {
  wanted = glob.Pattern.read(pattern, glob.Options {}) catch e {
    fail error.other("the pattern can't be read: {e}")
  }

  trees = job.open_trees()
  var names = List<Text>(), unlisted = List<LogLine>()
  entries = trees.originals.walk(
    enter: below => below != folders.own_folder
      and wanted.may_match_inside(below)
      and may_enter(trees.originals, below, edit result),
    on_failure: (below, e) => unlisted.push(unreadable(below, e)),
  )

  for problem in take unlisted { result.warn(problem) }
  for entry in entries {
    if entry.stat.kind is :folder or not wanted.matches(entry.name) { continue }
    if entry.stat.kind is :file {
      names.push(entry.name)
    } else {
      result.warn("{entry.name} was left out, since it isn't a regular file")
    }
  }

  if names.is_empty() { result.warn("no originals match {pattern}") }
  names
}

// Says why, if the folder has to be left out.
fn may_enter(originals: io.Folder, below: Str, edit result: Outcome) -> Bool {
  is_theirs = (folders.is_marked(originals, below)
      or journal.is_kept_in(originals, below)) catch e {
    result.warn(unreadable(below, e))
    return false
  }

  if is_theirs {
    result.warn("{below} was left out, since it belongs to another job")
  }

  not is_theirs
}

// Any other failure may be the disk's, and stops the command.
fn unreadable(folder: Str, cause: io.Error) -> LogLine {
  if cause.reason is not :denied | :invalid { fail cause }
  "{folder} was left out, since it can't be read: {cause.reason}"
}
