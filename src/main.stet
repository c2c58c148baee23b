// letgo JOB COMMAND
//
// Reads the command line, runs one command, and turns its failure into an exit code.
import cli
import error
import file_details
import io
import system
import ./audit
import ./convert { Workers }
import ./converter { Programs }
import ./digests
import ./folders { Job }
import ./inspect { SampleName }
import ./journal { Damaged }
import ./ledger
import ./locks { LostTurn }
import ./outcome { Outcome }
import ./policy { Count, Policy, Suffix }
import ./refusals { Refusal }
import ./reports
import ./retire
import ./setup

// Only one function removes a single file, and only the work folder is removed as a whole.
claim never uses io.Folder.remove except [retire.remove_original]
claim before io.Folder.remove_tree(_, path, _) { path.starts_with(".letgo/work") }

// No mode is changed outside that folder.
claim before file_details.set_metadata<io.Folder>(_, path, _, _, _, _, _) {
  path.starts_with(".letgo/work")
}

// Nothing else changes a file, and the one function that moves any never replaces another.
claim never uses io.Folder.rename_new except [convert.move_into_place]

claim never uses files except [
  files.read,
  file_details.set_metadata,
  io.File.sync,
  io.Folder.create_new,
  io.Folder.make_folders,
  io.Folder.open_to_edit,
  io.Folder.remove,
  io.Folder.remove_tree,
  io.Folder.rename_new,
  io.Folder.sync_all,
  io.sync,
  converter.Programs.run,
  digests.copy_file,
  folders.Job.mark_trees,
  folders.make_if_missing,
  journal.Journal.append,
  journal.Journal.replace_tail,
  locks.are_notices_down,
  locks.lock_for_convert,
  locks.lock_for_removal,
  locks.lock_lines_to_read,
  locks.post_notice,
  locks.take_turn,
]

// Converts records in lots, and removes the originals of those that pass a random inspection.
data Options {
  job: cli.File,  // the folder that holds originals, outputs and ledger
  command: Action,
}

Options is cli.Cli { job as "JOB", command as "COMMAND" }

type Action =
  | init(Init)  // start a job for the files in JOB/originals
  | add(layout: Label, pattern: Text, Add)  // give a layout to the originals that match a pattern
  | drop(file: Text, Drop)  // take a waiting file out of the job
  | convert(layout: Label, Convert)  // convert a layout's waiting files
  | sample(lot: Int)  // show a lot's sample, and draw it if there's none
  | pass(sample: SampleName, file: Text, Pass)  // record that a sampled file's output is right
  | fail(lot: Int, file: Text, Fault)  // record that an output is wrong, sampled or not
  | recall(version: Label, Fault)  // reject all of a faulty converter's lots
  | resume(version: Label, Resume)  // let a stopped version go on, with tightened samples
  | check  // compare the files with the ledger, and reopen the lots that have changed
  | retire(Retire)  // remove the originals of the accepted lots whose wait is over
  | lots  // list each lot's stage
  | ledger  // list each file's position
  | standing  // list how each version and each layout is being sampled

type Label = Text
  where it.size > 0 and it.bytes.all(byte => '!' <= byte <= '~'), "has to be one word, in ASCII"

data Init {
  suffix: Suffix = "",           // added to an original's name to name its output
  lot_size: Count = 500,         // the most files in a lot
  sample: Count = 20,            // how many files to draw from a lot
  tightened_sample: Count = 50,  // how many to draw after a related failure
  wait: Duration = 720h,         // from a lot's acceptance to the removal of its originals
  relax_after: Count = 5,        // how many accepted lots end tightened sampling
  stop_after: Count = 3,         // how many failed lots stop a version
}
  where sample < tightened_sample, "--tightened-sample has to be more than --sample",
    wait >= 0s, "--wait can't be negative"

Init is cli.Cli

data Add {
  move: Bool,  // also take the files that are waiting under another layout
}

Add is cli.Cli

data Drop {
  by: Words,      // who has decided
  reason: Words,  // why the file doesn't belong
}

Drop is cli.Cli {
  by as "--by NAME"
  reason as "--reason TEXT"
}

data Convert {
  version: Label,           // your name for this converter, such as acme-1.4
  run: cli.File,            // the converter, which is run as PROGRAM INPUT OUTPUT
  verify: cli.File?,        // is run in the same way, and exits with 0 if the output is sound
  jobs: Workers = 2,        // how many files to convert at once
  timeout: Duration = 10m,  // the time limit for each run of a program
}
  where timeout > 0s, "--timeout has to be more than 0",
    is_path(run) and is_path(verify else run), "name a program by its path, as in ./convert"

// A program is hashed as well as run, so it can't be left to a search of PATH.
fn is_path(program: cli.File) -> Bool { program.text().contains("/") }

Convert is cli.Cli {
  version as "--version NAME"
  run as "--run PROGRAM"
  verify as "--verify PROGRAM"
}

type Words = Text
  where not it.is_blank() and it.bytes.all(byte => byte >= ' '), "has to be one line of text"

data Pass {
  by: Words,  // the inspector
}

Pass is cli.Cli { by as "--by NAME" }

// The options of both `fail` and `recall`.
data Fault {
  by: Words,      // the inspector
  reason: Words,  // what's wrong
}

Fault is cli.Cli {
  by as "--by NAME"
  reason as "--reason TEXT"
}

data Resume {
  by: Words,      // who has decided
  reason: Words,  // why the version can be trusted
}

Resume is cli.Cli {
  by as "--by NAME"
  reason as "--reason TEXT"
}

data Retire {
  dry_run: Bool,  // only list the lots that are due
}

Retire is cli.Cli

fn run(job: Job, action: Action) -> Outcome {
  match action {
    :init(Init { suffix, lot_size, sample, tightened_sample, wait, relax_after, stop_after }) => {
      setup.create_job(job, Policy {
        suffix,
        lot_size,
        normal_sample: sample,
        tightened_sample,
        wait,
        relax_after,
        stop_after,
      })

      Outcome.new()
    }
    :add(layout, pattern, add) => setup.add_files(job, layout, pattern, add.move)
    :drop(file, options) => setup.drop_file(job, file, options.by, options.reason)
    :convert(layout, options) => {
      programs = Programs {
        version: options.version,
        converter: options.run.path(),
        verifier: options.verify?.path(),
        timeout: options.timeout,
      }

      convert.convert_layout(job, layout, programs, options.jobs)
    }
    :sample(lot) => inspect.show_sample(job, lot)
    :pass(sample, file, options) => inspect.pass_file(job, sample, file, options.by)
    :fail(lot, file, Fault { by, reason }) => {
      _notice = locks.post_notice(job)
      locks.retry_after_lost_turns(() => inspect.fail_file(job, lot, file, by, reason))
    }
    :recall(version, Fault { by, reason }) => {
      _notice = locks.post_notice(job)
      locks.retry_after_lost_turns(() => inspect.recall_version(job, version, by, reason))
    }
    :resume(version, options) => inspect.resume_version(job, version, options.by, options.reason)
    :check => audit.check_all(job)
    :retire(options) => retire.retire_due_lots(job, options.dry_run)
    :lots => reports.list_lots(ledger.read_book(job))
    :ledger => reports.list_files(ledger.read_book(job))
    :standing => reports.list_standings(ledger.read_book(job))
  }
}

fn main() -> u8 {
  options = cli.read<Options>("letgo") catch e { return cli.report(e) }
  result = run(Job.at(options.job.path()), options.command) catch e {
    return match e {
      Refusal(refusal) => io.report(1, "letgo: {refusal.message}")
      error.Error(refusal) => io.report(1, "letgo: {refusal.reason}")
      LostTurn(_) =>
        io.report(1, "letgo: the ledger or its lock was replaced meanwhile, so run this again")
      io.Error(cause) => io.report(3, "letgo: {cause}")
      Damaged(damage) => io.report(3, "letgo: {damage}")
    }
  }

  for problem in result.problems { Log.line("letgo: {problem}") }

  // A name that isn't UTF-8 is printed as it is on the disk, so that it can be passed back.
  io.with_stdout(print => print(system.raw_name_bytes(result.text))) catch e {
    return io.report(3, "letgo: the output is incomplete: {e}")
  }

  if result.problems.is_empty() { 0 } else { 1 }
}
