// letgo JOB COMMAND
//
// Reads the command line, runs one command, and turns its failure into an exit code.
import cli
import error
import io
import ./folders { Job }
import ./journal { Damaged }
import ./policy { Count, Policy }
import ./setup

// Converts records in lots, and removes the originals of those that pass a random inspection.
data Options {
  job: cli.File,  // the folder that holds originals, outputs and ledger
  command: Action,
}

Options is cli.Cli { job as "JOB", command as "COMMAND" }

type Action =
  | init(Init)  // start a job for the files in JOB/originals

data Init {
  lot_size: Count = 500,         // the most files in a lot
  sample: Count = 20,            // how many files to draw from a lot
  tightened_sample: Count = 50,  // how many to draw after a related failure
  wait: Duration = 720h,         // from a lot's acceptance to the removal of its originals
}
  where sample < tightened_sample, "--tightened-sample has to be more than --sample",
    wait >= 0s, "--wait can't be negative"

Init is cli.Cli

fn run(job: Job, action: Action) {
  match action {
    :init(Init { lot_size, sample, tightened_sample, wait }) =>
      setup.create_job(job, Policy { lot_size, normal_sample: sample, tightened_sample, wait })
  }
}

fn main() -> u8 {
  options = cli.read<Options>("letgo") catch e { return cli.report(e) }
  run(Job.at(options.job.path()), options.command) catch e {
    return match e {
      error.Error(refusal) => io.report(1, "letgo: {refusal.reason}")
      io.Error(cause) => io.report(3, "letgo: {cause}")
      Damaged(damage) => io.report(3, "letgo: {damage}")
    }
  }

  0
}
