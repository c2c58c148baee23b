// Creating a job, and telling it which files to convert.
import error
import io
import json
import ./folders { Job }
import ./journal { Journal }
import ./policy { Policy }

// The journal comes last, so a job that has one is complete.
pub fn create_job(job: Job, policy: Policy) {
  if io.stat(job.originals)?.kind != :folder {
    fail error.other("{job.originals.display()} has to be the originals' folder, or a link to it")
  }

  folders.make_if_missing(job.ledger)
  var log = Journal.new(job.ledger)
  turn = log.take_turn()
  if log.exists() { fail error.other("this job has been created already") }

  folders.make_if_missing(job.outputs)
  job.mark_trees()
  log.create(turn, json.encode(policy))
}
