// Lets `retire` see that a failure or a recall is waiting to be recorded.
//
// A notice is a shared lock on a folder. So any number can be up at once, each goes when its
// command ends or is killed, and there's no file for anyone to remove.
import io
import ./folders { Job, own_folder }

pub type Notice { locks: List<io.Lock> }

// The ledger's folder may be replaced, and not everyone who records a failure can open the other.
fn boards(job: Job) -> List<Path> { ["{job.ledger}/", "{job.originals}/{own_folder}/"] }

// The notice is up until it's dropped. A failure is still worth recording if it can't have one.
pub fn post(job: Job) -> Notice {
  var locks = List<io.Lock>()
  for board in boards(job) {
    locks.push(io.lock(board, shared: true) catch _ { continue })
  }

  Notice { locks }
}

// Returns false if a notice is still up after that long.
pub fn are_down(job: Job, wait: Duration) -> Bool {
  for board in boards(job) {
    _lock = io.lock(board, wait) catch e {
      if e.reason is :busy { return false }
      if e.reason is :missing { continue }
      fail e
    }
  }

  true
}
