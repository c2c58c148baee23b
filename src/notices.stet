// Lets `retire` see that a failure or a recall is waiting to be recorded.
//
// A notice is a shared lock on a folder. So any number can be up at once, each goes when its
// command ends or is killed, and there's no file for anyone to remove.
import io
import ./folders { Job }

pub type Notice { lock: io.Lock? }

fn board(job: Job) -> Path { "{job.ledger}/" }

// The notice is up until it's dropped. A failure is still worth recording if it can't have one.
pub fn post(job: Job) -> Notice {
  Notice { lock: io.lock(board(job), shared: true) catch io.Error(_) { none } }
}

// Returns false if a notice is still up after that long.
pub fn are_down(job: Job, wait: Duration) -> Bool {
  _lock = io.lock(board(job), wait) catch io.Error { reason: :busy, .. } { return false }
  true
}
