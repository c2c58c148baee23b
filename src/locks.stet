// Every lock that this program takes. Each is held until its value is dropped, or until its command
// ends or is killed. A command takes those that it needs in this order:
//
// 1. A notice, which tells `retire` that a failure or a recall is waiting. It's a shared lock on
//    ledger/ and on originals/.letgo/, which `fail` and `recall` hold from start to end.
// 2. ledger/convert.lock, which a `convert` holds to its end, so that it has the work folder to
//    itself. Nobody waits for this one.
// 3. ledger/gate.lock, which is held by whoever has the next turn, until they get it.
// 4. ledger/turn.lock, which is the turn: the right to add to the ledger, and to act on what it
//    says. A long command takes a turn for each lot or batch, so that others can come between.
// 5. The removal's lock, on outputs/.letgo/, which is held while a lot's originals are removed, and
//    while a removal that was interrupted is settled.
// 6. ledger/events.jsonl, which is locked while a batch is written, and shared while what lies
//    beyond the head is read.
//
// The last two are there because a turn can be lost: someone may remove turn.lock, or put another
// folder in the ledger's place.
//
// Nobody waits for a lock while holding a later one. `retire` looks at the notices during its turn,
// but gives that up before it waits for them.
import error
import io
import ./folders { Job, Trees, own_folder }

// Any number of notices can be up at once, and there's no file for anyone to remove.
pub type Notice { locks: List<io.Lock> }

// The ledger's folder may be replaced, and not everyone who records a failure can open the other.
fn notice_boards(job: Job) -> List<Path> { ["{job.ledger}/", "{job.originals}/{own_folder}/"] }

// A failure is still worth recording if it can't have a notice.
pub fn post_notice(job: Job) -> Notice {
  var locks = List<io.Lock>()
  for board in notice_boards(job) {
    locks.push(io.lock(board, shared: true) catch _ { continue })
  }

  Notice { locks }
}

// Returns false if a notice is still up after that long.
pub fn are_notices_down(job: Job, wait: Duration) -> Bool {
  for board in notice_boards(job) {
    _lock = io.lock(board, wait) catch e {
      if e.reason is :busy { return false }
      if e.reason is :missing { continue }
      fail e
    }
  }

  true
}

pub fn lock_for_convert(job: Job) -> io.File {
  lock_file("{job.ledger}/convert.lock", 0s) catch io.Error { reason: :busy, .. } {
    fail error.other("another convert is running")
  }
}

// `io.lock` would make a file that only this user can open, and shut out the other inspectors.
fn lock_file(path: Path, wait: Duration = forever) -> io.File {
  file = io.open_to_write(path, durable: false)
  file.lock(wait)
  file
}

const turn_lock = "turn.lock"

// All of a turn's writes go to the folder that it began in, so that no other gets a head without
// its lines.
pub type Turn { pub readonly folder: io.Folder, lock: io.File, path: Path }

// Another run may have had a turn during this one's. What it was writing may not have been saved.
pub data LostTurn {}

pub fn take_turn(ledger: Path) -> Turn {
  // Locks aren't fair, so a run that takes many turns could keep an inspector waiting. Whoever
  // is next holds the gate, which keeps the current run from going again first.
  _gate = lock_file("{ledger}/gate.lock")
  loop {
    folder = io.Folder.open_to_edit(ledger)
    lock = folder.open_to_write(turn_lock, durable: false)
    lock.lock()
    turn = Turn { folder, lock, path: ledger }
    if turn.is_held() { return turn }
  }
}

fn Turn.is_held(self) -> Bool {
  are_same(io.stat(@path), @folder.stat()) and are_same(@folder.stat(turn_lock), @lock.stat())
}

fn are_same(named: io.Stat?, opened: io.Stat?) -> Bool {
  named is some(a) and opened is some(b) and a.is_same_file(b)
}

pub fn Turn.confirm(self) {
  if not @is_held() { fail LostTurn {} }
}

// Starts a command again for as long as it loses its turn. Repeating it has to change nothing.
pub fn retry_after_lost_turns<R, E>(command: fn() -> R fails E | LostTurn) -> R {
  loop {
    return command() catch LostTurn(_) { continue }
  }
}

// It's not among the ledger's files, so it holds whatever is done to those.
pub fn lock_for_removal(trees: Trees) -> io.Lock { trees.outputs.subfolder(own_folder).lock() }

// Opens the ledger's lines, which are locked until they're closed.
pub fn lock_lines_to_write(turn: Turn, name: Str) -> io.Appender {
  turn.confirm()
  turn.folder.open_appender(name)
}

// Waits for a batch that's being written. It needs no turn, and lasts until the file is closed.
pub fn lock_lines_to_read(lines: io.File) { lines.lock(shared: true) }
