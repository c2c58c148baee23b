// Keeps a Book in step with the journal on the disk.
//
// A command takes a turn, records events, and commits them. It mustn't report or act on an event
// before that commit has returned, and has to stop if a commit fails.
import error
import json
import ./book { Book }
import ./events { Entry, Event }
import ./folders { Job }
import ./journal { Damaged, Journal, Turn }
import ./policy { Policy }
import ./refusals { Refusal }

pub type Ledger {
  pub readonly job: Job,
  pub readonly book: Book,
  log: Journal,
  uncommitted: Text = "",
}

// Reads the ledger without holding up other runs, which matters since it may be long.
pub fn Ledger.open(job: Job) -> Ledger {
  var log = Journal.new(job.ledger)
  if not log.exists() {
    fail error.other("there's no ledger in {job.ledger.display()}")
  }

  var replayed: Book? = none
  log.read_on(line => {
    if edit replayed is some(state) {
      replay(edit state, line)
    } else {
      replayed = Book.new(json.decode_saved<Policy>(line) catch _ { fail unreadable() })
    }
  })

  Ledger { job, book: take replayed else fail unreadable(), log }
}

fn replay(edit state: Book, line: [u8]) {
  entry = json.decode_saved<Entry>(line) catch _ { fail unreadable() }
  state.apply(entry.event, entry.at) catch Refusal(refusal) {
    fail Damaged { reason: "an event breaks the rules: {refusal.message}" }
  }
}

fn unreadable() -> Damaged {
  Damaged { reason: "events.jsonl has a line that can't be read" }
}

// Waits for the other runs, and reads what they've added. They then wait until the Turn is dropped.
pub fn Ledger.take_turn(edit self) -> Turn {
  require @uncommitted.is_empty()

  turn = @log.take_turn()
  @log.read_on(line => replay(edit @book, line))
  turn
}

pub fn Ledger.record(edit self, _turn: Turn, take event: Event) {
  entry = Entry { at: Clock.now(), event }
  @book.apply(entry.event, entry.at)
  @uncommitted.add("{json.encode(entry)}\n")
}

// Makes all that was recorded in this turn durable, together.
pub fn Ledger.commit(edit self, turn: Turn) {
  if @uncommitted.is_empty() { return }
  @log.append(turn, @uncommitted)
  @uncommitted.clear()
}
