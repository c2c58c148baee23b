// Keeps a Book in step with the journal on the disk.
//
// A command takes a turn, records events, and commits them. It mustn't report or act on an event
// before that commit has returned, and has to stop if a commit fails.
import error
import io
import json
import ./book { Book }
import ./events { Entry, Event, Retired }
import ./folders { Job }
import ./journal { Damaged, Journal }
import ./locks { Turn }
import ./policy { Policy }
import ./refusals { Refusal }
import ./rules
import ./tail

pub type Ledger {
  pub readonly job: Job,
  pub readonly book: Book,
  log: Journal,
  uncommitted: Text = "",
}

// Reads the ledger without holding up other runs, which matters since it may be long. That stops at
// the head, so take a turn before you rely on the book.
pub fn Ledger.open(job: Job) -> Ledger {
  var log = Journal.new(job.ledger)
  if not log.exists() {
    fail error.other("there's no ledger in {job.ledger.display()}")
  }

  var replayed: Book? = none
  log.read_on(line => {
    if edit replayed is some(state) {
      replay(edit state, line)
    } else {
      replayed = Book.new(json.decode_saved<Policy>(line) catch _ { fail unreadable() })
    }
  })

  Ledger { job, book: take replayed else fail unreadable(), log }
}

// For a listing, which only takes a turn, or writes, if it can't otherwise say where the files are.
pub fn read_book(job: Job) -> Book {
  Ledger { book: committed, log: opened, .. } = take Ledger.open(job)
  var state = committed, log = opened
  _ = tail.replay(edit state, log.read_tail())
  if state.removal is none { return state }

  var ledger = Ledger.open(job)
  _turn = ledger.take_turn()
  take ledger.book
}

fn replay(edit state: Book, line: [u8]) {
  // No line is skipped, since it might be a failed inspection.
  claim if succeeds { Book.apply returned _ }

  entry = json.decode_saved<Entry>(line) catch _ { fail unreadable() }
  state.apply(entry.event, entry.at) catch Refusal(refusal) {
    fail Damaged { reason: "an event breaks the rules: {refusal.message}" }
  }
}

fn unreadable() -> Damaged {
  Damaged { reason: "events.jsonl has a line that can't be read" }
}

// Waits for the other runs, and reads what they've added. They then wait until the Turn is dropped.
// A removal lasts one turn, so one that's under way by then was interrupted or has lost its turn,
// and is settled first.
pub fn Ledger.take_turn(edit self) -> Turn {
  require @is_committed()

  turn = locks.take_turn(@job.ledger)
  @log.read_on(line => replay(edit @book, line))
  standing = tail.replay(edit @book, @log.read_tail())
  if not standing.is_empty() { @log.replace_tail(turn, standing) }
  if @book.removal is some(removal) {
    _removing = locks.lock_for_removal(@job.open_trees())
    _ = @settle_removal(turn, @book.lot(removal.lot).kept_files())
  }

  turn
}

pub fn Ledger.count_lots(edit self) -> Int {
  _turn = @take_turn()
  @book.lots.size
}

pub fn Ledger.record(edit self, _turn: Turn, take event: Event) {
  claim event is :registered(_) | :recalled(_) or rules.keeps_versions(old @book, @book)
  claim if succeeds and event is :retiring(retiring) {
    rules.frees_originals(old @book, @book, retiring.lot)
  }

  claim if succeeds { not @is_committed() }
  claim before Book.apply(_, _, now) { last Clock.now returned now }
  claim if succeeds { Book.apply_new(event: event) returned _ }

  entry = Entry { at: Clock.now(), event }
  @book.apply_new(entry.event, entry.at)
  @uncommitted.add("{json.encode(entry)}\n")
}

// Whether all that's in the book is on the disk.
pub fn Ledger.is_committed(self) -> Bool { @uncommitted.is_empty() }

// Makes all that was recorded in this turn durable, together.
pub fn Ledger.commit(edit self, turn: Turn) {
  claim if succeeds and not (old self).is_committed() { Journal.append returned _ }
  claim if succeeds { @is_committed() }

  if @is_committed() { return }
  @log.append(turn, @uncommitted)
  @uncommitted.clear()
}

// Ends the removal that's under way by looking at which of the originals that it may have removed
// are gone, and returns how many. It removes nothing, so the rest stay until a `retire` has checked
// their lot again.
pub fn Ledger.settle_removal(edit self, turn: Turn, names: [Text]) -> Int {
  // A file is only recorded as retired if its original was seen to be gone.
  claim before Ledger.record(_, _, event) {
    event is :retired(retired)
      and every name in retired.files { io.Folder.exists(path: name) returned false }
  }

  // It's the originals that are looked at, and not the outputs.
  claim before Ledger.record(_, _, _) {
    every Job.open_trees returned trees {
      every io.Folder.exists(tree, _) returned found { found or tree.name == trees.originals.name }
    }
  }

  number = @book.removal?.lot else panic("the caller has seen or begun a removal")
  trees = @job.open_trees()
  gone = names.filter(name => {
    // A link in place of a folder hides the file, which a check will report.
    not (trees.originals.exists(name) catch io.Error { reason: :link, .. } { true })
  })

  folders.sync_with_parents(trees.originals, gone.map(name => Text(folders.parent_of(name))))
  @record(turn, :retired(Retired { lot: number, files: gone }))
  @commit(turn)
  gone.size
}
