// A file of lines that only grows, and gains each batch of lines completely or not at all.
//
// A batch is committed by saving a second file, the head, which has the size and the SHA-256 of all
// the committed lines. Whatever lies beyond that size was left by a crash, and is cut off. Anything
// wrong before it is damage, and is refused. A checksum on each line couldn't tell those apart at
// the end of the file, where a failed inspection could then be dropped as a torn write.
import codec
import io
import json { Json }
import sha256 { Sha256 }
import ./folders

pub data Damaged { reason: LogLine }

Damaged is Shown {
  fn text(self) -> LogLine { "the ledger is damaged, and has to be restored: {@reason}" }
}

const lines_name = "events.jsonl"
const head_name = "head.json"

data Head { size: Size, sha256: Text }
Head is Json { is_saved = true }

// `size` and `hash` cover the lines that this run has read or written.
pub type Journal { folder: Path, size: Size = 0, hash: Sha256 = Sha256.new() }

// The right to append, which one run has at a time.
pub type Turn { lock: io.File }

pub fn Journal.new(folder: Path) -> Journal { Journal { folder } }

fn Journal.lines_path(self) -> Path { "{@folder}/{lines_name}" }
fn Journal.head_path(self) -> Path { "{@folder}/{head_name}" }

// Whether a folder below the tree has a journal in it.
pub fn is_kept_in(tree: io.Folder, below: Str) -> Bool {
  tree.exists("{below}/{head_name}") and tree.exists("{below}/{lines_name}")
}

// If this says that there's a journal, there still is after a power failure.
pub fn Journal.exists(self) -> Bool {
  if not io.exists(@head_path()) { return false }
  io.sync(@folder)
  true
}

// Starts a journal that doesn't exist yet.
pub fn Journal.create(edit self, turn: Turn, first_line: Str) {
  // An interrupted `create` leaves one line at most. More than that is a job that lost its head.
  left = io.read(@lines_path()) catch io.Error { reason: :missing, .. } { [] }
  if left.count(byte => byte == '\n') > 1 { fail Damaged { reason: "head.json is missing" } }
  @append(turn, "{first_line}\n")
}

pub fn Journal.take_turn(self) -> Turn {
  // Locks aren't fair, so a run that takes many turns could keep an urgent verdict waiting. Whoever
  // is next holds the gate, which keeps the current run from going again first.
  _gate = folders.lock("{@folder}/gate.lock")
  Turn { lock: folders.lock("{@folder}/turn.lock") }
}

// Passes on each committed line that this run hasn't seen. Those never change, so it needs no turn.
// Damage is only found at the end, so don't act on the lines before this returns.
pub fn Journal.read_on<E>(edit self, handle: fn([u8]) fails E) {
  // Whatever is read is durable, so nothing that's shown is lost to a power failure.
  claim if succeeds and @size != old @size { io.sync returned _ }

  head = json.decode_saved<Head>(io.read(@head_path())) catch json.Error(_) {
    fail Damaged { reason: "head.json can't be read" }
  }

  if head.size > @size {
    // The run that saved this head may have been killed before it made the name durable.
    io.sync(@folder)

    var lines = io.open(@lines_path()).into_reader(at: @size, max_bytes: head.size - @size)
    while lines.read_until('\n') is some(line) {
      @hash.add(line)
      @hash.add("\n")
      handle(line)
    }

    @size = lines.position()
  }

  if @size != head.size or codec.hex(@hash.digest()) != head.sha256 {
    fail Damaged { reason: "events.jsonl doesn't match head.json" }
  }
}

// Commits whole lines, which are durable when this returns. Call `read_on` in this turn first.
pub fn Journal.append(edit self, _turn: Turn, lines: Str) {
  claim before io.save(_, _, _) { io.Appender.add returned _ and io.Appender.sync returned _ }
  claim if succeeds { io.save(durable: true) returned _ }

  var file = io.open_appender(@lines_path())
  file.cut_to(@size)
  file.add(lines)
  file.sync()

  @hash.add(lines)
  @size = file.size
  io.save(@head_path(), json.encode(Head { size: @size, sha256: codec.hex(@hash.digest()) }))
}
