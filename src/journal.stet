// A file of lines that only grows, and gains them in batches.
//
// A batch is committed by saving a second file, the head, which has the size and the SHA-256 of all
// the committed lines. Anything wrong before that size is damage, and is refused. What lies beyond
// it is the tail. A crash may have left that, or it may have been committed by a later head than
// the one that was restored, so the caller says which of its lines stand.
import codec
import io
import json { Json }
import sha256 { Sha256 }
import ./locks { LostTurn, Turn }

pub data Damaged { reason: LogLine }

Damaged is Shown {
  fn text(self) -> LogLine { "the ledger is damaged, and has to be restored: {@reason}" }
}

const lines_name = "events.jsonl"
const head_name = "head.json"

data Head { size: Size, sha256: Text }
Head is Json { is_saved = true }

// `size` and `hash` cover the lines that this run has read or written, and `tail` is what it last
// saw after them.
pub type Journal { folder: Path, size: Size = 0, hash: Sha256 = Sha256.new(), tail: List<u8> = [] }

pub fn Journal.new(folder: Path) -> Journal { Journal { folder } }

fn Journal.lines_path(self) -> Path { "{@folder}/{lines_name}" }
fn Journal.head_path(self) -> Path { "{@folder}/{head_name}" }

// Whether a folder below the tree has a journal in it.
pub fn is_kept_in(tree: io.Folder, below: Str) -> Bool {
  tree.exists("{below}/{head_name}") and tree.exists("{below}/{lines_name}")
}

// If this says that there's a journal, there still is after a power failure.
pub fn Journal.exists(self) -> Bool {
  if not io.exists(@head_path()) { return false }
  io.sync(@folder)
  true
}

// Starts a journal that doesn't exist yet.
pub fn Journal.create(edit self, turn: Turn, first_line: Str) {
  // An interrupted `create` leaves one line at most. More than that is a job that lost its head.
  @tail = io.read(@lines_path()) catch io.Error { reason: :missing, .. } { [] }
  if @tail.count(byte => byte == '\n') > 1 { fail Damaged { reason: "head.json is missing" } }
  @append(turn, "{first_line}\n")
}

// Passes on each committed line that this run hasn't seen. Those never change, so it needs no turn.
// Damage is only found at the end, so don't act on the lines before this returns.
pub fn Journal.read_on<E>(edit self, handle: fn([u8]) fails E) {
  // Whatever is read is durable, so nothing that's shown is lost to a power failure.
  claim if succeeds and @size != old @size { io.sync returned _ }

  head = json.decode_saved<Head>(io.read(@head_path())) catch json.Error(_) {
    fail Damaged { reason: "head.json can't be read" }
  }

  if head.size > @size {
    // The run that saved this head may have been killed before it made the name durable.
    io.sync(@folder)

    var lines = io.open(@lines_path()).into_reader(at: @size, max_bytes: head.size - @size)
    while lines.read_until('\n') is some(line) {
      @hash.add(line)
      @hash.add("\n")
      handle(line)
    }

    @size = lines.position()
  }

  is_sound = if head.size < @size {
    // An older head has been restored during this run, so what it has seen must still be there.
    @head_for_first(head.size) == head and @head_for_first(@size) == @head()
  } else {
    @head() == head
  }

  if not is_sound {
    fail Damaged { reason: "events.jsonl doesn't match head.json" }
  }
}

fn Journal.head(self) -> Head { Head { size: @size, sha256: codec.hex(@hash.digest()) } }

fn Journal.head_for_first(self, size: Size) -> Head {
  var hash = Sha256.new()
  io.open(@lines_path()).read_with(max_bytes: size, piece => hash.add(piece))
  Head { size, sha256: codec.hex(hash.digest()) }
}

// Returns all that follows the lines which this run has seen. It needs no turn, and writes nothing.
pub fn Journal.read_tail(edit self) -> List<u8> {
  claim if succeeds and not result.is_empty() { io.File.sync returned _ }

  @tail.clear()
  file = io.open(@lines_path())
  if file.size() != @size {
    locks.lock_lines_to_read(file)
    file.sync()
    @tail = file.reader(at: @size).read_all()
  }

  @tail
}

// Commits these lines in place of the tail. A crash leaves either the tail or all of them.
pub fn Journal.replace_tail(edit self, turn: Turn, lines: [u8]) {
  claim before io.Folder.save(_, _, _, _, _) { io.Folder.save_with(durable: true) returned _ }
  claim if succeeds { io.Folder.save(durable: true) returned _ }

  // The file is copied, since a tail whose sync failed can be read, but no later sync saves it.
  former = @open_as_last_seen(turn)
  turn.folder.save_with(lines_name, add => {
    former.file.read_with(max_bytes: @size, piece => add(piece))
    add(lines)
  })

  @save_head(turn, lines)
}

// Commits whole lines, which are durable when this returns. It cuts off any tail, so first call
// `read_on` and `read_tail` in this turn, and `replace_tail` if any of that stands.
pub fn Journal.append(edit self, turn: Turn, lines: Str) {
  claim before io.Folder.save(_, _, _, _, _) {
    io.Appender.add returned _ and after io.Appender.add returned _ { io.Appender.sync returned _ }
  }

  claim if succeeds { io.Folder.save(durable: true) returned _ }

  var file = @open_as_last_seen(turn)
  if file.size != @size {
    // Without the sync, a crash could mix the old bytes and the new into a line that nobody wrote.
    file.cut_to(@size)
    file.sync()
  }

  file.add(lines)
  file.sync()
  @save_head(turn, lines)
}

// A turn can be lost at any moment, so the file is only written if it has nothing that this run
// hasn't seen.
fn Journal.open_as_last_seen(self, turn: Turn) -> io.Appender {
  lines = locks.lock_lines_to_write(turn, lines_name)
  if lines.size != @size + @tail.size or lines.file.reader(at: @size).read_all() != @tail {
    fail LostTurn {}
  }

  lines
}

fn Journal.save_head(edit self, turn: Turn, new_lines: [u8]) {
  @hash.add(new_lines)
  @size += new_lines.size
  @tail.clear()
  turn.folder.save(head_name, json.encode(@head()))

  // If the folder has been replaced, the new one may not have these lines.
  turn.confirm()
}
