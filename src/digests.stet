// The SHA-256 of files, which are read in pieces since they may be large.
import codec
import io
import sha256 { Sha256 }
import ./lots { Digest }

pub fn of_file(file: io.File) -> Digest {
  read_through(file, _ => {})
}

// Returns none if there's no regular file at that name.
pub fn find(tree: io.Folder, name: Str) -> Digest? {
  file = tree.open(name) catch e {
    if e.reason is :missing | :link | :is_folder | :not_folder | :not_file { return none }
    fail e
  }

  // A file that was written to during the read is read again, so that the change is recorded.
  of_file(file) catch io.Error { reason: :changed | :busy, .. } { of_file(file) }
}

// Returns the digest of exactly the bytes that were copied.
pub fn copy_file(source: io.File, take target: io.File) -> Digest {
  digest = read_through(source, piece => target.add(piece))
  target.close()
  digest
}

fn read_through(file: io.File, handle: fn([u8]) fails io.Error) -> Digest {
  var hash = Sha256.new()
  file.fail_if_changed(() => file.read_with(piece => {
    hash.add(piece)
    handle(piece)
  }))

  codec.hex(hash.digest())
}
