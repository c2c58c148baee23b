// The SHA-256 of files, which are read in pieces since they may be large.
import codec
import io
import sha256 { Sha256 }
import ./lots { Digest }

pub fn of_file(file: io.File) -> Digest {
  read_through(file, _ => {})
}

// Returns the digest of exactly the bytes that were copied.
pub fn copy_file(source: io.File, take target: io.File) -> Digest {
  digest = read_through(source, piece => target.add(piece))
  target.close()
  digest
}

fn read_through(file: io.File, handle: fn([u8]) fails io.Error) -> Digest {
  var hash = Sha256.new()
  file.fail_if_changed(() => file.read_with(piece => {
    hash.add(piece)
    handle(piece)
  }))

  codec.hex(hash.digest())
}
