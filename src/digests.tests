import codec
import io
import sha256
import system { FakeDisk }

with Fs, Disk, FileInfo, FileControl = FakeDisk.new()

test "a digest is the SHA-256 of the whole file, however many pieces it's read in" {
  contents = List.filled_by(each(0, 1, 65_537, 300_000), at => u8(at % 251))
  io.save("file", contents)
  expected = codec.hex(sha256.sha256(contents))
  expect find(io.Folder.open_to_read("."), "file") == expected
  expect copy_file(io.open("file"), io.create_new("copy", replacing: none)) == expected
  expect io.read("copy") == contents
}

test "a file that's written to while it's read has no digest" {
  io.save("file", "before")
  expect read_through(
    io.open("file"),
    _ => io.open_to_write("file").write_at(0, "later on"),
  ) fails io.Error { reason: :changed, .. }
}
