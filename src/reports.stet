// The listings that people read. Each row is one line, with tabs between its columns.
import ./book { Book }
import ./outcome { Outcome, printable }

pub fn list_files(state: Book) -> Outcome {
  var listing = Outcome.of("file\tlayout\tlot\tposition")
  for name, file in state.files { listing.say("{printable(name)}\t{file.layout}\t-\twaiting") }
  listing
}
