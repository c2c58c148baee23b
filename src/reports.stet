// The listings that people read. Each row is one line, with tabs between its columns.
import ./book { Book }
import ./outcome { Outcome, printable }

pub fn list_files(state: Book) -> Outcome {
  var listing = Outcome.of("file\tlayout\tlot\tposition\tdetail")
  for name, file in state.files {
    place = if state.current_lot(name) is some(number) {
      "{number}\tconverted\t"
    } else {
      "-\twaiting\t{file.problem else ""}"
    }

    listing.say("{printable(name)}\t{file.layout}\t{place}")
  }

  listing
}
