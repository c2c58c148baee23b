// Decides what stands of the ledger's tail, which is all that lies beyond its head.
import json
import ./book { Book }
import ./events { Entry, Event }
import ./journal { Damaged }
import ./refusals { Refusal }

// Applies each entry that's whole and valid, and returns the lines to keep in place of the tail.
//
// A crash can spoil any line of the batch that it interrupts, but no batch ever follows that one.
// So a bad line before another batch is damage, and is refused, since it may have been a failure.
pub fn replay(edit state: Book, tail: [u8]) -> List<u8> {
  var standing = List<u8>(), has_bad_line = false, latest: Entry? = none
  for line in tail.split_inclusive('\n') {
    if not line.ends_with("\n") { break }

    // A bad line that has lost its end runs on into the next.
    start = line.find_last_bytes(`{"at":`) else 0
    if start > 0 { has_bad_line = true }
    entry = json.decode_saved<Entry>(line[start..]) catch _ {
      has_bad_line = true
      continue
    }

    if has_bad_line and only_begins_a_batch(entry.event) { fail damaged() }
    state.apply(entry.event, entry.at) catch Refusal(_) {
      if entry.event is :failed(_) | :recalled(_) { fail damaged() }
      has_bad_line = true
      continue
    }

    standing.extend(line[start..])
    latest = entry
  }

  // A failure's batch may have been cut off before the hold on its file's present lot.
  if latest is some(Entry { at, event: :failed(verdict) })
      and state.reopening_for(verdict) is some(reopened) {
    hold = Entry { at, event: :reopened(reopened) }
    state.apply(hold.event, at)
    standing.extend("{json.encode(hold)}\n")
  }

  standing
}

fn only_begins_a_batch(event: Event) -> Bool {
  match event {
    :registered(_) | :sampled(_) | :passed(_) | :failed(_) | :recalled(_) => true
    :retiring(_) | :retired(_) | :resumed(_) | :dropped(_) => true
    :added(_) | :converted(_) | :not_converted(_) | :changed(_) | :reopened(_) => false
    :lost(_) | :found(_) => false
  }
}

fn damaged() -> Damaged {
  Damaged { reason: "events.jsonl has a bad line beyond head.json, which no crash left" }
}
