// The state of a whole job, which is what its events add up to. Nothing here touches the system.
//
// Every change goes through `Book.apply`, both when it's first made and when the ledger is read
// again, so an event that breaks a rule is never saved.
import ./events { Added, Event }
import ./policy { Policy }
import ./refusals { Refusal }

pub data File { layout: Text }

pub type Book { pub readonly policy: Policy, pub readonly files: Map<Text, File> = Map() }

pub fn Book.new(policy: Policy) -> Book { Book { policy } }

// An event that's refused changes nothing.
pub fn Book.apply(edit self, event: Event, _now: Moment) {
  match event {
    :added(added) => @add(added)
  }
}

fn Book.add(edit self, added: Added) {
  if added.files.any(name => @files.has(name) and not @is_waiting(name)) {
    fail Refusal.already_converted
  }

  for name in added.files {
    @files.get_or_insert(name, File { layout: added.layout }).layout = added.layout
  }
}

// Whether the file has yet to be converted.
pub fn Book.is_waiting(self, name: Str) -> Bool { @files.has(name) }
