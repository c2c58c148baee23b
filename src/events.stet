// What the ledger saves. Its first line is the job's Policy, and every later line is an Entry.
import json { Json }

pub data Entry { at: Moment, event: Event }
pub Entry is Json { is_saved = true }

// A file is always named by its path below the originals.
pub type Event = | added(Added)

pub Event is Json { tag = :member("type") }

// The files are to be converted as this layout. They're new, or were waiting under another.
pub data Added { layout: Text, files: List<Text> }
