// What the ledger saves. Its first line is the job's Policy, and every later line is an Entry.
import json { Json }
import ./lots { Change, Digest }

pub data Entry { at: Moment, event: Event }
pub Entry is Json { is_saved = true }

// A file is always named by its path below the originals.
pub type Event =
  | added(Added)
  | registered(Converter)
  | converted(Converted)
  | not_converted(NotConverted)
  | sampled(Sampled)
  | passed(Passed)
  | failed(Failed)
  | recalled(Recalled)
  | changed(Changed)
  | retiring(Retiring)
  | retired(Retired)
  | reopened(Reopened)
  | lost(Lost)
  | found(Found)
  | resumed(Resumed)
  | dropped(Dropped)

pub Event is Json { tag = :member("type") }

// The files are to be converted as this layout. They're new or dropped, or wait under another.
pub data Added { layout: Text, files: List<Text> }

// The file was waiting, and is out of the job until it's added again.
pub data Dropped { file: Text, by: Text, reason: Text }

// A version stands for these exact programs, so that one lot is never the work of two converters.
pub data Converter { version: Text, program: Digest, verifier: Digest? }

// The output has been verified, and is durable.
pub data Converted {
  file: Text,
  layout: Text,
  version: Text,
  lot: Int,
  original: Digest,
  output: Digest,
}

pub data NotConverted { file: Text, version: Text, reason: Text }

pub data Sampled { lot: Int, files: List<Text> }

// `round` counts the lot's samples from 1, and `by` is the inspector.
pub data Passed { lot: Int, round: Int, file: Text, by: Text }

pub data Failed { lot: Int, file: Text, by: Text, reason: Text }

// The lot has a file that failed in an earlier one, which another version made. It's held for that.
pub data Reopened { lot: Int, file: Text, failed_lot: Int }

pub data Recalled { version: Text, by: Text, reason: Text }

// The version was stopped, and may go on.
pub data Resumed { version: Text, by: Text, reason: Text }

pub data Changed { lot: Int, file: Text, change: Change }

// The original of a file that's in no lot is missing. For one in a lot, that's a Changed.
pub data Lost { file: Text }

// A lost file's original is back.
pub data Found { file: Text }

// This is saved before the first of the lot's originals is removed.
pub data Retiring { lot: Int }

// This always comes next, from the same run or the first after a crash, with the files that went.
pub data Retired { lot: Int, files: List<Text> }
