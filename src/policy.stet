// The settings that a job is created with. They never change afterward.
import json { Json }
import time

pub type Count = Int where it >= 1, "has to be at least 1"
pub type Suffix = Text where not it.contains("/"), "can't have a slash"

pub data Policy {
  suffix: Suffix = "",
  lot_size: Count,
  normal_sample: Count,
  tightened_sample: Count,
  wait: time.Seconds,  // from a lot's acceptance to the removal of its originals

  // A job that an earlier release created has these defaults.
  relax_after: Count = 5,  // how many accepted lots end tightened sampling
  stop_after: Count = 3,   // how many failed lots stop a version
} where normal_sample < tightened_sample and wait >= 0s

pub Policy is Json { is_saved = true }

// Returns the output's path below the outputs. No two files get the same path, but one's output can
// have the name of another's folder, as `c` and `c.d/e` do with the suffix `.d`. The one that comes
// second then isn't converted.
pub fn Policy.output_of(self, name: Str) -> Text { "{name}{@suffix}" }

pub fn Policy.sample_size(self, is_tightened: Bool) -> Count {
  if is_tightened { @tightened_sample } else { @normal_sample }
}
