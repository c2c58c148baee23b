// The settings that a job is created with. They never change afterward.
import json { Json }
import time

pub type Count = Int where it >= 1, "has to be at least 1"
pub type Suffix = Text where not it.contains("/"), "can't have a slash"

pub data Policy {
  suffix: Suffix = "",
  lot_size: Count,
  normal_sample: Count,
  tightened_sample: Count,
  wait: time.Seconds,  // from a lot's acceptance to the removal of its originals
} where normal_sample < tightened_sample and wait >= 0s

pub Policy is Json { is_saved = true }

// Returns the output's path below the outputs. One suffix for the whole job keeps any two apart.
pub fn Policy.output_of(self, name: Str) -> Text { "{name}{@suffix}" }
