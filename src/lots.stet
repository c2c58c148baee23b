// One lot: files of one layout, converted by one version, which are accepted or rejected together.

// The SHA-256 of a file's contents, in hex, as sha256sum prints it.
pub type Digest = Text

// A file in a lot: what was converted, and what came of it.
pub data Member { original: Digest, output: Digest }

pub type Stage = | unsampled

pub type Lot {
  pub readonly layout: Text,
  pub readonly version: Text,
  pub readonly members: Map<Text, Member> = Map(),
}

pub fn Lot.new(layout: Str, version: Str) -> Lot { Lot { layout, version } }

pub fn Lot.admit(edit self, name: Str, original: Digest, output: Digest) {
  @members[name] = Member { original, output }
}
