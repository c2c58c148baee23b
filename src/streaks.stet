// How far each version, or each layout, has come since the failure or recall that tightened it.
import ./policy { Policy }

// Both have lots' numbers, and start again at each failure or recall.
pub data Streak {
  drawn: Set<Int> = Set(),     // the lots that have had a sample drawn
  accepted: Set<Int> = Set(),  // those that a large enough one has then accepted
}

// A name is only here once it has been tightened, and stays when it's back to normal.
pub type Streaks { pub readonly by_name: Map<Text, Streak> = Map() }

pub fn Streaks.new() -> Streaks { Streaks {} }

pub fn Streaks.is_tightened(self, name: Str, policy: Policy) -> Bool {
  @by_name.get(name) is some(streak) and streak.accepted.size < policy.relax_after
}

pub fn Streaks.tighten(edit self, name: Str) { @by_name[name] = Streak {} }

pub fn Streaks.note_draw(edit self, name: Str, lot: Int) {
  if edit @by_name.get(name) is some(streak) { streak.drawn.add(lot) }
}

pub fn Streaks.note_acceptance(edit self, name: Str, lot: Int) {
  if edit @by_name.get(name) is some(streak) and streak.drawn.has(lot) { streak.accepted.add(lot) }
}
