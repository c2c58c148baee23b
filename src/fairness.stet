// Why a draw is fair. None of this runs.
//
// A draw rolls one number for each file that it picks. Every list of rolls is equally likely, and
// each choice of files comes from exactly one of those lists, so every choice is equally likely.

// Each roll is a position among the files that are left.
pub spec fn are_rolls(rolls: [Int], files: Int) -> Bool {
  every done in 0..rolls.size { 0 <= rolls[done] < files - done }
}

pub spec fn picks(files: [Text], rolls: [Int]) -> [Text] {
  decreases rolls.size

  if rolls.size == 0 or not 0 <= rolls[0] < files.size { return [] }
  [files[rolls[0]]] + picks(files.swap_removed(rolls[0]), rolls[1..])
}

pub spec fn are_distinct(files: [Text]) -> Bool { files.all_distinct(name => name) }

spec fn rolls_for(files: [Text], choice: [Text]) -> [Int] {
  decreases choice.size

  if choice.size == 0 { return [] }
  roll = files.find(choice[0]) else return []
  [roll] + rolls_for(files.swap_removed(roll), choice[1..])
}

pub proof fn every_choice_has_rolls(files: [Text], choice: [Text]) {
  require are_distinct(choice), every name in choice { files.has(name) }
  claim rolls_for(files, choice).size == choice.size
  claim are_rolls(rolls_for(files, choice), files.size)
  claim picks(files, rolls_for(files, choice)) == choice
  decreases choice.size

  if choice.size > 0 and files.find(choice[0]) is some(roll) {
    every_choice_has_rolls(files.swap_removed(roll), choice[1..])
  }
}

pub proof fn no_choice_has_other_rolls(files: [Text], rolls: [Int]) {
  require are_distinct(files), are_rolls(rolls, files.size)
  claim rolls_for(files, picks(files, rolls)) == rolls
  decreases rolls.size

  if rolls.size > 0 {
    no_choice_has_other_rolls(files.swap_removed(rolls[0]), rolls[1..])
  }
}
