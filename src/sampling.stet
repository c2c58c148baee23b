// Which files a sample has to have, and how they're drawn.
import ./fairness

// A sample is all of `required`, and `count` of the candidates, or all of them if there are fewer.
pub data Plan { required: List<Text>, candidates: List<Text>, count: Int }

// Every choice of candidates is equally likely. The numbers come from the system, and not from a
// seed, so nobody can know beforehand which files will be looked at.
pub fn Plan.draw(self) -> List<Text> {
  claim Random.below.calls.size == max(min(@count, @candidates.size), 0)
  claim before Random.below(limit) { limit == @candidates.size - Random.below.calls.size }
  claim is_permutation(
    result,
    @required + fairness.picks(@candidates, Random.below.calls.map(call => call.result else 0)),
  )

  var rolls = List<Int>()
  for done in 0..min(@count, @candidates.size) {
    invariant rolls == Random.below.calls.map(call => call.result else 0)

    rolls.push(Random.below(@candidates.size - done))
  }

  (@required + pick(@candidates, rolls)).sorted()
}

fn pick(candidates: [Text], rolls: [Int]) -> List<Text> {
  proved require fairness.are_rolls(rolls, candidates.size)
  claim result == fairness.picks(candidates, rolls)

  var left = copy candidates, picked = List<Text>()
  for done, roll in rolls {
    invariant picked + fairness.picks(left, rolls[done..]) == fairness.picks(candidates, rolls)

    picked.push(left.swap_remove(roll))
  }

  picked
}

pub fn Plan.is_met_by(self, sample: [Text]) -> Bool {
  claim if result {
    every name in @required { sample.has(name) }
  }

  claim if result {
    @candidates.count(name => sample.has(name)) == min(@count, @candidates.size)
  }

  drawn = Set.of(sample)
  at_random = @candidates.count(name => drawn.has(name))
  @required.all(name => drawn.has(name))
    and at_random == min(@count, @candidates.size)
    and sample.size == @required.size + at_random
}
