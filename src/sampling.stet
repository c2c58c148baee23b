// Which files a sample has to have, and how they're drawn.

// A sample is all of `required`, and `count` of the candidates, or all of them if there are fewer.
pub data Plan { required: List<Text>, candidates: List<Text>, count: Int }

// Every choice of candidates is equally likely. The numbers come from the system, and not from a
// seed, so nobody can know beforehand which files will be looked at.
pub fn Plan.draw(self) -> List<Text> {
  var left = copy @candidates, sample = copy @required
  for _ in 0..min(@count, left.size) { sample.push(left.swap_remove(Random.below(left.size))) }
  sample.sorted()
}

pub fn Plan.is_met_by(self, sample: [Text]) -> Bool {
  claim if result {
    every name in @required { sample.has(name) }
  }

  claim if result {
    @candidates.count(name => sample.has(name)) == min(@count, @candidates.size)
  }

  drawn = Set.of(sample)
  at_random = @candidates.count(name => drawn.has(name))
  @required.all(name => drawn.has(name))
    and at_random == min(@count, @candidates.size)
    and sample.size == @required.size + at_random
}
