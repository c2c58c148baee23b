// Which files a sample has to have, and how they're drawn.

// A sample is `count` of the candidates, or all of them if there are fewer.
pub data Plan { candidates: List<Text>, count: Int }

// Every choice of files is equally likely. The numbers come from the system, and not from a seed,
// so nobody can know beforehand which files will be looked at.
pub fn Plan.draw(self) -> List<Text> {
  var left = copy @candidates, sample = List<Text>()
  for _ in 0..min(@count, left.size) { sample.push(left.swap_remove(Random.below(left.size))) }
  sample.sorted()
}

pub fn Plan.is_met_by(self, sample: [Text]) -> Bool {
  drawn = Set.of(sample)
  @candidates.count(name => drawn.has(name)) == sample.size
    and sample.size == min(@count, @candidates.size)
}
