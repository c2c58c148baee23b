import clock { FakeRandom }

with Random = FakeRandom.new()

fn plan_for(files: Int, count: Int) -> Plan {
  Plan { required: [], candidates: List.filled_by(files, at => "{at}"), count }
}

test "a draw meets its plan" {
  plan = plan_for(each(0..6), each(1..6))
  expect plan.is_met_by(plan.draw())
}

test "a sample can't be short, repeat a file or bring in another" {
  plan = plan_for(4, 2)
  expect plan.is_met_by(["3", "0"])
  expect not plan.is_met_by(["0"]) and not plan.is_met_by(["0", "0"])
  expect not plan.is_met_by(["0", "4"])
}

test "a required file is in every sample, on top of those that are drawn" {
  plan = Plan { ..plan_for(4, 2), required: ["owed"] }
  expect plan.draw().has("owed") and plan.is_met_by(["0", "1", "owed"])
  expect not plan.is_met_by(["0", "1", "2"]) and not plan.is_met_by(["0", "owed"])
}

test "each pair of four files is drawn about as often as any other" {
  var times = Map<List<Text>, Int>()
  for _ in 0..6000 { times.increment(plan_for(4, 2).draw()) }
  expect times.size == 6 and times.all((_, count) => 850 < count < 1150)
}

test "each file of a full lot is drawn about as often as any other" {
  count = each(20, 50)
  plan = plan_for(500, count)
  var times = Map<Text, Int>()
  for _ in 0..100_000 / count {
    for name in plan.draw() { times.increment(name) }
  }

  // Each is expected 200 times, and these bounds are five standard deviations from that.
  expect times.size == 500 and times.all((_, drawn) => 130 < drawn < 270)
}
