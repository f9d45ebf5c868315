fn simulator_with_seed(seed: Int) -> Simulator {
  var simulator = Simulator(Clock.monotonic())
  _ = simulator.session.run(:rig([:seed(seed)]))
  simulator
}

fn has_seed(take collected: Simulator?, seed: Int) -> Bool {
  var simulator = take collected else return false
  simulator.session.run(:rig([])).ends_with(" seed={seed}\n")
}

test "a head passes down its queue, and each holder but the last is replaced" {
  var roster = Roster()
  for operator in 1..=3 { roster.join(operator, "den") }
  expect roster.collect(1) is none

  for operator in 1..=2 {
    expect roster.is_replaced(operator) and not roster.is_replaced(operator + 1)
    roster.park(operator, simulator_with_seed(operator))
    expect roster.collect(operator + 1) is none
    roster.leave(operator)
    expect has_seed(roster.collect(operator + 1), operator)
  }

  expect roster.holder("den") == 3 and not roster.is_replaced(3)
}

test "an operator that gives up waiting doesn't leave its own head under the name" {
  var roster = Roster()
  for operator in 1..=3 { roster.join(operator, "den") }
  roster.park(2, simulator_with_seed(2))
  roster.park(1, simulator_with_seed(1))
  roster.leave(1)
  roster.park(2, simulator_with_seed(2))
  roster.leave(2)
  expect has_seed(roster.collect(3), 1)
}

test "an operator has one name at a time" {
  var roster = Roster()
  roster.join(1, "den")
  expect roster.join(1, each("den", "hall")) fails :already_named
  roster.leave(1)
  roster.join(1, "hall")
  expect roster.name_of(1) == "hall" and roster.holder("den") is none
}

test "a parked head keeps its place among the 64, and one that's taken away frees it" {
  var roster = Roster()
  for operator in 1..=64 { roster.join(operator, "h{operator}") }
  roster.park(1, simulator_with_seed(1))
  roster.leave(1)
  expect roster.join(65, "extra") fails :too_many_heads

  roster.join(66, "h1")
  roster.leave(2)
  roster.join(65, "extra")
  expect roster.join(67, "h2") fails :too_many_heads
}
