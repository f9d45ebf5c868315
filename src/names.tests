import sim

test "a task that panics loses only its own head, and frees the name" with Names = Roster() {
  sim.allow_panics(1)
  var simulator = Simulator(Clock.monotonic())
  neighbor = Operator()
  _ = neighbor.attach("hall", edit simulator)

  tasks.isolated(() => {
    var doomed = Simulator(Clock.monotonic())
    operator = Operator()
    if operator.attach("den", edit doomed) is :named_own { panic("a bug") }
  }) catch tasks.StopReport(_) {}

  expect Operator().attach("den", edit simulator) == :named_own
  expect Names.holder("hall") == neighbor.number and not neighbor.is_replaced()
}
