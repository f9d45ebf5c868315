import sim

test "a task that panics loses only its own head, and frees the name" with Names = Roster() {
  sim.allow_panics(1)
  var head = Simulator(Clock.monotonic())
  neighbor = Client()
  _ = neighbor.attach("hall", edit head)

  tasks.isolated(() => {
    var doomed = Simulator(Clock.monotonic())
    client = Client()
    if client.attach("den", edit doomed) is :named_own { panic("a bug") }
  }) catch tasks.StopReport(_) {}

  expect Client().attach("den", edit head) == :named_own
  expect Names.holder("hall") == neighbor.number and not neighbor.is_replaced()
}
