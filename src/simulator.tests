type Reset {}

test "a head waits for a write that's held up, but has kept up with the clock if that fails" {
  var simulator = Simulator(Clock.monotonic())
  for line in ["plan fov=120x140 overlap=10 exposures=600", "start"] {
    _ = session.exchange(edit simulator.session, line)
  }

  (is_reset, time) = each((false, "0.000000"), (true, "1200.000000"))
  simulator.wait_with_stand_in(() => {
    _ = tasks.sleep(20m + 30s)
    if is_reset { fail Reset {} }
  }) catch Reset(_) {}

  expect session.field(simulator.session.run(:status), "time") == time
}
