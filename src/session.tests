fn Session.send(edit self, line: Str) -> Text { @run(command.parse(line)) }

test "a plan lists its rows, and then its shots" {
  var session = Session()
  expect session.send("shots") == "error no_plan send plan first\n"
  expect session.send("plan fov=53x74 overlap=25 exposures=1/60,1/4").lines() == [
    "row pitch=-90.000 directions=1",
    "row pitch=-46.763 directions=9",
    "row pitch=0.000 directions=10",
    "row pitch=46.763 directions=9",
    "row pitch=90.000 directions=1",
    "ok rows=5 directions=30 shots=60",
  ]

  shots = session.send("shots")
  expect shots.lines()[5] == "planned shot=5 direction=2 exposure=1/4 yaw=40.000 pitch=-46.763"
  expect shots.lines()[59..]
    == ["planned shot=59 direction=29 exposure=1/4 yaw=0.000 pitch=90.000", "ok shots=60"]
}

test "a plan with too many shots is refused, and the last plan is kept" {
  var session = Session()
  expect session.send("plan fov=3x3 overlap=30 exposures=1").contains("\nok ")
  before = session.send("shots")
  expect session.send("plan fov=3x3 overlap=30 exposures=1,2,3").starts_with("error too_many_shots")
  expect session.send("shots") == before
}
