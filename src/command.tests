fn plan_with(argument: Str) -> Text {
  (name, _) = argument.cut('=')
  others = ["fov=53x74", "overlap=25", "exposures=1"].filter(other => not other.starts_with(name))
  "plan {others.join(" ")} {argument}"
}

test "a plan's arguments come in any order" {
  expect parse("plan exposures=1/60,0.5,600 overlap=0 fov=1x73.74")
    == :run(:plan(Framing { lens: Lens { width: 1000, height: 73_740 }, overlap: 0 }, [
      Exposure { label: "1/60", time: 16_667us },
      Exposure { label: "0.5", time: 500ms },
      Exposure { label: "600", time: 10m },
    ]))
}

test "any lens and overlap are read as they were written" (
  width: FieldOfView,
  height: FieldOfView,
  overlap: Overlap,
) {
  fov = [width, height].map(angle => "{angle / 1000}.{(angle % 1000).zero_pad(3)}").join("x")
  framing = Framing { lens: Lens { width, height }, overlap }
  expect parse("plan fov={fov} overlap={overlap} exposures=1")
    == :run(:plan(framing, [Exposure { label: "1", time: 1s }]))
}

test "a plan with a value out of range or malformed is refused" {
  argument = each(
    "fov=53",
    "fov=0.999x74",
    "fov=53x179.001",
    "fov=53x74x1",
    "fov=-53x74",
    "fov=53.0001x74",
    "overlap=100",
    "overlap=-1",
    "overlap=2.5",
    "overlap",
    "zoom=2",
    "exposures=",
    "exposures=1,",
    "exposures=0",
    "exposures=601",
    "exposures=1/0",
    "exposures=-1/-2",
    "exposures=1/2,0.5",
    "exposures=9223372036854775807/1",
    "exposures=1/9223372036854775807",
  )
  expect parse(plan_with(argument)) fails :bad_argument(_)
}

test "a plan needs each argument once" {
  expect parse("plan fov=53x74 overlap=25") fails :bad_argument("exposures is missing")
  expect parse("plan overlap=25 overlap=30") fails :bad_argument("overlap is given twice")
}

test "no value makes the parser panic" (value: Text) {
  _ = parse(plan_with("{each("fov", "overlap", "exposures")}={value}")) catch _ { return }
}

test "a number out of range is refused" {
  line = each(
    "rig slack=5.001",
    "rig slew=0",
    "rig wobble=-1",
    "rig damping=0",
    "rig buffer=0",
    "rig write_time=61",
    "rig bumps=61",
    "rig card_errors=101",
    "rig battery=50001",
    "rig seed=x",
    "rig legs=3",
    "bump 10.001",
    "bump",
    "speed 1001",
    "speed 1 2",
    "advance 3600.000001",
    "advance -1",
    "events",
    "events -1",
    "events -99999999999999999999",
    "events 1.5",
    "events 1 2",
    "retake -1",
    "retake 9223372036854775807",
  )
  expect parse(line) fails :bad_argument(_)
}

test "a malformed retake is told both forms" {
  arguments = each(
    "",
    "x",
    "direction",
    "direction=",
    "direction=x",
    "direction=-1",
    "direction=-99999999999999999999",
    "direction=1.5",
    "direction= 1",
    "direction=1 2",
    "direction=1 direction=2",
    "1 direction=2",
  )
  expect parse("retake {arguments}") fails :bad_argument(
    "send retake FRAME or retake direction=N, with a whole number, 0 or more"
  )
}

test "a time with too many decimals isn't just told to be in range" {
  expect parse("advance 0.30000000000000004") fails :bad_argument(
    "advance takes 0 to 3600 seconds, with up to 6 decimals"
  )
}

test "a number in range is accepted, or the advice says how many decimals it may have" {
  commands = ["advance", "bump", "speed"].map(verb => "{verb} 2#")
  plans = ["fov=2#x2", "overlap=2#", "exposures=2#"].map(argument => plan_with(argument))
  rigs = SettingName.all.map(setting => "rig {setting.name}=2#")
  line = each(commands + plans + rigs)
  for places in 1..10 {
    _ = parse(line.replace("#", "." + "1".repeat(places))) catch :bad_argument(advice) {
      if places == 1 {
        expect advice.contains("whole") or advice.contains("integer")
      } else {
        expect advice.ends_with("up to {places - 1} decimals")
      }

      return
    }
  }
}

test "a fraction that's refused is told something that's wrong with it" {
  numbers = ["1", "2.5", "2.0", ".5", "1e3", "0", "-2", "601", "9999999", "99999999999999999999"]
  (top, bottom) = (each(numbers), each(numbers))
  value = (try top.to_float()) / (try bottom.to_float())
  _ = parse(plan_with("exposures={top}/{bottom}")) catch :bad_argument(advice) {
    if advice.contains("whole numbers") {
      expect not "{top}{bottom}".bytes.all(byte => byte.is_digit())
    } else if advice.contains("24 characters") {
      expect top.size + bottom.size >= 24
    } else {
      expect advice.contains("from 0.000001 to 600") and not (1.0e-6 <= value <= 600.0)
    }

    return
  }
}

test "a malformed fraction is told to use whole numbers" {
  exposure = each("1/2/3", "1/", "/2", "-1/-2", "-0/-2", "-1/-0", "-99999999999999999999/2")
  expect parse("plan fov=120x140 overlap=10 exposures={exposure}") fails :bad_argument(
    "a fraction takes whole numbers above 0, such as 2/5"
  )
}

test "any other exposure that's refused is told the range" {
  exposure = each("-1/2", "abc", "1/-2", "1/0", "99999999999999999999/2", "2/99999999999999999999")
  expect parse("plan fov=120x140 overlap=10 exposures={exposure}") fails :bad_argument(
    "an exposure is from 0.000001 to 600 seconds, such as 1/60 or 0.5"
  )
}

test "an exposure padded with zeros can't swell every frame's line" {
  padded = "0".repeat(900) + "1"
  expect parse(plan_with("exposures={padded}")) fails :bad_argument(
    "an exposure is at most 24 characters"
  )
}

// An app that prints 1/60 as a float sends 0.016666666666666666.
test parse_shutter_time {
  "1/16000"              => 63us
  "0.0000625"            => 63us
  "6.25e-05"             => 63us
  "0.016666666666666666" => 16_667us
  "0.0000014"            => 1us
  "599.999999"           => 599_999_999us
  ".5"                   => 500ms
  "2."                   => 2s
  "0.0000004"            => fails :bad_argument(_)
  "600.000001"           => fails :bad_argument(_)
  "1e300"                => fails :bad_argument(_)
  "inf"                  => fails :bad_argument(_)
  "nan"                  => fails :bad_argument(_)
}

test "a name is 1 to 32 small letters, digits and hyphens" {
  name = each("a", "-", "az-09", "x".repeat(32))
  expect parse("attach {name}") is :attach(parsed) and parsed == name
}

test "a malformed attach or release is refused" {
  too_long = "attach {"x".repeat(33)}"
  line = each(too_long, "attach", "attach Den", "attach a b", "attach a_b", "attach é", "release a")
  expect parse(line) fails :bad_argument(_)
}
