// Reads a client's line as a request. Every number's range is checked here.
import ./camera { BufferSize, WriteTime }
import ./layout { FieldOfView, Framing, Overlap }
import ./mount { Damping, Slack, SlewRate, Wobble }
import ./optics { Lens }
import ./plan { Bracket, Exposure, Label, ShutterTime }
import ./rig { Battery, BumpRate, Percent, Setting }
import ./units { Millionths, parse_angle, parse_seconds }

pub type Leap = Duration where 0s <= it <= 1h

// Simulated seconds for each real one. At 0, only `advance` moves the clock.
pub type Speed = Int where 0 <= it <= 1000

pub type Name = Text
  where 1 <= it.size <= 32 and it.bytes.all(byte => byte is 'a'..='z' | '0'..='9' | '-')

// A Command is for the connection's head. The other requests are for the connection itself.
pub type Request = run(Command) | attach(Name) | release | help | quit

pub type Command =
  | plan(Framing, Bracket)
  | shots
  | start
  | pause
  | resume
  | retake(Size)
  | retake_direction(Int)
  | cancel
  | status
  | frames
  | rig(List<Setting>)
  | bump(Wobble)
  | speed(Speed)
  | advance(Leap)
  | events(from: Int)

pub type ParseError = unknown_command | bad_argument(Text)

pub const help = """
  plan fov=WIDTHxHEIGHT overlap=PERCENT exposures=SECONDS,...
  shots
  start
  pause
  resume
  retake FRAME
  retake direction=N
  cancel
  status
  frames
  rig NAME=VALUE ...
  bump DEGREES
  speed FACTOR
  advance SECONDS
  attach NAME
  release
  events FROM
  help
  quit
  """

pub fn parse(line: Str) -> Request fails ParseError {
  words = line.words().list()
  verb = words.first() else fail ParseError.unknown_command
  arguments = words[1..]
  match verb {
    "plan" => parse_plan(arguments)
    "shots" => without_arguments(:run(:shots), arguments)
    "start" => without_arguments(:run(:start), arguments)
    "pause" => without_arguments(:run(:pause), arguments)
    "resume" => without_arguments(:run(:resume), arguments)
    "retake" => parse_retake(arguments)
      else fail bad("send retake FRAME or retake direction=N, with a whole number, 0 or more")
    "cancel" => without_arguments(:run(:cancel), arguments)
    "status" => without_arguments(:run(:status), arguments)
    "frames" => without_arguments(:run(:frames), arguments)
    "rig" => :run(:rig(parse_settings(arguments)))
    "bump" =>
      parse_bump(arguments) else fail bad("bump takes 0 to 10 degrees, with up to 3 decimals")
    "speed" => parse_speed(arguments) else fail bad("speed is a whole number from 0 to 1000")
    "advance" => parse_advance(arguments)
      else fail bad("advance takes 0 to 3600 seconds, with up to 6 decimals")
    "attach" => parse_attach(arguments) else fail bad("a name is 1 to 32 of a-z, 0-9 and -")
    "release" => without_arguments(:release, arguments)
    "events" => parse_events(arguments) else fail bad("events takes a whole number, 0 or more")
    "help" => without_arguments(:help, arguments)
    "quit" => without_arguments(:quit, arguments)
    else => fail ParseError.unknown_command
  }
}

fn bad(reason: Str) -> ParseError { :bad_argument(reason) }

fn without_arguments(take request: Request, arguments: [Str]) -> Request fails ParseError {
  if not arguments.is_empty() { fail bad("this command takes no arguments") }
  request
}

// Reads arguments of the form NAME=VALUE, which may come in any order.
fn named_values(arguments: [Str], names: [Str]) -> Map<Text, Text> fails ParseError {
  var values = Map<Text, Text>()
  for argument in arguments {
    (name, value) = argument.cut('=')
    if not names.has(name) { fail bad("the names are {names.join(", ")}") }
    if values.has(name) { fail bad("{name} is given twice") }
    values[name] = value else fail bad("{name} needs =VALUE")
  }

  values
}

fn parse_plan(arguments: [Str]) -> Request fails ParseError {
  values = named_values(arguments, ["fov", "overlap", "exposures"])
  (width, height) = parse_field_of_view(values.get("fov") else fail bad("fov is missing"))
    else fail bad("fov is WIDTHxHEIGHT, each from 1 to 179 degrees, with up to 3 decimals")
  overlap = parse_overlap(values.get("overlap") else fail bad("overlap is missing"))
    else fail bad("overlap is a whole percentage from 0 to 99")
  exposures = parse_bracket(values.get("exposures") else fail bad("exposures is missing"))
  :run(:plan(Framing { lens: Lens { width, height }, overlap }, exposures))
}

fn only_argument(arguments: [Str]) -> Str? {
  if arguments.size == 1 { arguments[0] } else { none }
}

fn parse_retake(arguments: [Str]) -> Request? {
  text = try only_argument(arguments)
  if text.strip_prefix("direction=") is some(number) {
    :run(:retake_direction(try parse_whole_number(number)))
  } else {
    :run(:retake(try Size.of(try text.to_int())))
  }
}

fn parse_attach(arguments: [Str]) -> Request? { :attach(try Name.of(try only_argument(arguments))) }

fn parse_events(arguments: [Str]) -> Request? {
  :run(:events(try parse_whole_number(try only_argument(arguments))))
}

fn parse_whole_number(text: Str) -> Int? {
  number = try parse_integer(text)
  if number >= 0 { number } else { none }
}

// A number that's too long for an Int is still well formed. It's beyond every event and direction,
// and puts any fraction that fits in a label out of range.
fn parse_integer(text: Str) -> Int? {
  if text.to_int() is some(number) { return number }
  if text.is_empty() or not text.bytes.all(byte => byte.is_digit()) { return none }
  Int.max_value()
}

fn parse_bump(arguments: [Str]) -> Request? {
  size = try parse_angle(try only_argument(arguments))
  :run(:bump(try Wobble.of(size)))
}

fn parse_speed(arguments: [Str]) -> Request? {
  factor = try (try only_argument(arguments)).to_int()
  :run(:speed(try Speed.of(factor)))
}

fn parse_advance(arguments: [Str]) -> Request? {
  time = try parse_seconds(try only_argument(arguments))
  :run(:advance(try Leap.of(time)))
}

fn parse_field_of_view(text: Str) -> (FieldOfView, FieldOfView)? {
  (width, height) = text.cut('x')
  (try FieldOfView.of(try parse_angle(width)), try FieldOfView.of(try parse_angle(try height)))
}

fn parse_overlap(text: Str) -> Overlap? { Overlap.of(try text.to_int()) }

fn parse_bracket(text: Str) -> Bracket fails ParseError {
  var exposures = List<Exposure>()
  for written in text.split(',') {
    label = Label.of(written) else fail bad("an exposure is at most 24 characters")
    time = parse_shutter_time(label)
    if exposures.any(other => other.time == time) { fail bad("an exposure is given twice") }
    exposures.push(Exposure { label, time })
  }

  Bracket.of(exposures) else fail bad("there are too many exposures")
}

const exposure_advice = "an exposure is from 0.000001 to 600 seconds, such as 1/60 or 0.5"
const fraction_advice = "a fraction takes whole numbers above 0, such as 2/5"

// Reads a decimal or a fraction, to the nearest microsecond.
fn parse_shutter_time(label: Label) -> ShutterTime fails ParseError {
  (top, bottom) = label.cut('/')
  seconds = if bottom is some(divisor) { parse_fraction(top, divisor) } else { parse_decimal(top) }
  if seconds is some(rounded) and ShutterTime.of(rounded.units * 1us) is some(time) { return time }
  fail bad(exposure_advice)
}

fn parse_decimal(text: Str) -> Millionths? { Millionths.from_float(try text.to_float(), :half_up) }

// Returns none if the fraction is well formed, but divides by 0 or is huge.
fn parse_fraction(top: Str, bottom: Str) -> Millionths? fails ParseError {
  dividend = parse_integer(top) else fail bad(fraction_advice)
  divisor = parse_integer(bottom) else fail bad(fraction_advice)

  // One minus sign puts a fraction out of range, but two would cancel.
  if top.starts_with("-") and bottom.starts_with("-") { fail bad(fraction_advice) }
  Millionths.from_ratio(dividend, divisor, :half_up)
}

table SettingName | range: Str {
  slack           | "0 to 5 degrees, with up to 3 decimals"
  slew            | "1 to 360 degrees a second, with up to 3 decimals"
  wobble          | "0 to 10 degrees, with up to 3 decimals"
  damping         | "a whole percentage from 1 to 100"
  buffer          | "a whole number of frames from 1 to 1000"
  write_time      | "0 to 60 seconds, with up to 6 decimals"
  bumps           | "a whole number from 0 to 60 a minute"
  card_errors     | "a whole percentage from 0 to 100"
  battery         | "a whole number of frames from 1 to 50000"
  seed            | "a 64-bit integer"
}

fn parse_settings(arguments: [Str]) -> List<Setting> fails ParseError {
  values = named_values(arguments, SettingName.all.map(setting => setting.name))
  var settings = List<Setting>()
  for setting in SettingName.all {
    value = values.get(setting.name) else continue
    settings.push(parse_setting(setting, value) else fail bad("{setting.name} is {setting.range}"))
  }

  settings
}

fn parse_setting(name: SettingName, value: Str) -> Setting? {
  match name {
    :slack => :slack(try Slack.of(try parse_angle(value)))
    :slew => :slew(try SlewRate.of(try parse_angle(value)))
    :wobble => :wobble(try Wobble.of(try parse_angle(value)))
    :damping => :damping(try Damping.of(try value.to_int()))
    :buffer => :buffer(try BufferSize.of(try value.to_int()))
    :write_time => :write_time(try WriteTime.of(try parse_seconds(value)))
    :bumps => :bumps(try BumpRate.of(try value.to_int()))
    :card_errors => :card_errors(try Percent.of(try value.to_int()))
    :battery => :battery(try Battery.of(try value.to_int()))
    :seed => :seed(try value.to_int())
  }
}
