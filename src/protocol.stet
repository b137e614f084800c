// Parses a line into a request. README.md lists the commands.
import ./clock { LocalTime }
import ./drive { Pace, Route, RouteSpeed, RouteSpeeds }
import ./refusal { Refusal }
import ./ride { Extra, ExtraName }
import ./tariff { Fee, Night, Price, Rate, Rates, Tariff }
import ./wheel { Calibration, ChangeoverSpeed, Run, RunLength }

// This keeps one request from holding the meter for long.
const max_seconds_per_request = clock.seconds_per_day

// A query only reads the meter, and a command may change it.
pub type Request = query(Query) | command(Command)

pub type Query = tariff | calibration | clock | fare | receipt | drive

// A command for the open ride may give the number of the ride that it means.
pub type Command =
  | load_tariff(Tariff)
  | calibrate(Calibration)
  | set_clock(LocalTime)
  | pulses(List<Run>)
  | hire
  | pause(named_ride: Size?)
  | resume(named_ride: Size?)
  | add_extra(extra: Extra, named_ride: Size?)
  | end(named_ride: Size?)
  | drive(Route)
  | park

// Such a line isn't a request. Any other white space makes it an unknown command.
pub fn is_blank(line: [u8]) -> Bool { line.all(c => c is ' ' | '\t') }

pub fn parse(line: [u8]) -> Request {
  text = line.utf8() else fail Refusal.unknown_command
  words = text.words().list()
  name = words.first() else fail Refusal.unknown_command
  arguments = words[1..]
  match name {
    "TARIFF" if arguments.is_empty() => :query(:tariff)
    "TARIFF" => :command(:load_tariff(parse_tariff(arguments)))
    "CALIBRATION" if arguments.is_empty() => :query(:calibration)
    "CALIBRATION" => :command(:calibrate(parse_calibration(arguments)))
    "CLOCK" if arguments.is_empty() => :query(:clock)
    "CLOCK" => :command(:set_clock(parse_time(arguments)))
    "PULSES" => :command(:pulses(parse_runs(arguments)))
    "HIRE" => without_arguments(arguments, :command(:hire))
    "PAUSE" => :command(:pause(parse_named_ride(arguments)))
    "RESUME" => :command(:resume(parse_named_ride(arguments)))
    "EXTRA" => :command(parse_add_extra(arguments))
    "END" => :command(:end(parse_named_ride(arguments)))
    "FARE" => without_arguments(arguments, :query(:fare))
    "RECEIPT" => without_arguments(arguments, :query(:receipt))
    "DRIVE" if arguments.is_empty() => :query(:drive)
    "DRIVE" => :command(:drive(parse_route(arguments)))
    "PARK" => without_arguments(arguments, :command(:park))
    else => fail Refusal.unknown_command
  }
}

fn without_arguments(arguments: [Str], take request: Request) -> Request {
  if not arguments.is_empty() { fail Refusal.bad_argument }
  request
}

fn parse_number(word: Str) -> Int { word.parse_digits(10) else fail Refusal.bad_argument }

fn parse_fee(word: Str) -> Fee { Fee.of(parse_number(word)) else fail Refusal.bad_argument }

fn parse_rate(word: Str) -> Rate {
  price = Price.read(word) else fail Refusal.bad_argument
  Rate.of(price) else fail Refusal.bad_argument
}

fn parse_calibration(words: [Str]) -> Calibration {
  [word] = words else fail Refusal.bad_argument
  Calibration.of(parse_number(word)) else fail Refusal.bad_argument
}

fn parse_time(words: [Str]) -> LocalTime {
  [word] = words else fail Refusal.bad_argument
  clock.parse(word) else fail Refusal.bad_argument
}

// The words are `name rupees [ride=N]`.
fn parse_add_extra(words: [Str]) -> Command {
  [name, rupees, ..] = words else fail Refusal.bad_argument
  extra = Extra {
    name: ExtraName.of(name) else fail Refusal.bad_argument,
    rupees: parse_fee(rupees),
  }

  :add_extra(extra, parse_named_ride(words[2..]))
}

// The words are `[ride=N]`. N may be any whole number: one that's too large for a Size is read as
// 2^56, which no server's rides reach.
fn parse_named_ride(words: [Str]) -> Size? {
  if words.is_empty() { return none }
  [word] = words else fail Refusal.bad_argument
  digits = word.strip_prefix("ride=") else fail Refusal.bad_argument
  number = digits.parse_size_clamped() else fail Refusal.bad_argument
  number
}

// ## Pulses and routes

// Runs and legs are written alike: "40" is one second of 40, and "40x60" is 60 such seconds.
fn parse_timed<T>(words: [Str], make: fn(Int, RunLength) -> T fails Refusal) -> List<T> {
  if words.is_empty() { fail Refusal.bad_argument }
  var items = List<T>(), total_seconds = 0
  for word in words {
    (number, length) = word.cut('x')
    seconds = RunLength.of(parse_number(length else "1")) else fail Refusal.bad_argument
    total_seconds += seconds
    if total_seconds > max_seconds_per_request { fail Refusal.bad_argument }
    items.push(make(parse_number(number), seconds))
  }

  items
}

fn parse_runs(words: [Str]) -> List<Run> {
  parse_timed(words, (pulses, seconds) => Run {
    pulses: Size.of(pulses) else fail Refusal.bad_argument,
    seconds,
  })
}

data Leg { kmh: RouteSpeed, seconds: RunLength }

fn parse_legs(words: [Str]) -> List<Leg> {
  parse_timed(words, (kmh, seconds) => Leg {
    kmh: RouteSpeed.of(kmh) else fail Refusal.bad_argument,
    seconds,
  })
}

// The words are `[pace=N] [repeat] leg …`.
fn parse_route(words: [Str]) -> Route {
  var rest = words, pace: Pace = 1
  if rest.first()?.strip_prefix("pace=") is some(number) {
    pace = Pace.of(parse_number(number)) else fail Refusal.bad_argument
    rest = rest[1..]
  }

  repeats = rest.first() == "repeat"
  if repeats { rest = rest[1..] }
  Route { speeds: Frozen.of(speeds_of(parse_legs(rest))), pace, repeats }
}

fn speeds_of(legs: [Leg]) -> RouteSpeeds {
  var speeds = List<RouteSpeed>()
  for leg in legs { speeds.grow_by(leg.seconds, leg.kmh) }
  RouteSpeeds.of(speeds) else fail Refusal.bad_argument
}

// ## Tariffs

// Each word is NAME=VALUE, and they may come in any order.
fn parse_tariff(words: [Str]) -> Tariff {
  var fields = Fields(words)
  tariff = Tariff {
    flag_fall: parse_fee(fields.remove("flag_fall")),
    slow_kmh: ChangeoverSpeed.of(parse_number(fields.remove("slow_kmh")))
      else fail Refusal.bad_argument,
    day_rates: parse_rates(edit fields, prefix: ""),
    night: if fields.unread.has("night") { parse_night(edit fields) } else { none },
    minimum: if fields.unread.has("minimum") { parse_fee(fields.remove("minimum")) } else { 0 },
  }

  if not fields.unread.is_empty() { fail Refusal.bad_argument }
  tariff
}

fn parse_rates(edit fields: Fields, prefix: Str) -> Rates {
  Rates {
    per_km: parse_rate(fields.remove("{prefix}per_km")),
    per_minute: parse_rate(fields.remove("{prefix}per_minute")),
  }
}

fn parse_night(edit fields: Fields) -> Night {
  hours = fields.remove("night")
  [first, second] = hours.split('-').list()[..] else fail Refusal.bad_argument
  from = clock.parse_minute(first) else fail Refusal.bad_argument
  until = clock.parse_minute(second) else fail Refusal.bad_argument
  if from == until { fail Refusal.bad_argument }
  Night { from, until, rates: parse_rates(edit fields, prefix: "night_") }
}

type Fields { unread: Map<Text, Text> }

fn Fields.new(words: [Str]) -> Fields {
  var unread = Map<Text, Text>()
  for word in words {
    (name, value) = word.cut('=')
    if unread.has(name) { fail Refusal.bad_argument }
    unread[name] = value else fail Refusal.bad_argument
  }

  Fields { unread }
}

fn Fields.remove(edit self, name: Str) -> Text {
  @unread.swap_remove(name) else fail Refusal.bad_argument
}
