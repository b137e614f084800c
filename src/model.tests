// A slow, plain meter, which shares no code with the real one. It writes down every second of a
// ride, and works the bill out afresh each time.

pub data Prices {
  flag_fall: Rupees,
  slow_kmh: Int where 1 <= it <= 200,
  day: Rates,
  night: Night?,
  minimum: Rupees?,
}

pub data Rates { km_paisa: Paisa, minute_paisa: Paisa }

pub data Night { from: Edge, until: Edge, rates: Rates } where from != until

// Nights begin and end at these times, and the clock is set to just before one of them, so that
// short rides cross an end of the night, or both.
pub table Edge | minute: Int {
  at_0000      | 0
  at_0001      | 1
  at_0600      | 6 * 60
  at_0601      | 6 * 60 + 1
  at_2230      | 22 * 60 + 30
  at_2359      | 23 * 60 + 59
}

pub type Rupees = Int where 0 <= it <= 500
pub type Paisa = Int where 0 <= it <= 20_000
pub type PulsesPerKm = Int where 500 <= it <= 8_000
pub type RideNumber = Int where 0 <= it <= 3
pub type Span = Int where 1 <= it <= 180  // In seconds.

pub data Run { count: Int where 0 <= it <= 300, seconds: Span }

pub type Runs = List<Run> where 1 <= it.size <= 3

pub type Step =
  | load(Prices)
  | calibrate(PulsesPerKm)
  | set_clock(before: Edge, seconds: Span)
  | pulses(Runs)
  | garbled_pulses(Runs)  // The line's last word isn't a run.
  | hire
  | pause
  | resume
  | extra(Rupees)
  | end
  | for_ride(number: RideNumber, step: Step)  // The step's line, with ride=N as its last word.

pub data Script { prices: Prices, starts_at_dusk: Bool, steps: List<Step> }

// A script begins by hiring the taxi 90 seconds before an end of its night.
pub fn Script.all_steps(self) -> List<Step> {
  edge = if @starts_at_dusk { @prices.night?.from } else { @prices.night?.until }
  start: List<Step> = [:load(@prices), :set_clock(edge else :at_0000, 90), :hire]
  start + @steps
}

pub data Leg { kmh: Int where 0 <= it <= 250, seconds: Int where 1 <= it <= 9 }

pub type Legs = List<Leg> where 1 <= it.size <= 3

pub data Journey { pace: Int where 1 <= it <= 60, repeats: Bool, legs: Legs }

pub type Action = step(Step) | drive(Journey) | park

// An action, and the real time that passes before it.
pub data TimedAction { after_ms: Int where 0 <= it <= 2_000, action: Action }

// ## Text

pub fn Action.request(self) -> Text {
  match self {
    :step(step) => step.request()
    :drive(journey) => "DRIVE pace={journey.pace} {if journey.repeats { "repeat " } else { "" }}"
      + journey.legs.map(leg => "{leg.kmh}x{leg.seconds}").join(" ")
    :park => "PARK"
  }
}

pub fn Step.request(self) -> Text {
  match self {
    :load(prices) => "TARIFF {prices.fields()}{if prices.minimum == 0 { " minimum=0" } else { "" }}"
    :calibrate(pulses) => "CALIBRATION {pulses}"
    :set_clock(edge, seconds) => "CLOCK {date_and_time(edge.on_the_7th() - seconds)}"
    :pulses(runs) => pulses_line(runs)
    :garbled_pulses(runs) => "{pulses_line(runs)} 5x"
    :hire => "HIRE"
    :pause => "PAUSE"
    :resume => "RESUME"
    :extra(rupees) => "EXTRA toll {rupees}"
    :end => "END"
    :for_ride(number, step) => "{step.request()} ride={number}"
  }
}

fn pulses_line(runs: [Run]) -> Text {
  "PULSES " + runs.map(run => "{run.count}x{run.seconds}").join(" ")
}

fn Prices.fields(self) -> Text {
  by_day = "flag_fall={@flag_fall} slow_kmh={@slow_kmh} per_km={price(@day.km_paisa)}"
    + " per_minute={price(@day.minute_paisa)}"
  minimum = if @minimum is some(least) and least != 0 { " minimum={least}" } else { "" }
  night = @night else return by_day + minimum
  "{by_day} night={hh_mm(night.from.minute)}-{hh_mm(night.until.minute)}"
    + " night_per_km={price(night.rates.km_paisa)}"
    + " night_per_minute={price(night.rates.minute_paisa)}{minimum}"
}

fn price(paisa: Int) -> Text { "{paisa / 100}.{(paisa % 100).zero_pad(2)}" }

fn hh_mm(minute: Int) -> Text { "{(minute / 60).zero_pad(2)}:{(minute % 60).zero_pad(2)}" }

// The model's times are seconds since 2027 began, and they stay within January.
fn date_and_time(at: Int) -> Text {
  "2027-01-{(at / 86_400 + 1).zero_pad(2)}T{hh_mm(at % 86_400 / 60)}:{(at % 60).zero_pad(2)}"
}

fn Edge.on_the_7th(self) -> Int { 6 * 86_400 + @minute * 60 }

// ## The meter

pub type Model {
  prices: Prices? = none,
  pulses_per_km: Int = 3_600,
  now: Int = 12 * 3_600,
  trip: Trip? = none,
  driver: Driver = Driver {},
}

pub fn Model.new() -> Model { Model {} }

fn Model.refusal(self, step: Step) -> Str? {
  is_open = @trip is some(trip) and trip.status != "ended"
  match step {
    :load(_) | :calibrate(_) | :set_clock(_, _) | :hire if is_open => "ride_open"
    :calibrate(_) | :set_clock(_, _) | :pulses(_) if @driver.status == "driving" => "driving"
    :hire if @prices is none => "no_tariff"
    :pause | :resume | :end | :extra(_) if not is_open => "no_ride"
    :extra(_) if @trip?.extras.size == 100 => "too_many_extras"
    :garbled_pulses(_) => "bad_argument"
    :for_ride(_, named) if named is not :pause | :resume | :end | :extra(_) => "bad_argument"
    :for_ride(number, _) if is_open and @trip?.number != number => "wrong_ride"
    else => none
  }
}

// Returns the reply.
pub fn Model.apply(edit self, step: Step) -> Text {
  if @refusal(step) is some(reason) { return "ERR {reason}" }
  match step {
    :load(prices) => @prices = prices
    :calibrate(pulses) => @pulses_per_km = pulses
    :set_clock(edge, seconds) => @now = edge.on_the_7th() - seconds
    :pulses(runs) => return @pass(runs)
    :garbled_pulses(_) => panic("it's always refused")
    :hire => {
      number = (@trip?.number else 0) + 1
      prices = @prices else panic("it was allowed")
      @trip = Trip { number, prices, pulses_per_km: @pulses_per_km, started: @now }
      return "OK ride={number}"
    }
    :pause => @open_trip().status = "paused"
    :resume => @open_trip().status = "hired"
    :extra(rupees) => @open_trip().extras.push(rupees)
    :end => {
      @open_trip().status = "ended"
      return "OK {@open_trip().summary()}"
    }
    :for_ride(_, named) => return @apply(named)
  }

  "OK"
}

fn Model.open_trip(self) -> edit Trip { @trip else panic("the step was allowed") }

fn Model.pass(edit self, runs: [Run]) -> Text {
  var implausible = 0
  for run in runs {
    for _ in 0..run.seconds {
      if not @is_plausible(run.count) { implausible += 1 }
      @pass_second(run.count)
    }
  }

  "OK implausible_seconds={implausible}"
}

fn Model.kmh(self, pulses: Int) -> F64 { F64(pulses * 3_600) / F64(@pulses_per_km) }

fn Model.is_plausible(self, pulses: Int) -> Bool {
  F64(pulses) <= (F64(200 * @pulses_per_km) / 3_600.0).ceil()
}

fn Model.pass_second(edit self, pulses: Int) {
  kmh = @kmh(pulses)
  is_plausible = @is_plausible(pulses)
  if edit @trip is some(trip) and trip.status != "ended" {
    is_night = trip.prices.night is some(night) and night.covers(@now % 86_400 / 60)
    is_paused = trip.status == "paused"
    trip.seconds.push(Second { pulses, kmh, is_plausible, is_night, is_paused })
  }

  @now += 1
}

fn Night.covers(self, minute: Int) -> Bool {
  end = if @until.minute < @from.minute { @until.minute + 1_440 } else { @until.minute }
  @from.minute <= minute < end or @from.minute <= minute + 1_440 < end
}

// Returns each query with its reply.
pub fn Model.answers(self) -> List<(Text, Text)> {
  [
    ("TARIFF", if @prices is some(prices) { "OK {prices.fields()}" } else { "ERR no_tariff" }),
    ("CALIBRATION", "OK {@pulses_per_km}"),
    ("CLOCK", "OK {date_and_time(@now)}"),
    ("FARE", if @trip is some(trip) { "OK {trip.summary()}" } else { "OK status=vacant" }),
    ("RECEIPT", if @trip is some(trip) { trip.receipt() } else { "ERR no_ride" }),
    ("DRIVE", @driver.reply()),
  ]
}

// ## Drives
// The model's drive never waits for a request. It moves on in every real millisecond.

data Driver {
  status: Text = "parked",
  pace: Int = 1,
  repeats: Bool = false,
  ahead: List<Int> = [],  // The speed in each second that's still to come.
  seconds: Int = 0,
  second_thousandths: Int = 0,
  pulse_parts: Int = 0,  // A pulse has 3,600,000.
}

fn Driver.reply(self) -> Text {
  speed = if @status == "driving" { " kmh={@ahead[0]} pace={@pace}" } else { "" }
  "OK status={@status}{speed} seconds={@seconds}"
}

// Returns the reply.
pub fn Model.act(edit self, timed: TimedAction) -> Text {
  for _ in 0..timed.after_ms { @pass_millisecond() }
  match timed.action {
    :step(step) => @apply(step)
    :drive(journey) => {
      if @driver.status != "driving" { @driver = Driver {} }
      @driver = Driver {
        ..@driver,
        status: "driving",
        pace: journey.pace,
        repeats: journey.repeats,
        ahead: journey.legs.flat_map(leg => List.filled(leg.seconds, Int(leg.kmh))),
        seconds: 0,
      }

      "OK"
    }
    :park => {
      if @driver.status == "driving" { @driver.status = "parked" }
      @driver.reply()
    }
  }
}

fn Model.pass_millisecond(edit self) {
  var thousandths_left = @driver.pace
  while @driver.status == "driving" and thousandths_left > 0 {
    thousandths = min(thousandths_left, 1_000 - @driver.second_thousandths)
    thousandths_left -= thousandths
    @driver.second_thousandths += thousandths
    @driver.pulse_parts += @driver.ahead[0] * thousandths * @pulses_per_km
    if @driver.second_thousandths < 1_000 { continue }

    @driver.second_thousandths = 0
    kmh = @driver.ahead.remove(0)
    @pass_second(@driver.pulse_parts / 3_600_000)
    @driver.pulse_parts %= 3_600_000
    @driver.seconds += 1
    if @driver.repeats { @driver.ahead.push(kmh) }
    if @driver.ahead.is_empty() { @driver.status = "finished" }
  }
}

// ## The bill

data Second { pulses: Int, kmh: F64, is_plausible: Bool, is_night: Bool, is_paused: Bool }

data Trip {
  number: Int,
  prices: Prices,
  pulses_per_km: Int,
  started: Int,
  status: Text = "hired",
  seconds: List<Second> = [],
  extras: List<Int> = [],
}

data Line { words: Text, rupees: Int }

fn Trip.bill(self) -> List<Line> {
  var bill: List<Line> = [Line { words: "flag_fall", rupees: @prices.flag_fall }]
  bill.append(@metered("day", @prices.day))
  if @prices.night is some(night) { bill.append(@metered("night", night.rates)) }
  so_far = bill.sum(line => line.rupees)
  if @prices.minimum is some(least) and so_far < least {
    bill.push(Line { words: "minimum_top_up", rupees: least - so_far })
  }

  bill + @extras.map(rupees => Line { words: "extra name=toll", rupees })
}

fn Trip.metered(self, period: Str, rates: Rates) -> List<Line> {
  charged = @seconds.filter(
    second => second.is_night == (period == "night")
      and not second.is_paused
      and second.is_plausible
  )
  fast = charged.filter(second => second.kmh >= F64(@prices.slow_kmh))
  slow_count = charged.size - fast.size
  var lines = List<Line>()
  if fast.size > 0 {
    meters = fast.sum(second => second.pulses * 1_000) / @pulses_per_km
    lines.push(Line {
      words: "{period}_distance meters={meters} per_km={price(rates.km_paisa)}",
      rupees: fast.sum(second => second.pulses * rates.km_paisa) / @pulses_per_km / 100,
    })
  }

  if slow_count > 0 {
    lines.push(Line {
      words: "{period}_time seconds={slow_count} per_minute={price(rates.minute_paisa)}",
      rupees: slow_count * rates.minute_paisa / 60 / 100,
    })
  }

  lines
}

fn Trip.summary(self) -> Text {
  "status={@status} ride={@number} fare={@bill().sum(line => line.rupees)} seconds={@seconds.size}"
    + " implausible_seconds={@seconds.count(second => not second.is_plausible)}"
}

fn Trip.receipt(self) -> Text {
  bill = @bill()
  paused = @seconds.count(second => second.is_paused and second.is_plausible)
  "OK items={bill.size} {@summary()} paused_seconds={paused} started={date_and_time(@started)}"
    + bill.map(line => "\nitem={line.words} rupees={line.rupees}").join("")
}
