// A slow, plain meter, which shares no code with the real one. It writes down every second of a
// ride, and works the bill out afresh each time.

pub data Prices {
  flag_fall: Rupees,
  slow_kmh: Int where 1 <= it <= 40,
  day_km_paisa: Paisa,
  day_minute_paisa: Paisa,
  night_km_paisa: Paisa,
  night_minute_paisa: Paisa,
}

pub type Rupees = Int where 0 <= it <= 500
pub type Paisa = Int where 0 <= it <= 20_000
pub type PulsesPerKm = Int where 500 <= it <= 8_000
pub type PulseCount = Int where 0 <= it <= 300
pub type Span = Int where 1 <= it <= 180  // In seconds.

// The clock is set to within three minutes of midnight, and the night is the two minutes around it,
// so that short rides cross both of its ends.
pub type Step =
  | load(Prices)
  | calibrate(PulsesPerKm)
  | set_clock(seconds_to_midnight: Span)
  | pulses(count: PulseCount, seconds: Span)
  | hire
  | pause
  | resume
  | extra(Rupees)
  | end

pub fn Step.request(self) -> Text {
  match self {
    :load(prices) => "TARIFF flag_fall={prices.flag_fall} slow_kmh={prices.slow_kmh}"
      + " per_km={price(prices.day_km_paisa)} per_minute={price(prices.day_minute_paisa)}"
      + " night=23:59-00:01 night_per_km={price(prices.night_km_paisa)}"
      + " night_per_minute={price(prices.night_minute_paisa)}"
    :calibrate(pulses) => "CALIBRATION {pulses}"
    :set_clock(left) =>
      "CLOCK 2027-01-07T23:{(3_600 - left) / 60}:{((3_600 - left) % 60).zero_pad(2)}"
    :pulses(count, seconds) => "PULSES {count}x{seconds}"
    :hire => "HIRE"
    :pause => "PAUSE"
    :resume => "RESUME"
    :extra(rupees) => "EXTRA toll {rupees}"
    :end => "END"
  }
}

fn price(paisa: Int) -> Text { "{paisa / 100}.{(paisa % 100).zero_pad(2)}" }

data Second { pulses: Int, is_night: Bool, is_paused: Bool }

data Trip { prices: Prices, pulses_per_km: Int, seconds: List<Second> = [], extras: List<Int> = [] }

pub type Model {
  prices: Prices? = none,
  pulses_per_km: Int = 3_600,
  second_of_day: Int = 12 * 3_600,
  is_open: Bool = false,
  is_paused: Bool = false,
  trip: Trip? = none,
}

pub fn Model.new() -> Model { Model {} }

fn Model.allows(self, step: Step) -> Bool {
  match step {
    :load(_) | :calibrate(_) | :set_clock(_) => not @is_open
    :hire => not @is_open and @prices is not none
    :pause | :resume | :end => @is_open
    :extra(_) => @is_open and @trip is some(trip) and trip.extras.size < 100
    :pulses(_, _) => true
  }
}

// Returns whether the step is accepted.
pub fn Model.apply(edit self, step: Step) -> Bool {
  if not @allows(step) { return false }
  match step {
    :load(prices) => @prices = prices
    :calibrate(pulses) => @pulses_per_km = pulses
    :set_clock(left) => @second_of_day = 86_400 - left
    :pulses(count, seconds) => {
      for _ in 0..seconds { @pass_second(count) }
    }
    :hire => {
      @trip = Trip { prices: @prices else panic("it was allowed"), pulses_per_km: @pulses_per_km }
      @is_open = true
      @is_paused = false
    }
    :pause => @is_paused = true
    :resume => @is_paused = false
    :extra(rupees) => {
      edit trip = @trip else panic("it was allowed")
      trip.extras.push(rupees)
    }
    :end => @is_open = false
  }

  true
}

fn Model.pass_second(edit self, pulses: Int) {
  is_night = @second_of_day >= 86_340 or @second_of_day < 60
  second = Second { pulses, is_night, is_paused: @is_paused }
  if @is_open and edit @trip is some(trip) { trip.seconds.push(second) }
  @second_of_day = (@second_of_day + 1) % 86_400
}

// Returns the rupees of each item on the latest ride's receipt.
pub fn Model.bill(self) -> List<Int> {
  trip = @trip else return []
  prices = trip.prices
  var bill: List<Int> = [prices.flag_fall]
  for (is_night, km_paisa, minute_paisa) in [
    (false, prices.day_km_paisa, prices.day_minute_paisa),
    (true, prices.night_km_paisa, prices.night_minute_paisa),
  ] {
    charged = trip.seconds.filter(
      second => second.is_night == is_night and not second.is_paused and trip.kmh(second) <= 200.0
    )
    fast = charged.filter(second => trip.kmh(second) >= F64(prices.slow_kmh))
    slow_count = charged.size - fast.size
    if fast.size > 0 {
      bill.push(fast.sum(second => second.pulses * km_paisa) / trip.pulses_per_km / 100)
    }

    if slow_count > 0 { bill.push(slow_count * minute_paisa / 60 / 100) }
  }

  bill + trip.extras
}

fn Trip.kmh(self, second: Second) -> F64 { F64(second.pulses * 3_600) / F64(@pulses_per_km) }
