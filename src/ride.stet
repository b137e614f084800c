// One ride, and what each of its seconds is charged for. It keeps exact counts of pulses and
// seconds, and never a rounded amount, so asking for the fare can't affect it.
import ./clock { LocalTime }
import ./refusal { Refusal }
import ./tally
import ./tariff { Fee, Tariff }
import ./usage { Seconds, Usage }
import ./wheel { Calibration, Run }

pub type Status = hired | paused | ended

const max_extras = 100

// A toll, say, or a charge for luggage.
pub data Extra { name: ExtraName, rupees: Fee }

pub type ExtraName = Text where 1 <= it.size <= 64 and it.bytes.all(c => is_name_byte(c))

fn is_name_byte(c: u8) -> Bool { c is 'a'..='z' | 'A'..='Z' | '0'..='9' | '-' | '_' }

pub type Ride {
  pub readonly number: Size,
  pub readonly tariff: Tariff,
  pub readonly calibration: Calibration,
  pub readonly started: LocalTime,
  pub readonly status: Status = :hired,
  pub readonly seconds: Seconds = 0,
  pub readonly day: Usage = Usage(),
  pub readonly night: Usage = Usage(),
  pub readonly paused_seconds: Seconds = 0,
  pub readonly implausible_seconds: Seconds = 0,
  pub readonly extras: List<Extra> = [],
} where extras.size <= max_extras
  // Each second is counted in exactly one way.
  claim @seconds == @day.seconds() + @night.seconds() + @paused_seconds + @implausible_seconds

pub fn Ride.new(
  number: Size,
  tariff: Tariff,
  calibration: Calibration,
  started: LocalTime,
) -> Ride {
  claim result.fare() == max(tariff.flag_fall, tariff.minimum)

  Ride { number, tariff, calibration, started }
}

pub fn Ride.is_open(self) -> Bool {
  // Many claims rely on this. A paused ride is open too, so it keeps the settings locked.
  claim result == (@status is :hired | :paused)

  @status is not :ended
}

// In whole rupees.
pub fn Ride.fare(self) -> Int {
  spec extras = @extras.sum(extra => extra.rupees)
  claim result == max(@tariff.minimum, @metered_fare()) + extras

  // I never pay less than the minimum plus my extras.
  claim result >= @tariff.minimum + extras

  // Once my ride has reached the minimum by itself, the minimum costs me nothing.
  claim if @metered_fare() >= @tariff.minimum { result == @metered_fare() + extras }

  @metered_fare() + @top_up() + @extras.sum(extra => extra.rupees)
}

// What the flag fall, the distance and the time come to.
pub fn Ride.metered_fare(self) -> Int {
  // The day's usage is priced at the day rates, and the night's at the night rates.
  spec at_night = if @tariff.night is some(night) { night.rates } else { @tariff.day_rates }
  spec day_metered = @day.pulses * @tariff.day_rates.per_km.units / (100 * @calibration)
    + @day.slow_seconds * @tariff.day_rates.per_minute.units / (100 * 60)
  spec night_metered = @night.pulses * at_night.per_km.units / (100 * @calibration)
    + @night.slow_seconds * at_night.per_minute.units / (100 * 60)
  claim result == @tariff.flag_fall + day_metered + night_metered

  @tariff.flag_fall
    + @day.charge(@tariff.day_rates, @calibration)
    + @night.charge(@tariff.night_rates(), @calibration)
}

// How far the ride is short of the minimum. Extras don't count toward that.
pub fn Ride.top_up(self) -> Int { max(@tariff.minimum - @metered_fare(), 0) }

// Asking for the status that an open ride already has changes nothing.
pub fn Ride.set_status(edit self, status: Status) {
  proved require @is_open()
  claim @status == status
  claim @fare() == old @fare()

  @status = status
}

pub fn Ride.add_extra(edit self, extra: Extra) {
  proved require @is_open()
  claim succeeds == (old @extras.size < 100)
  claim @extras == if succeeds { old @extras + [extra] } else { old @extras }
  claim @fare() == old @fare() + if succeeds { extra.rupees } else { 0 }

  if @extras.size >= max_extras { fail Refusal.too_many_extras }
  @extras.push(extra)
}

pub fn Ride.count_run(edit self, run: Run) {
  require LocalTime.of(@started + @seconds + run.seconds) is not none
  claim succeeds == (old @seconds + run.seconds <= tally.longest_ride_seconds)
  claim if fails { self == old self }

  // This is the rule for charging.
  claim if succeeds {
    tally.has_counted(old self, tally.steady(run.pulses, run.seconds), self)
  }

  // The rest are harms that it must never lead to. First, the fare never goes down.
  claim @fare() >= old @fare() and @metered_fare() >= old @metered_fare()

  // No second is charged for both time and distance.
  claim @charged_seconds() == old @charged_seconds() or @charged_pulses() == old @charged_pulses()

  // A pause is free, and so are pulses that no taxi could give.
  claim if old @status is :paused or tally.is_implausible(run.pulses, old @calibration) {
    @fare() == old @fare()
  }

  if @seconds + run.seconds > usage.max_seconds { fail Refusal.ride_too_long }
  for done in 0..run.seconds {
    invariant tally.has_counted(old self, tally.steady(run.pulses, done), self)

    // The proof is much quicker when it takes the fare one second at a time.
    invariant @metered_fare() >= old @metered_fare()

    @count_second(run.pulses)
  }
}

fn Ride.count_second(edit self, pulses: Size) {
  require @seconds < usage.max_seconds and LocalTime.of(@started + @seconds) is not none

  // Nothing is charged at the night rates by day, or at the day rates by night.
  spec is_night = (old @tariff).is_night(old @started + old @seconds)
  claim if is_night { @day == old @day } else { @night == old @night }
  claim tally.of(self) == tally.after_second(old self, tally.of(old self), pulses)
  claim @fare() >= old @fare() and @metered_fare() >= old @metered_fare()

  edit period = if @tariff.is_night(@started + @seconds) { @night } else { @day }
  if not wheel.is_plausible(pulses, @calibration) {
    @implausible_seconds += 1
  } else if @status is :paused {
    @paused_seconds += 1
  } else if wheel.is_slower_than(@tariff.slow_kmh, pulses, @calibration) {
    period.add_slow_second()
  } else {
    period.add_fast_second(pulses)
  }

  @seconds += 1
}

spec fn Ride.charged_seconds(self) -> Int { @day.slow_seconds + @night.slow_seconds }

spec fn Ride.charged_pulses(self) -> Int { @day.pulses + @night.pulses }
