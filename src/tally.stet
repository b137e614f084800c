// README.md's rules for charging, written out one second at a time for the claims to use. None of
// this is built, and it mustn't share the meter's own helpers, or one slip would change both.
import ./meter { Meter }
import ./ride { Ride }
import ./tariff { Tariff }
import ./usage { Usage }
import ./wheel { Run }

// Everything that a ride has counted.
pub spec data Tally {
  seconds: Int,
  implausible_seconds: Int,
  paused_seconds: Int,
  day: Charged,
  night: Charged,
}

pub spec data Charged { slow_seconds: Int, fast_seconds: Int, pulses: Int }

pub spec fn of(ride: Ride) -> Tally {
  Tally {
    seconds: ride.seconds,
    implausible_seconds: ride.implausible_seconds,
    paused_seconds: ride.paused_seconds,
    day: charged(ride.day),
    night: charged(ride.night),
  }
}

spec fn charged(used: Usage) -> Charged {
  Charged { slow_seconds: used.slow_seconds, fast_seconds: used.fast_seconds, pulses: used.pulses }
}

// Returns whether `after` is `before` with these seconds counted, and with nothing else changed.
// A stream has the wheel's pulses for each second.
pub spec fn has_counted(before: Ride, stream: [Int], after: Ride) -> Bool {
  differs_only_in_counts(before, after) and of(after) == after_stream(before, stream)
}

pub spec fn differs_only_in_counts(one: Ride, other: Ride) -> Bool {
  one.number == other.number
    and one.tariff == other.tariff
    and one.calibration == other.calibration
    and one.started == other.started
    and one.status == other.status
    and one.extras == other.extras
}

pub spec fn after_stream(ride: Ride, stream: [Int]) -> Tally {
  claim result.seconds == ride.seconds + stream.size

  last = stream.last() else return of(ride)
  after_second(ride, after_stream(ride, stream[..stream.size - 1]), last)
}

// The ride gives just the settings here, and `so_far` gives the counts.
pub spec fn after_second(ride: Ride, so_far: Tally, pulses: Int) -> Tally {
  next = Tally { ..so_far, seconds: so_far.seconds + 1 }
  if is_implausible(pulses, ride.calibration) {
    Tally { ..next, implausible_seconds: so_far.implausible_seconds + 1 }
  } else if ride.status is :paused {
    Tally { ..next, paused_seconds: so_far.paused_seconds + 1 }
  } else if is_in_night(ride.tariff, ride.started + so_far.seconds) {
    Tally { ..next, night: after_charge(ride, so_far.night, pulses) }
  } else {
    Tally { ..next, day: after_charge(ride, so_far.day, pulses) }
  }
}

// A second is implausible if it would still reach 200 km/h with one pulse fewer.
pub spec fn is_implausible(pulses: Int, calibration: Int) -> Bool {
  (pulses - 1) * 3_600 >= 200 * calibration
}

spec fn after_charge(ride: Ride, so_far: Charged, pulses: Int) -> Charged {
  if pulses * 3_600 < ride.tariff.slow_kmh * ride.calibration {
    Charged { ..so_far, slow_seconds: so_far.slow_seconds + 1 }
  } else {
    Charged { ..so_far, fast_seconds: so_far.fast_seconds + 1, pulses: so_far.pulses + pulses }
  }
}

// It's night if less time has passed since a night last began than a night lasts.
spec fn is_in_night(prices: Tariff, at: Int) -> Bool {
  prices.night is some(night)
    and (at - night.from * 60).floor_mod(86_400)
      < ((night.until - night.from) * 60).floor_mod(86_400)
}

// A stream with the same pulses in every second.
pub spec fn steady(pulses: Int, seconds: Int) -> [Int] {
  claim result.size == max(seconds, 0)

  if seconds <= 0 { [] } else { steady(pulses, seconds - 1) + [pulses] }
}

// The seconds of a line of pulses.
pub spec fn stream_of(runs: [Run]) -> [Int] {
  claim result.size == runs.sum(run => run.seconds)

  last = runs.last() else return []
  stream_of(runs[..runs.size - 1]) + steady(last.pulses, last.seconds)
}

// Returns whether `after` is `before` once these seconds have passed, in a ride or not.
pub spec fn has_passed(before: Meter, stream: [Int], after: Meter) -> Bool {
  after.now == before.now + stream.size
    and after.tariff == before.tariff
    and after.calibration == before.calibration
    and if before.ride is some(open) and open.status is not :ended {
      after.ride is some(later) and has_counted(open, stream, later)
    } else {
      after.ride == before.ride
    }
}

// ## The limits on time

// The last second of the year 9999.
pub const clock_end = 253_402_300_799

pub const longest_ride_seconds = 30 * 86_400

// How many more seconds may pass before the clock ends, or an open ride is as long as it can be.
pub spec fn seconds_left(meter: Meter) -> Int {
  on_clock = clock_end - meter.now
  if meter.ride is some(open) and open.status is not :ended {
    min(on_clock, longest_ride_seconds - open.seconds)
  } else {
    on_clock
  }
}

// ## However the pulses are split
// By the first lemma, any number of lines do what one line with all their seconds does. By the
// second, those seconds decide the receipt, whether they came from PULSES or from a drive. They
// decide the whole meter but for its motion, which PULSES leaves alone.

pub proof fn lines_join(start: Meter, first: [Int], middle: Meter, second: [Int], end: Meter) {
  require has_passed(start, first, middle), has_passed(middle, second, end)

  claim has_passed(start, first + second, end)

  if start.ride is some(before) and before.is_open() and middle.ride is some(between) {
    counts_join(before, first, between, second)
  }
}

pub proof fn seconds_decide_the_meter(start: Meter, stream: [Int], one: Meter, other: Meter) {
  require has_passed(start, stream, one), has_passed(start, stream, other)

  claim one.ride == other.ride and one.now == other.now
  claim if one.motion == other.motion { one == other }
}

proof fn counts_join(start: Ride, first: [Int], middle: Ride, second: [Int]) {
  require has_counted(start, first, middle)

  claim after_stream(middle, second) == after_stream(start, first + second)

  if second.size > 0 { counts_join(start, first, middle, second[..second.size - 1]) }
}
