// README.md's rules for charging, written out one second at a time for the claims to use. None of
// this is built, and it mustn't share the meter's own helpers, or one slip would change both.
import ./ride { Ride }
import ./tariff { Tariff }
import ./usage { Usage }

// Everything that a ride has counted.
pub spec data Tally {
  seconds: Int,
  implausible_seconds: Int,
  paused_seconds: Int,
  day: Charged,
  night: Charged,
}

pub spec data Charged { slow_seconds: Int, fast_seconds: Int, pulses: Int }

pub spec fn of(ride: Ride) -> Tally {
  Tally {
    seconds: ride.seconds,
    implausible_seconds: ride.implausible_seconds,
    paused_seconds: ride.paused_seconds,
    day: charged(ride.day),
    night: charged(ride.night),
  }
}

spec fn charged(used: Usage) -> Charged {
  Charged { slow_seconds: used.slow_seconds, fast_seconds: used.fast_seconds, pulses: used.pulses }
}

// Returns whether `after` is `before` with these seconds counted, and with nothing else changed.
// A stream has the wheel's pulses for each second.
pub spec fn has_counted(before: Ride, stream: [Int], after: Ride) -> Bool {
  differs_only_in_counts(before, after) and of(after) == after_stream(before, stream)
}

pub spec fn differs_only_in_counts(one: Ride, other: Ride) -> Bool {
  one.number == other.number
    and one.tariff == other.tariff
    and one.calibration == other.calibration
    and one.started == other.started
    and one.status == other.status
    and one.extras == other.extras
}

pub spec fn after_stream(ride: Ride, stream: [Int]) -> Tally {
  claim result.seconds == ride.seconds + stream.size

  last = stream.last() else return of(ride)
  after_second(ride, after_stream(ride, stream[..stream.size - 1]), last)
}

// The ride gives just the settings here, and `so_far` gives the counts.
pub spec fn after_second(ride: Ride, so_far: Tally, pulses: Int) -> Tally {
  next = Tally { ..so_far, seconds: so_far.seconds + 1 }
  if pulses * 3_600 > 200 * ride.calibration {
    Tally { ..next, implausible_seconds: so_far.implausible_seconds + 1 }
  } else if ride.status is :paused {
    Tally { ..next, paused_seconds: so_far.paused_seconds + 1 }
  } else if is_in_night(ride.tariff, ride.started + so_far.seconds) {
    Tally { ..next, night: after_charge(ride, so_far.night, pulses) }
  } else {
    Tally { ..next, day: after_charge(ride, so_far.day, pulses) }
  }
}

spec fn after_charge(ride: Ride, so_far: Charged, pulses: Int) -> Charged {
  if pulses * 3_600 < ride.tariff.slow_kmh * ride.calibration {
    Charged { ..so_far, slow_seconds: so_far.slow_seconds + 1 }
  } else {
    Charged { ..so_far, fast_seconds: so_far.fast_seconds + 1, pulses: so_far.pulses + pulses }
  }
}

// It's night if less time has passed since a night last began than a night lasts.
spec fn is_in_night(prices: Tariff, at: Int) -> Bool {
  prices.night is some(night)
    and (at - night.from * 60).floor_mod(86_400)
      < ((night.until - night.from) * 60).floor_mod(86_400)
}

// A stream with the same pulses in every second.
pub spec fn steady(pulses: Int, seconds: Int) -> [Int] {
  claim result.size == max(seconds, 0)

  if seconds <= 0 { [] } else { steady(pulses, seconds - 1) + [pulses] }
}
