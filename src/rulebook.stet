// README.md's rules for commands, written out for the claims to use: when each is accepted, what it
// does and what it may change. None of this is built, and it mustn't share the helpers that carry
// out a command, or one slip would change both.
import ./logbook
import ./meter { Meter }
import ./protocol { Command }
import ./tally
import ./wheel { Run }

pub spec fn is_allowed(meter: Meter, command: Command) -> Bool {
  is_open = meter.ride is some(latest) and latest.status is not :ended
  if named_ride(command) is some(number) and meter.ride?.number != number { return false }
  match command {
    :load_tariff(_) => not is_open
    :calibrate(_) | :set_clock(_) => not is_open and meter.motion is not :driving(_)
    :pulses(runs) => is_time_allowed(meter, runs)
    :hire => not is_open and meter.tariff is not none
    :pause(_) | :resume(_) | :end(_) => is_open
    :add_extra(_, _) => is_open and meter.ride is some(open) and open.extras.size < 100
    :drive(_) | :park => true
  }
}

pub spec fn named_ride(command: Command) -> Size? {
  match command {
    :pause(named) | :resume(named) | :add_extra(_, named) | :end(named) => named
    :load_tariff(_) | :calibrate(_) | :set_clock(_) | :pulses(_) | :hire | :drive(_) | :park => none
  }
}

// The parser never gives a line with no runs.
pub spec fn is_time_allowed(meter: Meter, runs: [Run]) -> Bool {
  (meter.motion is not :driving(_) or runs.size == 0)
    and runs.sum(run => run.seconds) <= tally.seconds_left(meter)
}

pub spec fn is_carried_out(
  before: Meter,
  command: Command,
  at: MonotonicTime,
  after: Meter,
) -> Bool {
  // This keeps the parts of a rupee too, which don't show in the fare yet.
  has_same_counts = before.ride is some(earlier)
    and after.ride is some(later)
    and tally.of(later) == tally.of(earlier)
  is_free = has_same_counts and after.shown_fare() == before.shown_fare()
  match command {
    :load_tariff(tariff) => after.tariff == tariff
    :calibrate(calibration) => after.calibration == calibration
    :set_clock(now) => after.now == now
    :pulses(runs) => tally.has_passed(before, tally.stream_of(runs), after)
    :hire => after.ride is some(hired)
      and hired.status is :hired
      and hired.seconds == 0
      and hired.extras.size == 0
      and before.tariff is some(loaded)
      and hired.fare() == max(loaded.flag_fall, loaded.minimum)
    :pause(_) => after.ride?.status == :paused and is_free
    :resume(_) => after.ride?.status == :hired and is_free
    :add_extra(extra, _) => has_same_counts
      and after.shown_fare() == before.shown_fare() + extra.rupees
      and before.ride is some(without)
      and after.ride?.extras == without.extras + [extra]
    :end(_) => after.ride?.status == :ended and is_free
    :drive(route) => logbook.has_started(before.motion, route, at, after.motion)
    :park => if before.motion is :driving(current) {
      after.motion == :stopped(:parked, current.seconds)
    } else {
      after == before
    }
  }
}

// Each of these parts of the meter is changed only by the commands that are named beside it.
pub spec fn leaves_the_rest(before: Meter, command: Command, after: Meter) -> Bool {
  (after.tariff == before.tariff or command is :load_tariff(_))
    and (after.calibration == before.calibration or command is :calibrate(_))
    and (after.now == before.now or command is :set_clock(_) | :pulses(_))
    and (after.ride?.status == before.ride?.status
      or command is :hire | :pause(_) | :resume(_) | :end(_))
    and (after.ride?.extras == before.ride?.extras or command is :hire | :add_extra(_, _))
    and (after.motion == before.motion or command is :drive(_) | :park)
    and (after.ride == before.ride or command is not :drive(_) | :park)
}
