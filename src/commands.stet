// Carries out each command.
import ./meter { Meter }
import ./protocol { Command }
import ./rulebook
import ./tally
import ./wheel { Run }

// What there is to report about a command that was accepted.
pub type Outcome = done | counted(implausible_seconds: Int) | hired(ride: Int) | ended | parked

// `at` is the real time, which the meter should have caught up with. If this fails, discard the
// meter, since the command may have been carried out in part.
pub fn run(edit meter: Meter, command: Command, at: MonotonicTime) -> Outcome {
  claim succeeds == rulebook.is_allowed(old meter, command)
  claim if succeeds { rulebook.is_carried_out(old meter, command, at, meter) }
  claim rulebook.leaves_the_rest(old meter, command, meter)
  claim if fails and command is not :pulses(_) { meter == old meter }

  // The rest hold for any command, even one that's added later and replaces the whole meter, which
  // the claims on Meter's methods wouldn't see.
  claim if old meter.ride is some(before) and before.is_open() {
    meter.tariff == old meter.tariff
      and meter.calibration == old meter.calibration
      and (command is :pulses(_) or meter.now == old meter.now)
      and meter.ride is some(after)
      and after.number == before.number
      and after.fare() >= before.fare()
  }

  claim if old meter.ride is some(before) and not before.is_open() and command is not :hire {
    meter.ride == before
  }

  // A command that names its ride never changes another ride, or anything else.
  claim if rulebook.named_ride(command) is some(number) and old meter.ride?.number != number {
    meter == old meter
  }

  // During a drive, no command moves the clock or changes the calibration.
  claim if (old meter).motion is :driving(_) {
    meter.now == old meter.now and meter.calibration == old meter.calibration
  }

  match command {
    :load_tariff(tariff) => meter.load_tariff(tariff)
    :calibrate(calibration) => meter.calibrate(calibration)
    :set_clock(now) => meter.set_clock(now)
    :pulses(runs) => return :counted(count_line(edit meter, runs))
    :hire => return :hired(meter.hire())
    :pause(named) => meter.set_ride_status(:paused, named)
    :resume(named) => meter.set_ride_status(:hired, named)
    :add_extra(extra, named) => meter.add_extra(extra, named)
    :end(named) => {
      meter.set_ride_status(:ended, named)
      return :ended
    }
    :drive(route) => meter.start_drive(route, at)
    :park => {
      meter.park()
      return :parked
    }
  }

  :done
}

// Counts a line of pulses, and returns how many of its seconds were implausible.
fn count_line(edit meter: Meter, runs: [Run]) -> Int {
  claim if succeeds { tally.has_passed(old meter, tally.stream_of(runs), meter) }
  claim succeeds == rulebook.is_time_allowed(old meter, runs)

  var implausible_seconds = 0
  for at, run in runs {
    // The runs so far have done what their seconds would do in one stream.
    invariant tally.has_passed(old meter, tally.stream_of(runs[..at]), meter)

    spec so_far = meter
    meter.receive_run(run)
    proof tally.lines_join(
      old meter,
      tally.stream_of(runs[..at]),
      so_far,
      tally.steady(run.pulses, run.seconds),
      meter,
    )
    if not wheel.is_plausible(run.pulses, meter.calibration) { implausible_seconds += run.seconds }
  }

  implausible_seconds
}
