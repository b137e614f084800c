// Carries out each request, and words its reply.
import ./clock
import ./meter { Meter }
import ./protocol { Command, Query }
import ./receipt { Service }
import ./refusal { Refusal }
import ./ride { Ride }
import ./rulebook
import ./tally
import ./tariff { Rates, Tariff }
import ./wheel { Run }

pub fn answer(meter: Meter, query: Query) -> Text {
  match query {
    :tariff => "OK {tariff_fields(meter.tariff else fail Refusal.no_tariff)}"
    :calibration => "OK {meter.calibration}"
    :clock => "OK {clock.format(meter.now)}"
    :fare => fare_reply(meter)
    :receipt => receipt_reply(meter.ride else fail Refusal.no_ride)
    :drive => drive_reply(meter)
  }
}

// `at` is the real time, which the meter should have caught up with. If this fails, discard the
// meter, since the command may have been carried out in part.
pub fn run(edit meter: Meter, command: Command, at: MonotonicTime) -> Text {
  claim succeeds == rulebook.is_allowed(old meter, command)
  claim if succeeds { rulebook.is_carried_out(old meter, command, at, meter) }
  claim rulebook.leaves_the_rest(old meter, command, meter)
  claim if fails and command is not :pulses(_) { meter == old meter }

  // The rest hold for any command, even one that's added later and replaces the whole meter, which
  // the claims on Meter's methods wouldn't see.
  claim if old meter.ride is some(before) and before.is_open() {
    meter.tariff == old meter.tariff
      and meter.calibration == old meter.calibration
      and (command is :pulses(_) or meter.now == old meter.now)
      and meter.ride is some(after)
      and after.number == before.number
      and after.fare() >= before.fare()
  }

  claim if old meter.ride is some(before) and not before.is_open() and command is not :hire {
    meter.ride == before
  }

  // A command that names its ride never changes another ride, or anything else.
  claim if rulebook.named_ride(command) is some(number) and old meter.ride?.number != number {
    meter == old meter
  }

  // During a drive, no command moves the clock or changes the calibration.
  claim if (old meter).motion is :driving(_) {
    meter.now == old meter.now and meter.calibration == old meter.calibration
  }

  match command {
    :load_tariff(tariff) => meter.load_tariff(tariff)
    :calibrate(calibration) => meter.calibrate(calibration)
    :set_clock(now) => meter.set_clock(now)
    :pulses(runs) => return count_pulses(edit meter, runs)
    :hire => return "OK ride={meter.hire()}"
    :pause(named) => meter.set_ride_status(:paused, named)
    :resume(named) => meter.set_ride_status(:hired, named)
    :add_extra(extra, named) => meter.add_extra(extra, named)
    :end(named) => {
      meter.set_ride_status(:ended, named)
      return fare_reply(meter)
    }
    :drive(route) => meter.start_drive(route, at)
    :park => {
      meter.park()
      return drive_reply(meter)
    }
  }

  "OK"
}

fn count_pulses(edit meter: Meter, runs: [Run]) -> Text {
  claim if succeeds { tally.has_passed(old meter, tally.stream_of(runs), meter) }
  claim succeeds == rulebook.is_time_allowed(old meter, runs)

  var implausible_seconds = 0
  for at, run in runs {
    // The runs so far have done what their seconds would do in one stream.
    invariant tally.has_passed(old meter, tally.stream_of(runs[..at]), meter)

    spec so_far = meter
    meter.count_pulses(run)
    proof tally.lines_join(
      old meter,
      tally.stream_of(runs[..at]),
      so_far,
      tally.steady(run.pulses, run.seconds),
      meter,
    )
    if not wheel.is_plausible(run.pulses, meter.calibration) { implausible_seconds += run.seconds }
  }

  "OK implausible_seconds={implausible_seconds}"
}

fn drive_reply(meter: Meter) -> Text {
  match meter.motion {
    :driving(current) =>
      "OK status=driving kmh={current.kmh()} pace={current.route.pace} seconds={current.seconds}"
    :stopped(reason, seconds) => "OK status={reason.name} seconds={seconds}"
  }
}

fn fare_reply(meter: Meter) -> Text {
  if meter.ride is some(latest) { "OK {ride_fields(latest)}" } else { "OK status=vacant" }
}

fn ride_fields(ride: Ride) -> Text {
  "status={ride.status.name} ride={ride.number} fare={ride.fare()} seconds={ride.seconds}"
    + " implausible_seconds={ride.implausible_seconds}"
}

// The first line says how many more there are.
fn receipt_reply(ride: Ride) -> Text {
  items = receipt.items(ride)
  var reply = "OK items={items.size} {ride_fields(ride)} paused_seconds={ride.paused_seconds}"
  reply.add(" started={clock.format(ride.started)}")
  for item in items {
    reply.add("\n{service_fields(item.service)} rupees={item.rupees}")
  }

  reply
}

fn service_fields(service: Service) -> Text {
  match service {
    :flag_fall => "item=flag_fall"
    :distance(period, meters, per_km) =>
      "item={period.name}_distance meters={meters} per_km={per_km}"
    :time(period, seconds, per_minute) =>
      "item={period.name}_time seconds={seconds} per_minute={per_minute}"
    :minimum_top_up => "item=minimum_top_up"
    :extra(name) => "item=extra name={name}"
  }
}

// These can be sent back after TARIFF, to load the same tariff.
fn tariff_fields(tariff: Tariff) -> Text {
  var fields = "flag_fall={tariff.flag_fall} slow_kmh={tariff.slow_kmh}"
  fields.add(" {rate_fields(tariff.day_rates, prefix: "")}")
  if tariff.night is some(night) {
    fields.add(" night={clock.format_minute(night.from)}-{clock.format_minute(night.until)}")
    fields.add(" {rate_fields(night.rates, prefix: "night_")}")
  }

  if tariff.minimum > 0 { fields.add(" minimum={tariff.minimum}") }
  fields
}

fn rate_fields(rates: Rates, prefix: Str) -> Text {
  "{prefix}per_km={rates.per_km} {prefix}per_minute={rates.per_minute}"
}
