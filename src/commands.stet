// Carries out each request, and words its reply.
import ./clock
import ./meter { Meter }
import ./protocol { Command, Query }
import ./receipt { Service }
import ./refusal { Refusal }
import ./ride { Ride }
import ./tally
import ./tariff { Rates, Tariff }
import ./wheel { Run }

pub fn answer(meter: Meter, query: Query) -> Text {
  match query {
    :tariff => "OK {tariff_fields(meter.tariff else fail Refusal.no_tariff)}"
    :calibration => "OK {meter.calibration}"
    :clock => "OK {clock.format(meter.now)}"
    :fare => fare_reply(meter)
    :receipt => receipt_reply(meter.ride else fail Refusal.no_ride)
  }
}

// If this fails, discard the meter, since the command may have been carried out in part.
pub fn run(edit meter: Meter, command: Command) -> Text {
  match command {
    :load_tariff(tariff) => meter.load_tariff(tariff)
    :calibrate(calibration) => meter.calibrate(calibration)
    :set_clock(now) => meter.set_clock(now)
    :pulses(runs) => return count_pulses(edit meter, runs)
    :hire => return "OK ride={meter.hire()}"
    :pause => meter.set_ride_status(:paused)
    :resume => meter.set_ride_status(:hired)
    :add_extra(extra) => meter.add_extra(extra)
    :end => {
      meter.set_ride_status(:ended)
      return fare_reply(meter)
    }
  }

  "OK"
}

fn count_pulses(edit meter: Meter, runs: [Run]) -> Text {
  claim if succeeds { tally.has_passed(old meter, tally.stream_of(runs), meter) }

  var implausible_seconds = 0
  for at, run in runs {
    invariant tally.has_passed(old meter, tally.stream_of(runs[..at]), meter)

    spec so_far = meter
    meter.count_pulses(run)
    proof tally.lines_join(
      old meter,
      tally.stream_of(runs[..at]),
      so_far,
      tally.steady(run.pulses, run.seconds),
      meter,
    )
    if not wheel.is_plausible(run.pulses, meter.calibration) { implausible_seconds += run.seconds }
  }

  "OK implausible_seconds={implausible_seconds}"
}

fn fare_reply(meter: Meter) -> Text {
  if meter.ride is some(latest) { "OK {ride_fields(latest)}" } else { "OK status=vacant" }
}

fn ride_fields(ride: Ride) -> Text {
  "status={ride.status.name} ride={ride.number} fare={ride.fare()} seconds={ride.seconds}"
    + " implausible_seconds={ride.implausible_seconds}"
}

// The first line says how many more there are.
fn receipt_reply(ride: Ride) -> Text {
  items = receipt.items(ride)
  var reply = "OK items={items.size} {ride_fields(ride)} paused_seconds={ride.paused_seconds}"
  reply.add(" started={clock.format(ride.started)}")
  for item in items {
    reply.add("\n{service_fields(item.service)} rupees={item.rupees}")
  }

  reply
}

fn service_fields(service: Service) -> Text {
  match service {
    :flag_fall => "item=flag_fall"
    :distance(period, meters, per_km) =>
      "item={period.name}_distance meters={meters} per_km={per_km}"
    :time(period, seconds, per_minute) =>
      "item={period.name}_time seconds={seconds} per_minute={per_minute}"
    :extra(name) => "item=extra name={name}"
  }
}

// These can be sent back after TARIFF, to load the same tariff.
fn tariff_fields(tariff: Tariff) -> Text {
  var fields = "flag_fall={tariff.flag_fall} slow_kmh={tariff.slow_kmh}"
  fields.add(" {rate_fields(tariff.day_rates, prefix: "")}")
  if tariff.night is some(night) {
    fields.add(" night={clock.format_minute(night.from)}-{clock.format_minute(night.until)}")
    fields.add(" {rate_fields(night.rates, prefix: "night_")}")
  }

  fields
}

fn rate_fields(rates: Rates, prefix: Str) -> Text {
  "{prefix}per_km={rates.per_km} {prefix}per_minute={rates.per_minute}"
}
