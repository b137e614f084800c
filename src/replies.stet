// Words the reply to each query, and to each command that was accepted.
import ./clock
import ./commands { Outcome }
import ./meter { Meter }
import ./protocol { Query }
import ./receipt { Service }
import ./refusal { Refusal }
import ./ride { Ride }
import ./tariff { Rates, Tariff }

pub fn answer(meter: Meter, query: Query) -> Text {
  match query {
    :tariff => "OK {tariff_fields(meter.tariff else fail Refusal.no_tariff)}"
    :calibration => "OK {meter.calibration}"
    :clock => "OK {clock.format(meter.now)}"
    :fare => fare_reply(meter)
    :receipt => receipt_reply(meter.ride else fail Refusal.no_ride)
    :drive => drive_reply(meter)
  }
}

// The meter is as the command left it.
pub fn confirm(meter: Meter, outcome: Outcome) -> Text {
  match outcome {
    :done => "OK"
    :counted(implausible_seconds) => "OK implausible_seconds={implausible_seconds}"
    :hired(number) => "OK ride={number}"
    :ended => fare_reply(meter)
    :parked => drive_reply(meter)
  }
}

fn drive_reply(meter: Meter) -> Text {
  match meter.motion {
    :driving(current) =>
      "OK status=driving kmh={current.kmh()} pace={current.route.pace} seconds={current.seconds}"
    :stopped(reason, seconds) => "OK status={reason.name} seconds={seconds}"
  }
}

fn fare_reply(meter: Meter) -> Text {
  if meter.ride is some(latest) { "OK {ride_fields(latest)}" } else { "OK status=vacant" }
}

fn ride_fields(ride: Ride) -> Text {
  "status={ride.status.name} ride={ride.number} fare={ride.fare()} seconds={ride.seconds}"
    + " implausible_seconds={ride.implausible_seconds}"
}

// The first line says how many more there are.
fn receipt_reply(ride: Ride) -> Text {
  items = receipt.items(ride)
  var reply = "OK items={items.size} {ride_fields(ride)} paused_seconds={ride.paused_seconds}"
  reply.add(" started={clock.format(ride.started)}")
  for item in items {
    reply.add("\n{service_fields(item.service)} rupees={item.rupees}")
  }

  reply
}

fn service_fields(service: Service) -> Text {
  match service {
    :flag_fall => "item=flag_fall"
    :distance(period, meters, per_km) =>
      "item={period.name}_distance meters={meters} per_km={per_km}"
    :time(period, seconds, per_minute) =>
      "item={period.name}_time seconds={seconds} per_minute={per_minute}"
    :minimum_top_up => "item=minimum_top_up"
    :extra(name) => "item=extra name={name}"
  }
}

// These can be sent back after TARIFF, to load the same tariff.
fn tariff_fields(tariff: Tariff) -> Text {
  var fields = "flag_fall={tariff.flag_fall} slow_kmh={tariff.slow_kmh}"
  fields.add(" {rate_fields(tariff.day_rates, prefix: "")}")
  if tariff.night is some(night) {
    fields.add(" night={clock.format_minute(night.from)}-{clock.format_minute(night.until)}")
    fields.add(" {rate_fields(night.rates, prefix: "night_")}")
  }

  if tariff.minimum > 0 { fields.add(" minimum={tariff.minimum}") }
  fields
}

fn rate_fields(rates: Rates, prefix: Str) -> Text {
  "{prefix}per_km={rates.per_km} {prefix}per_minute={rates.per_minute}"
}
