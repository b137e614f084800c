// Generated rides and drives, which are compared with a plain model or with each other.
import ./helpers { TestMeter, day_tariff, meter_after }
import ./model { Model, Prices, PulsesPerKm, Rupees, Script, Step, TimedAction }
import ./wheel

// ## Rides

// Returns the number in each NAME=NUMBER of a reply that has this name.
fn numbers(reply: Str, name: Str) -> List<Int> {
  reply.words().filter_map(word => (try word.strip_prefix("{name}=")).to_int())
}

test "every reply agrees with a plain model, to the letter" (script: Script) {
  var meter = TestMeter(), plain = Model()
  for step in script.all_steps() {
    expect meter.send(step.request()) == plain.apply(step)
    for (query, expected) in plain.answers() { expect meter.send(query) == expected }

    printed = meter.send("RECEIPT")
    expect numbers(printed, "rupees").sum() == numbers(meter.send("FARE"), "fare").sum()
  }
}

test "polling every second gives the same receipt as never polling" (script: Script) {
  var quiet = TestMeter(), polled = TestMeter()
  for step in script.all_steps() {
    _ = quiet.send(step.request())
    if step is :pulses(runs) {
      for run in runs {
        for _ in 0..run.seconds {
          for line in ["PULSES {run.count}", "FARE", "RECEIPT"] { _ = polled.send(line) }
        }
      }
    } else {
      _ = polled.send(step.request())
    }
  }

  expect polled.send("RECEIPT") == quiet.send("RECEIPT")
}

test "a ride that has reached the minimum gets the replies that it would with none" (
  script: Script,
  minimum: Rupees,
) {
  var with_minimum = TestMeter(), without = TestMeter()
  for step in script.all_steps() {
    if step is :load(prices) {
      _ = with_minimum.send(Step.load(Prices { ..prices, minimum }).request())
      _ = without.send(Step.load(Prices { ..prices, minimum: none }).request())
    } else {
      _ = with_minimum.send(step.request())
      _ = without.send(step.request())
    }

    latest = without.state.ride else continue
    extras = latest.extras.sum(extra => extra.rupees)
    if without.fare() - extras >= minimum {
      for query in ["FARE", "RECEIPT"] { expect with_minimum.send(query) == without.send(query) }
    } else {
      expect with_minimum.fare() == minimum + extras
    }
  }
}

// ## Drives

test "drives agree with a plain model, whenever the requests come" (
  script: Script,
  pulses_per_km: PulsesPerKm,
  actions: List<TimedAction>,
) {
  // The actions begin between rides or in one, and each may be followed by every query.
  is_hired = each(false, true)
  is_polled = each(false, true)
  var meter = TestMeter(), plain = Model(), at = 0s
  expect meter.send("CALIBRATION {pulses_per_km}") == plain.apply(:calibrate(pulses_per_km))
  for step in script.all_steps().first_items(if is_hired { 3 } else { 2 }) {
    expect meter.send(step.request()) == plain.apply(step)
  }

  for index, timed in actions {
    at += Duration.from_ms(timed.after_ms)
    expect meter.send(timed.action.request(), at) == plain.act(timed)
    if is_polled or index == actions.size - 1 {
      for (query, expected) in plain.answers() { expect meter.send(query, at) == expected }
    }
  }
}

// The slider stays here for this many real microseconds. From 2 km/h up, no pulse is lost to slow
// traffic on a tariff with `slow_kmh=1`.
data SliderPosition {
  kmh: Int where 2 <= it <= 200,
  pace: Int where 1 <= it <= 3_600,
  micros: Int where 0 <= it <= 1_500_000,
}

test "however a slider moves, a ride has just the pulses that an odometer shows" (
  calibration: wheel.Calibration,
  positions: List<SliderPosition>,
) {
  var meter = meter_after([day_tariff.replace("kmh=10", "kmh=1"), "CALIBRATION {calibration}"])
  expect meter.send("HIRE") == "OK ride=1"

  // The odometer is in km/h times the meter's microseconds, and is read as each second ends.
  var at = 0s, meter_micros = 0, odometer = 0, reading = 0
  for position in positions.first_items(20) {
    expect meter.send("DRIVE pace={position.pace} repeat {position.kmh}", at) == "OK"
    at += 1us * position.micros
    lasted = position.micros * position.pace
    meter_micros += lasted
    odometer += position.kmh * lasted
    unfinished = meter_micros % 1_000_000
    if unfinished <= lasted { reading = odometer - position.kmh * unfinished }
  }

  expect meter.send("END", at)
    .ends_with(" seconds={meter_micros / 1_000_000} implausible_seconds=0")
  expect meter.state.ride?.day.pulses == reading.mul_div(calibration, 3_600 * 1_000_000, :floor)
}
