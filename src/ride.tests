// What a ride costs.
import ./helpers { TestMeter, day_tariff, meter_after, minimum_tariff, night_tariff }

// Returns the fare of a ride on `day_tariff`, in which these requests are sent.
fn fare_after(lines: [Str]) -> Int {
  var meter = meter_after([day_tariff, "HIRE"])
  meter.expect_ok(lines)
  meter.fare()
}

// ## Time and distance

test "slow traffic is charged by time, and anything faster by distance" {
  expect fare_after(["PULSES 0x600"]) == 100 + 10 * 6
  expect fare_after(["PULSES 9x3600"]) == 100 + 60 * 6
  expect fare_after(["PULSES 10x3600"]) == 100 + 10 * 40
  expect fare_after(["PULSES 60x120 3x60 30x120"]) == 100 + 3 * 40 + 6
}

test "the changeover speed needn't be a whole number of pulses" {
  var meter = meter_after([day_tariff, "CALIBRATION 1000", "HIRE", "PULSES 2x60"])  // 7.2 km/h
  expect meter.fare() == 100 + 6
  _ = meter.send("PULSES 3x1000")  // 10.8 km/h
  expect meter.fare() == 100 + 6 + 3 * 40
}

test "each second's speed is judged alone, so a coarse wheel can make a steady crawl seem fast" {
  // Both wheels give ten minutes at 9 km/h.
  expect fare_after(["PULSES 9x600"]) == 100 + 10 * 6
  coarse = meter_after([day_tariff, "CALIBRATION 1000", "HIRE", "PULSES" + " 2 3".repeat(300)])
  expect coarse.fare() == 100 + 5 * 6 + 900 * 40 / 1_000
}

test "parts of a rupee are carried forward, and not charged until they make a whole one" {
  expect fare_after(["PULSES 0x9 89"]) == 100
  expect fare_after(["PULSES 0x9 45", "FARE", "PULSES 0 45"]) == 102
}

test "the dearest ride that the limits allow is charged exactly, and can still be ended" {
  set_time_limit(120s)
  var meter = meter_after([
    "TARIFF flag_fall=100000 slow_kmh=1 per_km=100000 per_minute=100000",
    "CALIBRATION 1000000",
    "HIRE",
  ])
  for _ in 0..30 {
    expect meter.send("PULSES 55556x86400") == "OK implausible_seconds=0"
  }

  for _ in 0..100 { expect meter.send("EXTRA toll 100000") == "OK" }
  expect meter.send("PULSES 0") == "ERR ride_too_long"
  expect meter.send("END")
    == "OK status=ended ride=1 fare=14410215200 seconds=2592000 implausible_seconds=0"
}

// ## Implausible pulses

test "a second with more pulses than 200 km/h gives is implausible" {
  var meter = TestMeter()
  expect meter.send("PULSES 200x9 201x3 0 72057594037927936") == "OK implausible_seconds=4"
  expect meter.send("CALIBRATION 1000") == "OK"
  expect meter.send("PULSES 56x9 57") == "OK implausible_seconds=1"
}

test "the pulses that 200 km/h gives are rounded up to a whole one" {
  (calibration, most) = each((500, 28), (3_600, 200), (4_000, 223), (1_000_000, 55_556))
  var meter = meter_after([day_tariff, "CALIBRATION {calibration}", "HIRE"])
  expect meter.send("PULSES {most}") == "OK implausible_seconds=0"
  expect meter.send("PULSES {most + 1}") == "OK implausible_seconds=1"
  expect meter.send("FARE") == "OK status=hired ride=1 fare=102 seconds=2 implausible_seconds=1"
}

test "implausible seconds are free, and the ride goes on" {
  var meter = meter_after([day_tariff, "HIRE", "PULSES 60x30 900x600 60x30"])
  expect meter.send("FARE") == "OK status=hired ride=1 fare=140 seconds=660 implausible_seconds=600"
}

// ## Pauses

test "a pause is free, whether the taxi stands or moves" {
  expect fare_after(["PULSES 0x60", "PAUSE", "PULSES 0x600 60x600", "RESUME", "PULSES 60x60"])
    == 100 + 6 + 40
}

test "1,001 pulses in a pause count as implausible, though a route can't have that speed" {
  var meter = meter_after([night_tariff, "HIRE", "PAUSE ride=1"])
  expect meter.send("PULSES 0x5 1001 90x4") == "OK implausible_seconds=1"
  expect meter.send("DRIVE 1001") == "ERR bad_argument"
  expect meter.send("RECEIPT") == """
    OK items=1 status=paused ride=1 fare=100 seconds=10 implausible_seconds=1 paused_seconds=9 started=2027-01-01T12:00:00
    item=flag_fall rupees=100
    """
}

test "PAUSE and RESUME can be repeated, but need an open ride" {
  expect fare_after(["RESUME", "PAUSE", "PAUSE", "PULSES 0x60", "RESUME", "PULSES 0x60"]) == 106

  line = each("PAUSE", "RESUME")
  var vacant = TestMeter(), ended = meter_after([day_tariff, "HIRE", "END"])
  expect vacant.send(line) == "ERR no_ride"
  expect ended.send(line) == "ERR no_ride"
}

// ## Nights

test "the rates change on the second, at both ends of the night" {
  var meter = meter_after([night_tariff, "CLOCK 2027-01-07T21:59", "HIRE", "PULSES 60x180"])
  expect meter.fare() == 100 + 1 * 40 + 105  // That's 2 km at 52.50.

  meter = meter_after([night_tariff, "CLOCK 2027-01-08T05:58", "HIRE", "PULSES 0x180"])
  expect meter.fare() == 100 + 2 * 9 + 1 * 6
}

test "a night may cross midnight, begin or end at it, or be left out" {
  for (tariff, night_hours) in [
    (night_tariff, 8),
    (night_tariff.replace("22:00", "00:00"), 6),
    (night_tariff.replace("06:00", "00:00"), 2),
    (night_tariff.replace("22:00", "01:00"), 5),
    ("{day_tariff}", 0),
  ] {
    meter = meter_after([tariff, "HIRE", "PULSES 0x86400"])
    expect meter.fare() == 100 + 60 * (night_hours * 9 + (24 - night_hours) * 6)
  }
}

test "one line of pulses may cross both ends of a night" {
  short_night = night_tariff.replace("22:00-06:00", "12:01-12:02")
  var meter = meter_after([short_night, "HIRE", "PULSES 90x90 0x60 90x30"])
  expect meter.send("RECEIPT") == """
    OK items=5 status=hired ride=1 fare=236 seconds=180 implausible_seconds=0 paused_seconds=0 started=2027-01-01T12:00:00
    item=flag_fall rupees=100
    item=day_distance meters=2250 per_km=40.00 rupees=90
    item=day_time seconds=30 per_minute=6.00 rupees=3
    item=night_distance meters=750 per_km=52.50 rupees=39
    item=night_time seconds=30 per_minute=9.00 rupees=4
    """
}

// ## Minimum fares

test "a ride with no pulses costs the flag fall or the minimum, whichever is more" {
  (added, fare) = each(
    ("", 100),
    (" minimum=0", 100),
    (" minimum=80", 100),
    (" minimum=100", 100),
    (" minimum=101", 101),
    (" minimum=100000", 100_000),
  )
  var meter = meter_after([minimum_tariff, "{day_tariff}{added}", "HIRE"])
  expect meter.send("END") == "OK status=ended ride=1 fare={fare} seconds=0 implausible_seconds=0"
}

test "parts of a rupee don't count toward the minimum" {
  var meter = meter_after([minimum_tariff, "HIRE", "PULSES 90x49 89 0x9"])  // That's 150.89 rupees.
  expect meter.fare() == 150
  expect meter.send("RECEIPT").ends_with("\nitem=minimum_top_up rupees=1")
}

test "an extra is on top of the minimum, and never counts toward it" {
  var meter = meter_after([minimum_tariff, "HIRE", "PULSES 90x20", "EXTRA toll 60"])
  expect meter.fare() == 210
  expect meter.send("RECEIPT")
    .ends_with("\nitem=minimum_top_up rupees=30\nitem=extra name=toll rupees=60")
  _ = meter.send("PULSES 90x40")
  expect meter.send("END") == "OK status=ended ride=1 fare=220 seconds=60 implausible_seconds=0"
}

test "a ride keeps the minimum that it was hired with, even after it has ended" {
  change = each("{day_tariff}", "{day_tariff} minimum=500")
  var meter = meter_after([minimum_tariff, "HIRE", "PULSES 90x20"])
  expect meter.send(change) == "ERR ride_open"
  expect meter.send("END").contains(" fare=150 ")
  final = meter.send("RECEIPT")
  expect meter.send(change) == "OK"
  expect meter.send("RECEIPT") == final
}
