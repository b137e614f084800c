// Drives, with each request at an exact real time. main.tests has those that go through the server.
import ./helpers { TestMeter, day_tariff, meter_after, night_tariff }

// ## Time

test "a drive needs no tariff, and each second falls due on the microsecond" {
  var meter = TestMeter()
  expect meter.send("DRIVE") == "OK status=parked seconds=0"
  expect meter.send("DRIVE pace=3 40 0x2 1000", at: 10s) == "OK"
  expect meter.send("DRIVE", at: 10s + 333_333us) == "OK status=driving kmh=40 pace=3 seconds=0"
  expect meter.send("DRIVE", at: 10s + 333_334us) == "OK status=driving kmh=0 pace=3 seconds=1"
  expect meter.send("DRIVE", at: 10s + 999_999us) == "OK status=driving kmh=0 pace=3 seconds=2"
  expect meter.send("DRIVE", at: 11s) == "OK status=driving kmh=1000 pace=3 seconds=3"
  expect meter.send("DRIVE", at: 11s + 333_334us) == "OK status=finished seconds=4"
  expect meter.send("CLOCK", at: 1h) == "OK 2027-01-01T12:00:04"
}

test "a route may last a day, at the highest pace, speed and calibration" {
  var meter = meter_after([day_tariff, "CALIBRATION 1000000", "HIRE", "DRIVE pace=3600 1000x86400"])
  expect meter.send("DRIVE", at: 24s - 1us) == "OK status=driving kmh=1000 pace=3600 seconds=86399"
  expect meter.send("FARE", at: 24s)
    == "OK status=hired ride=1 fare=100 seconds=86400 implausible_seconds=86400"
}

test "the fraction of a pulse carries across repeats, and through the laps before a ride" {
  // A lap gives 15 pulses and 145 parts in 3,600 of another, so every 25th or so has one more.
  laps_before = each(0, 1, 23, 24, 3_599, 3_624, 1_000_000_024)
  var meter = meter_after([day_tariff, "CALIBRATION 637", "DRIVE repeat 25 25 35"])
  expect meter.send("HIRE", at: 3s * laps_before) == "OK ride=1"
  pulses = (laps_before + 1) * 85 * 637 / 3_600 - laps_before * 85 * 637 / 3_600
  expect meter.send("RECEIPT", at: 3s * (laps_before + 1))
    .contains("\nitem=day_distance meters={pulses * 1_000 / 637} ")
}

test "after any silence, a repeating drive is where it should be, or at the clock's end" {
  var meter = meter_after(["CALIBRATION 999999", "DRIVE pace=3600 repeat 1000x86398 7"])
  expect meter.send("DRIVE", at: 86_399s * 100 - 1us)
    == "OK status=driving kmh=7 pace=3600 seconds={86_399 * 360_000 - 1}"
  expect meter.send("DRIVE", at: 24h * 365 * 1_000) == "OK status=clock_at_end seconds=251603495999"
  expect meter.send("CLOCK", at: 24h * 365 * 1_000) == "OK 9999-12-31T23:59:59"
}

test "PULSES and the wheel's settings wait for a drive, and other reasons come first" {
  setting = each("CALIBRATION 3000", "CLOCK 2027-01-07T10:00")
  var meter = meter_after(["CLOCK 9999-12-31T23:59", "DRIVE 30x3"])
  for line in [setting, "PULSES 1", "PULSES 0x86400"] {
    expect meter.send(line) == "ERR driving"
    expect meter.send("{line}x") == "ERR bad_argument"
  }

  expect meter.send(day_tariff) == "OK"
  expect meter.send("HIRE") == "OK ride=1"
  expect meter.send(setting) == "ERR ride_open"
  expect meter.send("PULSES 1") == "ERR driving"
  expect meter.send("END").starts_with("OK")
  expect meter.send(setting, at: 3s - 1us) == "ERR driving"
  expect meter.send(setting, at: 3s) == "OK"
  expect meter.send("PARK", at: 3s) == "OK status=finished seconds=3"
}

test "two rides share a drive, and each pays for its own seconds on its own tariff" {
  var meter = meter_after([night_tariff, "HIRE", "DRIVE 90x6"])
  expect meter.send("END ride=2", at: 2500ms) == "ERR wrong_ride"
  first = "OK status=ended ride=1 fare=102 seconds=2 implausible_seconds=0"
  expect meter.send("END ride=1", at: 2500ms) == first
  expect meter.send(night_tariff.replace("per_km=40", "per_km=80"), at: 2500ms) == "OK"
  expect meter.send("FARE", at: 2500ms) == first
  expect meter.send("HIRE", at: 2500ms) == "OK ride=2"
  expect meter.send("END ride=2", at: 7s)
    == "OK status=ended ride=2 fare=108 seconds=4 implausible_seconds=0"
}

// ## Changing speed

test "a new route takes over the unfinished second, whose rest passes at the new pace" {
  var meter = meter_after(["DRIVE pace=10 repeat 30 40"])
  expect meter.send("DRIVE pace=2 50 60", at: 175ms) == "OK"  // A quarter of a second is left.
  expect meter.send("DRIVE", at: 300ms - 1us) == "OK status=driving kmh=50 pace=2 seconds=0"
  expect meter.send("DRIVE", at: 300ms) == "OK status=driving kmh=60 pace=2 seconds=1"
  expect meter.send("DRIVE", at: 800ms) == "OK status=finished seconds=2"
  expect meter.send("CLOCK", at: 1h) == "OK 2027-01-01T12:00:03"
}

test "a slider that dips for a quarter of each second counts each speed for its share" {
  (usual, brief, fare, meters) = each((90, 0, 107, 190), (0, 90, 102, 60))
  var meter = meter_after([night_tariff, "HIRE", "DRIVE repeat {usual}"])
  for second in 0..10 {
    expect meter.send("DRIVE repeat {brief}", at: 1s * second + 850ms) == "OK"
    expect meter.send("DRIVE repeat {usual}", at: 1s * second + 1100ms) == "OK"
  }

  expect meter.send("PARK", at: 10_100ms) == "OK status=parked seconds=0"
  expect meter.send("RECEIPT", at: 1h) == """
    OK items=2 status=hired ride=1 fare={fare} seconds=10 implausible_seconds=0 paused_seconds=0 started=2027-01-01T12:00:00
    item=flag_fall rupees=100
    item=day_distance meters={meters} per_km=40.00 rupees={fare - 100}
    """
}

test "a speed's share is of the meter's second, whatever the pace" {
  var meter = meter_after([night_tariff, "HIRE", "DRIVE pace=2 repeat 100"])
  expect meter.send("DRIVE 20x2", at: 250ms) == "OK"
  expect meter.send("DRIVE", at: 3s) == "OK status=finished seconds=2"

  var pulsed = meter_after([night_tariff, "HIRE", "PULSES 60 20"])
  expect meter.send("RECEIPT", at: 3s) == pulsed.send("RECEIPT")
  expect pulsed.send("RECEIPT").ends_with("\nitem=day_distance meters=22 per_km=40.00 rupees=0")
}

test "a second with two speeds is judged as a whole, as the ride stands when it falls due" {
  (kmh, pulses) = each((0, 0), (18, 9), (20, 10), (400, 200), (402, 201))
  var meter = meter_after([day_tariff, "DRIVE {kmh}"])
  meter.expect_ok(["DRIVE 0", "HIRE"], at: 500ms)
  var pulsed = meter_after([day_tariff, "HIRE", "PULSES {pulses}"])
  expect meter.send("RECEIPT", at: 1s) == pulsed.send("RECEIPT")
}

test "a microsecond's distance carries to a later second, even through the laps before a ride" {
  // The first second is a millionth short of its last pulse, and the ride's second makes that up.
  laps_before = each(1, 2, 1_000_000_000)
  var meter = meter_after([day_tariff, "DRIVE 89"])
  expect meter.send("DRIVE repeat 90", at: 1us) == "OK"
  hired = 1s * laps_before
  expect meter.send("HIRE", at: hired) == "OK ride=1"
  expect meter.send("DRIVE 91", at: hired + 1s - 1us) == "OK"
  expect meter.send("DRIVE", at: hired + 1s) == "OK status=finished seconds=1"
  expect meter.state.ride?.day.pulses == 91
}

test "the laps before a ride may begin with a second that two routes shared" {
  var meter = meter_after([night_tariff, "CALIBRATION 637", "DRIVE repeat 100"])
  expect meter.send("DRIVE repeat 25 25 35", at: 500ms) == "OK"
  expect meter.send("HIRE", at: 12_500ms) == "OK ride=1"
  meter.expect_ok(["END"], at: 15_500ms)
  expect meter.send("RECEIPT", at: 15_500ms) == """
    OK items=2 status=ended ride=1 fare=100 seconds=3 implausible_seconds=0 paused_seconds=0 started=2027-01-01T12:00:12
    item=flag_fall rupees=100
    item=day_distance meters=23 per_km=40.00 rupees=0
    """
  expect meter.send("DRIVE", at: 15_500ms) == "OK status=driving kmh=25 pace=1 seconds=15"
}

// ## Stopping

test "PARK stops a drive, and then time passes only with PULSES" {
  var meter = meter_after([day_tariff, "HIRE"])
  expect meter.send("PARK") == "OK status=parked seconds=0"
  expect meter.send("DRIVE 90x60") == "OK"
  expect meter.send("PARK", at: 2900ms) == "OK status=parked seconds=2"
  expect meter.send("PARK", at: 1h) == "OK status=parked seconds=2"
  expect meter.send("PULSES 90", at: 1h) == "OK implausible_seconds=0"
  expect meter.send("FARE", at: 2h)
    == "OK status=hired ride=1 fare=103 seconds=3 implausible_seconds=0"
  expect meter.send("DRIVE", at: 2h) == "OK status=parked seconds=2"
}

test "a drive stops at a limit only when the second that would pass it falls due" {
  var meter = meter_after([day_tariff, "CLOCK 9999-12-31T23:59:50", "HIRE", "DRIVE 0x60"])
  expect meter.send("DRIVE", at: 10s - 1us) == "OK status=driving kmh=0 pace=1 seconds=9"
  expect meter.send("DRIVE", at: 10s) == "OK status=clock_at_end seconds=9"
  expect meter.send("FARE", at: 1h).starts_with("OK status=hired ride=1 fare=100 seconds=9 ")

  meter = meter_after(["CLOCK 9999-12-31T23:59:50", "DRIVE 0x9"])
  expect meter.send("DRIVE", at: 1h) == "OK status=finished seconds=9"
}

test "the clock's last second is charged for both of the routes that shared it" {
  var meter = meter_after([night_tariff, "CLOCK 9999-12-31T23:59:58", "HIRE", "DRIVE repeat 90"])
  expect meter.send("DRIVE repeat 0", at: 500ms) == "OK"
  expect meter.send("DRIVE", at: 3s) == "OK status=clock_at_end seconds=1"
  expect meter.send("PULSES 0", at: 3s) == "ERR clock_at_end"
  expect meter.send("END ride=1", at: 3s)
    == "OK status=ended ride=1 fare=100 seconds=1 implausible_seconds=0"
  expect meter.send("RECEIPT", at: 3s)
    .ends_with("\nitem=night_distance meters=12 per_km=52.50 rupees=0")
}

test "a drive that reaches both limits gives the first, or the clock's end if they tie" {
  set_time_limit(120s)
  (hired, reason) = each(("01T23:59:58", "ride_too_long"), ("01T23:59:59", "clock_at_end"))
  var meter = meter_after([day_tariff, "CLOCK 9999-12-{hired}", "HIRE", "PULSES 0x86390"])
  for _ in 0..29 {
    expect meter.send("PULSES 0x86400") == "OK implausible_seconds=0"
  }

  expect meter.send("DRIVE 0x60") == "OK"
  expect meter.send("DRIVE", at: 1h) == "OK status={reason} seconds=10"
}

test "a stop drops the distance of the unfinished second" {
  var meter = meter_after([day_tariff, "HIRE", "DRIVE 180"])
  meter.expect_ok(["DRIVE 0", "PARK", "DRIVE 36"], at: 500ms)
  expect meter.send("RECEIPT", at: 1500ms).contains(" meters=10 ")
}

test "a drive that follows a stopped one takes over no part of a second or of a pulse" {
  (route, stop) = each(("25x60", "PARK"), ("25x2", "DRIVE"))
  var meter = meter_after([day_tariff, "CALIBRATION 637", "DRIVE {route}"])
  expect meter.send(stop, at: 2900ms).ends_with(" seconds=2")  // That's 8.85 pulses.
  meter.expect_ok(["HIRE", "DRIVE 25x60"], at: 2900ms)
  expect meter.send("DRIVE", at: 3900ms - 1us).ends_with(" seconds=0")
  expect meter.send("RECEIPT", at: 3900ms).contains(" meters=6 ")  // That's 4 pulses, and not 5.
}
