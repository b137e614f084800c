import ./helpers { TestMeter, day_tariff, meter_after, minimum_tariff, night_tariff }
import ./model { Model, Prices, PulsesPerKm, Rupees, Script, Step, TimedAction }

// ## The wheel and the clock

test "the calibration can be read and set" {
  var meter = TestMeter()
  expect meter.send("CALIBRATION") == "OK 3600"
  pulses = each(500, 2_548, 1_000_000)
  expect meter.send("CALIBRATION {pulses}") == "OK"
  expect meter.send("CALIBRATION") == "OK {pulses}"
}

test "the clock can be set, and moves with the pulses" {
  var meter = TestMeter()
  expect meter.send("CLOCK") == "OK 2027-01-01T12:00:00"
  expect meter.send("CLOCK 2028-02-28T23:59") == "OK"
  expect meter.send("PULSES 0 40x60 35") == "OK implausible_seconds=0"
  expect meter.send("CLOCK") == "OK 2028-02-29T00:00:02"
}

test "the clock can be set back, as far as 1970" {
  var meter = meter_after(["CLOCK 1970-01-01T00:00"])
  expect meter.send("CLOCK") == "OK 1970-01-01T00:00:00"
}

test "a second with more pulses than 200 km/h gives is implausible" {
  var meter = TestMeter()
  expect meter.send("PULSES 200x9 201x3 0 72057594037927936") == "OK implausible_seconds=4"
  expect meter.send("CALIBRATION 1000") == "OK"
  expect meter.send("PULSES 56x9 57") == "OK implausible_seconds=1"
}

test "the pulses that 200 km/h gives are rounded up to a whole one" {
  (calibration, most) = each((500, 28), (3_600, 200), (4_000, 223), (1_000_000, 55_556))
  var meter = meter_after([day_tariff, "CALIBRATION {calibration}", "HIRE"])
  expect meter.send("PULSES {most}") == "OK implausible_seconds=0"
  expect meter.send("PULSES {most + 1}") == "OK implausible_seconds=1"
  expect meter.send("FARE") == "OK status=hired ride=1 fare=102 seconds=2 implausible_seconds=1"
}

test "the clock stops at the end of the year 9999" {
  var meter = meter_after(["CLOCK 9999-12-30T23:59:59", "PULSES 0x86400"])
  expect meter.send("PULSES 0") == "ERR clock_at_end"
  expect meter.send("CLOCK") == "OK 9999-12-31T23:59:59"
}

// ## Tariffs

test "any tariff that the meter shows can be loaded again" (tariff: Tariff) {
  var meter = TestMeter()
  expect meter.send("TARIFF {tariff_fields(tariff)}") == "OK"
  expect meter.state.tariff == tariff
}

// ## Rides

// Returns the fare of a ride on `day_tariff`, in which these requests are sent.
fn fare_after(lines: [Str]) -> Int {
  var meter = meter_after([day_tariff, "HIRE"])
  meter.expect_ok(lines)
  meter.fare()
}

test "a ride needs a tariff, and is hired once and ended once" {
  var meter = TestMeter()
  expect meter.send("FARE") == "OK status=vacant"
  expect meter.send("END") == "ERR no_ride"
  expect meter.send("HIRE") == "ERR no_tariff"
  expect meter.send(day_tariff) == "OK"
  expect meter.send("HIRE now") == "ERR bad_argument"
  expect meter.send("HIRE") == "OK ride=1"
  expect meter.send("HIRE") == "ERR ride_open"
  expect meter.send("END") == "OK status=ended ride=1 fare=100 seconds=0 implausible_seconds=0"
  expect meter.send("END") == "ERR no_ride"
  expect meter.send("HIRE") == "OK ride=2"
}

test "slow traffic is charged by time, and anything faster by distance" {
  expect fare_after(["PULSES 0x600"]) == 100 + 10 * 6
  expect fare_after(["PULSES 9x3600"]) == 100 + 60 * 6
  expect fare_after(["PULSES 10x3600"]) == 100 + 10 * 40
  expect fare_after(["PULSES 60x120 3x60 30x120"]) == 100 + 3 * 40 + 6
}

test "the changeover speed needn't be a whole number of pulses" {
  var meter = meter_after([day_tariff, "CALIBRATION 1000", "HIRE", "PULSES 2x60"])  // 7.2 km/h
  expect meter.fare() == 100 + 6
  _ = meter.send("PULSES 3x1000")  // 10.8 km/h
  expect meter.fare() == 100 + 6 + 3 * 40
}

test "each second's speed is judged alone, so a coarse wheel can make a steady crawl seem fast" {
  // Both wheels give ten minutes at 9 km/h.
  expect fare_after(["PULSES 9x600"]) == 100 + 10 * 6
  coarse = meter_after([day_tariff, "CALIBRATION 1000", "HIRE", "PULSES" + " 2 3".repeat(300)])
  expect coarse.fare() == 100 + 5 * 6 + 900 * 40 / 1_000
}

test "parts of a rupee are carried forward, and not charged until they make a whole one" {
  expect fare_after(["PULSES 0x9 89"]) == 100
  expect fare_after(["PULSES 0x9 45", "FARE", "PULSES 0 45"]) == 102
}

test "implausible seconds are free, and the ride goes on" {
  var meter = meter_after([day_tariff, "HIRE", "PULSES 60x30 900x600 60x30"])
  expect meter.send("FARE") == "OK status=hired ride=1 fare=140 seconds=660 implausible_seconds=600"
}

test "the settings are locked during a ride, and changing them later leaves its fare alone" {
  change = each(day_tariff.replace("40", "80"), "CALIBRATION 1800", "CLOCK 2027-01-07T23:00")
  var meter = meter_after([day_tariff, "PULSES 60x60", "HIRE", "PULSES 60x60"])
  expect meter.send(change) == "ERR ride_open"
  final = meter.send("END")
  expect final == "OK status=ended ride=1 fare=140 seconds=60 implausible_seconds=0"
  expect meter.send(change) == "OK"
  expect meter.send("PULSES 60x60") == "OK implausible_seconds=0"
  expect meter.send("FARE") == final
}

// ## Pauses

test "a pause is free, whether the taxi stands or moves" {
  expect fare_after(["PULSES 0x60", "PAUSE", "PULSES 0x600 60x600", "RESUME", "PULSES 60x60"])
    == 100 + 6 + 40
}

test "a paused ride is still open, and can be ended" {
  var meter = meter_after([day_tariff, "HIRE", "PAUSE", "PULSES 0x5 900"])
  expect meter.send("FARE") == "OK status=paused ride=1 fare=100 seconds=6 implausible_seconds=1"
  for line in [day_tariff, "CALIBRATION 1800", "CLOCK 2027-01-07T23:00", "HIRE"] {
    expect meter.send(line) == "ERR ride_open"
  }

  expect meter.send("END") == "OK status=ended ride=1 fare=100 seconds=6 implausible_seconds=1"
}

test "PAUSE and RESUME can be repeated, but need an open ride" {
  expect fare_after(["RESUME", "PAUSE", "PAUSE", "PULSES 0x60", "RESUME", "PULSES 0x60"]) == 106

  line = each("PAUSE", "RESUME")
  var vacant = TestMeter(), ended = meter_after([day_tariff, "HIRE", "END"])
  expect vacant.send(line) == "ERR no_ride"
  expect ended.send(line) == "ERR no_ride"
}

// ## Extras

test "an extra is added to an open ride, even a paused one, and to no other" {
  var meter = meter_after([day_tariff])
  expect meter.send("EXTRA toll 60") == "ERR no_ride"
  meter.expect_ok(["HIRE", "EXTRA toll 60", "PAUSE", "EXTRA toll 60", "END"])
  expect meter.send("EXTRA toll 60") == "ERR no_ride"
  expect meter.fare() == 220
  expect meter.send("HIRE") == "OK ride=2"
  expect meter.fare() == 100
}

test "a ride has at most 100 extras" {
  var meter = meter_after([day_tariff, "HIRE"])
  for _ in 0..100 { expect meter.send("EXTRA bag 1") == "OK" }
  expect meter.send("EXTRA bag 1") == "ERR too_many_extras"
  expect meter.fare() == 200
}

// ## Naming a ride

test "any whole number may name a ride, and only the open ride's is accepted" {
  command = each("PAUSE", "RESUME", "EXTRA toll 60", "END")
  other = each("0", "1", "3", "20", "72057594037927938", "18446744073709551618")
  var meter = meter_after([day_tariff])
  expect meter.send("{command} ride={other}") == "ERR no_ride"

  meter = meter_after([day_tariff, "HIRE", "END", "HIRE", "PAUSE"])
  expect meter.send("{command} ride={other}") == "ERR wrong_ride"
  expect meter.send("{command} ride=002").starts_with("OK")
}

test "wrong_ride comes after bad_argument, and before too_many_extras" {
  var meter = meter_after([day_tariff, "HIRE"] + List.filled(100, "EXTRA bag 1"))
  expect meter.send("EXTRA bag 100001 ride=2") == "ERR bad_argument"
  expect meter.send("EXTRA bag ride=2") == "ERR bad_argument"
  expect meter.send("EXTRA bag 1 ride=2") == "ERR wrong_ride"
  expect meter.send("EXTRA bag 1 ride=1") == "ERR too_many_extras"
}

// ## Nights

test "the rates change on the second, at both ends of the night" {
  var meter = meter_after([night_tariff, "CLOCK 2027-01-07T21:59", "HIRE", "PULSES 60x180"])
  expect meter.fare() == 100 + 1 * 40 + 105  // That's 2 km at 52.50.

  meter = meter_after([night_tariff, "CLOCK 2027-01-08T05:58", "HIRE", "PULSES 0x180"])
  expect meter.fare() == 100 + 2 * 9 + 1 * 6
}

test "a night may cross midnight, begin or end at it, or be left out" {
  for (tariff, night_hours) in [
    (night_tariff, 8),
    (night_tariff.replace("22:00", "00:00"), 6),
    (night_tariff.replace("06:00", "00:00"), 2),
    (night_tariff.replace("22:00", "01:00"), 5),
    ("{day_tariff}", 0),
  ] {
    meter = meter_after([tariff, "HIRE", "PULSES 0x86400"])
    expect meter.fare() == 100 + 60 * (night_hours * 9 + (24 - night_hours) * 6)
  }
}

// ## Receipts

test "a receipt has each kind of item, and later changes leave it alone" {
  var meter = meter_after([
    night_tariff,
    "CLOCK 2027-01-07T21:55",
    "HIRE",
    "PULSES 37x205 2x115 51x400 500x3",
    "EXTRA toll 60",
    "PAUSE",
    "PULSES 0x90",
    "RESUME",
    "PULSES 0x25",
    "EXTRA luggage 25",
    "END",
  ])
  expected = """
    OK items=7 status=ended ride=1 fare=581 seconds=838 implausible_seconds=3 paused_seconds=90 started=2027-01-07T21:55:00
    item=flag_fall rupees=100
    item=day_distance meters=2106 per_km=40.00 rupees=84
    item=day_time seconds=95 per_minute=6.00 rupees=9
    item=night_distance meters=5666 per_km=52.50 rupees=297
    item=night_time seconds=45 per_minute=9.00 rupees=6
    item=extra name=toll rupees=60
    item=extra name=luggage rupees=25
    """
  expect meter.send("RECEIPT") == expected

  meter.expect_ok([day_tariff, "CALIBRATION 1000", "CLOCK 2027-01-08T12:00", "PULSES 20x60"])
  expect meter.send("RECEIPT") == expected
}

test "an open ride's receipt shows what has been used so far" {
  var meter = meter_after([night_tariff])
  expect meter.send("RECEIPT") == "ERR no_ride"
  expect meter.send("HIRE") == "OK ride=1"
  expect meter.send("PULSES 0") == "OK implausible_seconds=0"
  expect meter.send("RECEIPT") == """
    OK items=2 status=hired ride=1 fare=100 seconds=1 implausible_seconds=0 paused_seconds=0 started=2027-01-01T12:00:00
    item=flag_fall rupees=100
    item=day_time seconds=1 per_minute=6.00 rupees=0
    """
}

test "a distance is priced by its pulses, and not by the receipt's rounded meters" {
  var meter = meter_after([day_tariff.replace("40", "52.50"), "HIRE", "PULSES 69"])  // 19.17 m
  expect meter.send("RECEIPT").ends_with("\nitem=day_distance meters=19 per_km=52.50 rupees=1")
}

// ## Minimum fares

test "a short ride costs the minimum from HIRE on, and its receipt has the difference" {
  var meter = meter_after([minimum_tariff, "HIRE"])
  expect meter.send("FARE") == "OK status=hired ride=1 fare=150 seconds=0 implausible_seconds=0"
  expect meter.send("PULSES 0x30 25x60 0x20") == "OK implausible_seconds=0"
  expect meter.send("END") == "OK status=ended ride=1 fare=150 seconds=110 implausible_seconds=0"
  expect meter.send("RECEIPT") == """
    OK items=4 status=ended ride=1 fare=150 seconds=110 implausible_seconds=0 paused_seconds=0 started=2027-01-01T12:00:00
    item=flag_fall rupees=100
    item=day_distance meters=416 per_km=40.00 rupees=16
    item=day_time seconds=50 per_minute=6.00 rupees=5
    item=minimum_top_up rupees=29
    """
}

test "the top-up leaves the receipt as soon as the ride reaches the minimum" {
  var meter = meter_after([minimum_tariff, "HIRE", "PULSES 90x49"])
  expect meter.send("RECEIPT").ends_with(" rupees=49\nitem=minimum_top_up rupees=1")
  _ = meter.send("PULSES 90")
  expect meter.fare() == 150
  expect meter.send("RECEIPT").ends_with("\nitem=day_distance meters=1250 per_km=40.00 rupees=50")
  _ = meter.send("PULSES 90")
  expect meter.send("RECEIPT") == """
    OK items=2 status=hired ride=1 fare=151 seconds=51 implausible_seconds=0 paused_seconds=0 started=2027-01-01T12:00:00
    item=flag_fall rupees=100
    item=day_distance meters=1275 per_km=40.00 rupees=51
    """
}

test "parts of a rupee don't count toward the minimum" {
  var meter = meter_after([minimum_tariff, "HIRE", "PULSES 90x49 89 0x9"])  // That's 150.89 rupees.
  expect meter.fare() == 150
  expect meter.send("RECEIPT").ends_with("\nitem=minimum_top_up rupees=1")
}

test "an extra is on top of the minimum, and never counts toward it" {
  var meter = meter_after([minimum_tariff, "HIRE", "PULSES 90x20", "EXTRA toll 60"])
  expect meter.fare() == 210
  expect meter.send("RECEIPT")
    .ends_with("\nitem=minimum_top_up rupees=30\nitem=extra name=toll rupees=60")
  _ = meter.send("PULSES 90x40")
  expect meter.send("END") == "OK status=ended ride=1 fare=220 seconds=60 implausible_seconds=0"
}

test "a ride with no pulses costs the flag fall or the minimum, whichever is more" {
  (added, fare) = each(
    ("", 100),
    (" minimum=0", 100),
    (" minimum=80", 100),
    (" minimum=100", 100),
    (" minimum=101", 101),
    (" minimum=100000", 100_000),
  )
  var meter = meter_after([minimum_tariff, "{day_tariff}{added}", "HIRE"])
  expect meter.send("END") == "OK status=ended ride=1 fare={fare} seconds=0 implausible_seconds=0"
}

test "a ride keeps the minimum that it was hired with, even after it has ended" {
  change = each("{day_tariff}", "{day_tariff} minimum=500")
  var meter = meter_after([minimum_tariff, "HIRE", "PULSES 90x20"])
  expect meter.send(change) == "ERR ride_open"
  expect meter.send("END").contains(" fare=150 ")
  final = meter.send("RECEIPT")
  expect meter.send(change) == "OK"
  expect meter.send("RECEIPT") == final
}

// ## Limits

test "the dearest ride that the limits allow is charged exactly, and can still be ended" {
  set_time_limit(120s)
  var meter = meter_after([
    "TARIFF flag_fall=100000 slow_kmh=1 per_km=100000 per_minute=100000",
    "CALIBRATION 1000000",
    "HIRE",
  ])
  for _ in 0..30 {
    expect meter.send("PULSES 55556x86400") == "OK implausible_seconds=0"
  }

  for _ in 0..100 { expect meter.send("EXTRA toll 100000") == "OK" }
  expect meter.send("PULSES 0") == "ERR ride_too_long"
  expect meter.send("END")
    == "OK status=ended ride=1 fare=14410215200 seconds=2592000 implausible_seconds=0"
}

// ## Drives

test "a drive needs no tariff, and each second falls due on the microsecond" {
  var meter = TestMeter()
  expect meter.send("DRIVE") == "OK status=parked seconds=0"
  expect meter.send("DRIVE pace=3 40 0x2 1000", at: 10s) == "OK"
  expect meter.send("DRIVE", at: 10s + 333_333us) == "OK status=driving kmh=40 pace=3 seconds=0"
  expect meter.send("DRIVE", at: 10s + 333_334us) == "OK status=driving kmh=0 pace=3 seconds=1"
  expect meter.send("DRIVE", at: 10s + 999_999us) == "OK status=driving kmh=0 pace=3 seconds=2"
  expect meter.send("DRIVE", at: 11s) == "OK status=driving kmh=1000 pace=3 seconds=3"
  expect meter.send("DRIVE", at: 11s + 333_334us) == "OK status=finished seconds=4"
  expect meter.send("CLOCK", at: 1h) == "OK 2027-01-01T12:00:04"
}

test "a route may last a day, at the highest pace, speed and calibration" {
  var meter = meter_after([day_tariff, "CALIBRATION 1000000", "HIRE", "DRIVE pace=3600 1000x86400"])
  expect meter.send("DRIVE", at: 24s - 1us) == "OK status=driving kmh=1000 pace=3600 seconds=86399"
  expect meter.send("FARE", at: 24s)
    == "OK status=hired ride=1 fare=100 seconds=86400 implausible_seconds=86400"
}

test "a drive stops at a limit only when the second that would pass it falls due" {
  var meter = meter_after([day_tariff, "CLOCK 9999-12-31T23:59:50", "HIRE", "DRIVE 0x60"])
  expect meter.send("DRIVE", at: 10s - 1us) == "OK status=driving kmh=0 pace=1 seconds=9"
  expect meter.send("DRIVE", at: 10s) == "OK status=clock_at_end seconds=9"
  expect meter.send("FARE", at: 1h).starts_with("OK status=hired ride=1 fare=100 seconds=9 ")

  meter = meter_after(["CLOCK 9999-12-31T23:59:50", "DRIVE 0x9"])
  expect meter.send("DRIVE", at: 1h) == "OK status=finished seconds=9"
}

test "a drive that reaches both limits gives the first, or the clock's end if they tie" {
  set_time_limit(120s)
  (hired, reason) = each(("01T23:59:58", "ride_too_long"), ("01T23:59:59", "clock_at_end"))
  var meter = meter_after([day_tariff, "CLOCK 9999-12-{hired}", "HIRE", "PULSES 0x86390"])
  for _ in 0..29 {
    expect meter.send("PULSES 0x86400") == "OK implausible_seconds=0"
  }

  expect meter.send("DRIVE 0x60") == "OK"
  expect meter.send("DRIVE", at: 1h) == "OK status={reason} seconds=10"
}

test "PARK stops a drive, and then time passes only with PULSES" {
  var meter = meter_after([day_tariff, "HIRE"])
  expect meter.send("PARK") == "OK status=parked seconds=0"
  expect meter.send("DRIVE 90x60") == "OK"
  expect meter.send("PARK", at: 2900ms) == "OK status=parked seconds=2"
  expect meter.send("PARK", at: 1h) == "OK status=parked seconds=2"
  expect meter.send("PULSES 90", at: 1h) == "OK implausible_seconds=0"
  expect meter.send("FARE", at: 2h)
    == "OK status=hired ride=1 fare=103 seconds=3 implausible_seconds=0"
  expect meter.send("DRIVE", at: 2h) == "OK status=parked seconds=2"
}

test "PULSES and the wheel's settings wait for a drive, and other reasons come first" {
  setting = each("CALIBRATION 3000", "CLOCK 2027-01-07T10:00")
  var meter = meter_after(["CLOCK 9999-12-31T23:59", "DRIVE 30x3"])
  for line in [setting, "PULSES 1", "PULSES 0x86400"] {
    expect meter.send(line) == "ERR driving"
    expect meter.send("{line}x") == "ERR bad_argument"
  }

  expect meter.send(day_tariff) == "OK"
  expect meter.send("HIRE") == "OK ride=1"
  expect meter.send(setting) == "ERR ride_open"
  expect meter.send("PULSES 1") == "ERR driving"
  expect meter.send("END").starts_with("OK")
  expect meter.send(setting, at: 3s - 1us) == "ERR driving"
  expect meter.send(setting, at: 3s) == "OK"
  expect meter.send("PARK", at: 3s) == "OK status=finished seconds=3"
}

test "the fraction of a pulse carries across repeats, and through the laps before a ride" {
  // A lap gives 15 pulses and 145 parts in 3,600 of another, so every 25th or so has one more.
  laps_before = each(0, 1, 23, 24, 3_599, 3_624, 1_000_000_024)
  var meter = meter_after([day_tariff, "CALIBRATION 637", "DRIVE repeat 25 25 35"])
  expect meter.send("HIRE", at: 3s * laps_before) == "OK ride=1"
  pulses = (laps_before + 1) * 85 * 637 / 3_600 - laps_before * 85 * 637 / 3_600
  expect meter.send("RECEIPT", at: 3s * (laps_before + 1))
    .contains("\nitem=day_distance meters={pulses * 1_000 / 637} ")
}

test "after any silence, a repeating drive is where it should be, or at the clock's end" {
  var meter = meter_after(["CALIBRATION 999999", "DRIVE pace=3600 repeat 1000x86398 7"])
  expect meter.send("DRIVE", at: 86_399s * 100 - 1us)
    == "OK status=driving kmh=7 pace=3600 seconds={86_399 * 360_000 - 1}"
  expect meter.send("DRIVE", at: 24h * 365 * 1_000) == "OK status=clock_at_end seconds=251603495999"
  expect meter.send("CLOCK", at: 24h * 365 * 1_000) == "OK 9999-12-31T23:59:59"
}

test "a new route takes over the unfinished second, whose rest passes at the new pace" {
  var meter = meter_after(["DRIVE pace=10 repeat 30 40"])
  expect meter.send("DRIVE pace=2 50 60", at: 175ms) == "OK"  // A quarter of a second is left.
  expect meter.send("DRIVE", at: 300ms - 1us) == "OK status=driving kmh=50 pace=2 seconds=0"
  expect meter.send("DRIVE", at: 300ms) == "OK status=driving kmh=60 pace=2 seconds=1"
  expect meter.send("DRIVE", at: 800ms) == "OK status=finished seconds=2"
  expect meter.send("CLOCK", at: 1h) == "OK 2027-01-01T12:00:03"
}

test "a slider that dips for a quarter of each second counts each speed for its share" {
  (usual, brief, fare, meters) = each((90, 0, 107, 190), (0, 90, 102, 60))
  var meter = meter_after([night_tariff, "HIRE", "DRIVE repeat {usual}"])
  for second in 0..10 {
    expect meter.send("DRIVE repeat {brief}", at: 1s * second + 850ms) == "OK"
    expect meter.send("DRIVE repeat {usual}", at: 1s * second + 1100ms) == "OK"
  }

  expect meter.send("PARK", at: 10_100ms) == "OK status=parked seconds=0"
  expect meter.send("RECEIPT", at: 1h) == """
    OK items=2 status=hired ride=1 fare={fare} seconds=10 implausible_seconds=0 paused_seconds=0 started=2027-01-01T12:00:00
    item=flag_fall rupees=100
    item=day_distance meters={meters} per_km=40.00 rupees={fare - 100}
    """
}

test "a speed's share is of the meter's second, whatever the pace" {
  var meter = meter_after([night_tariff, "HIRE", "DRIVE pace=2 repeat 100"])
  expect meter.send("DRIVE 20x2", at: 250ms) == "OK"
  expect meter.send("DRIVE", at: 3s) == "OK status=finished seconds=2"

  var pulsed = meter_after([night_tariff, "HIRE", "PULSES 60 20"])
  expect meter.send("RECEIPT", at: 3s) == pulsed.send("RECEIPT")
  expect pulsed.send("RECEIPT").ends_with("\nitem=day_distance meters=22 per_km=40.00 rupees=0")
}

test "a second with two speeds is judged as a whole, as the ride stands when it falls due" {
  (kmh, pulses) = each((0, 0), (18, 9), (20, 10), (400, 200), (402, 201))
  var meter = meter_after([day_tariff, "DRIVE {kmh}"])
  meter.expect_ok(["DRIVE 0", "HIRE"], at: 500ms)
  var pulsed = meter_after([day_tariff, "HIRE", "PULSES {pulses}"])
  expect meter.send("RECEIPT", at: 1s) == pulsed.send("RECEIPT")
}

test "a microsecond's distance carries to a later second, even through the laps before a ride" {
  // The first second is a millionth short of its last pulse, and the ride's second makes that up.
  laps_before = each(1, 2, 1_000_000_000)
  var meter = meter_after([day_tariff, "DRIVE 89"])
  expect meter.send("DRIVE repeat 90", at: 1us) == "OK"
  hired = 1s * laps_before
  expect meter.send("HIRE", at: hired) == "OK ride=1"
  expect meter.send("DRIVE 91", at: hired + 1s - 1us) == "OK"
  expect meter.send("DRIVE", at: hired + 1s) == "OK status=finished seconds=1"
  expect meter.state.ride?.day.pulses == 91
}

test "a stop drops the distance of the unfinished second" {
  var meter = meter_after([day_tariff, "HIRE", "DRIVE 180"])
  meter.expect_ok(["DRIVE 0", "PARK", "DRIVE 36"], at: 500ms)
  expect meter.send("RECEIPT", at: 1500ms).contains(" meters=10 ")
}

test "a drive that follows a stopped one takes over no part of a second or of a pulse" {
  (route, stop) = each(("25x60", "PARK"), ("25x2", "DRIVE"))
  var meter = meter_after([day_tariff, "CALIBRATION 637", "DRIVE {route}"])
  expect meter.send(stop, at: 2900ms).ends_with(" seconds=2")  // That's 8.85 pulses.
  meter.expect_ok(["HIRE", "DRIVE 25x60"], at: 2900ms)
  expect meter.send("DRIVE", at: 3900ms - 1us).ends_with(" seconds=0")
  expect meter.send("RECEIPT", at: 3900ms).contains(" meters=6 ")  // That's 4 pulses, and not 5.
}

// ## Generated rides

// Returns the number in each NAME=NUMBER of a reply that has this name.
fn numbers(reply: Str, name: Str) -> List<Int> {
  reply.words().filter_map(word => (try word.strip_prefix("{name}=")).to_int())
}

test "every reply agrees with a plain model, to the letter" (script: Script) {
  var meter = TestMeter(), plain = Model()
  for step in script.all_steps() {
    expect meter.send(step.request()) == plain.apply(step)
    for (query, expected) in plain.answers() { expect meter.send(query) == expected }

    printed = meter.send("RECEIPT")
    expect numbers(printed, "rupees").sum() == numbers(meter.send("FARE"), "fare").sum()
  }
}

test "polling every second gives the same receipt as never polling" (script: Script) {
  var quiet = TestMeter(), polled = TestMeter()
  for step in script.all_steps() {
    _ = quiet.send(step.request())
    if step is :pulses(runs) {
      for run in runs {
        for _ in 0..run.seconds {
          for line in ["PULSES {run.count}", "FARE", "RECEIPT"] { _ = polled.send(line) }
        }
      }
    } else {
      _ = polled.send(step.request())
    }
  }

  expect polled.send("RECEIPT") == quiet.send("RECEIPT")
}

test "a ride that has reached the minimum gets the replies that it would with none" (
  script: Script,
  minimum: Rupees,
) {
  var with_minimum = TestMeter(), without = TestMeter()
  for step in script.all_steps() {
    if step is :load(prices) {
      _ = with_minimum.send(Step.load(Prices { ..prices, minimum }).request())
      _ = without.send(Step.load(Prices { ..prices, minimum: none }).request())
    } else {
      _ = with_minimum.send(step.request())
      _ = without.send(step.request())
    }

    latest = without.state.ride else continue
    extras = latest.extras.sum(extra => extra.rupees)
    if without.fare() - extras >= minimum {
      for query in ["FARE", "RECEIPT"] { expect with_minimum.send(query) == without.send(query) }
    } else {
      expect with_minimum.fare() == minimum + extras
    }
  }
}

test "drives agree with a plain model, whenever the requests come" (
  script: Script,
  pulses_per_km: PulsesPerKm,
  actions: List<TimedAction>,
) {
  // The actions begin between rides or in one, and each may be followed by every query.
  is_hired = each(false, true)
  is_polled = each(false, true)
  var meter = TestMeter(), plain = Model(), at = 0s
  expect meter.send("CALIBRATION {pulses_per_km}") == plain.apply(:calibrate(pulses_per_km))
  for step in script.all_steps().first_items(if is_hired { 3 } else { 2 }) {
    expect meter.send(step.request()) == plain.apply(step)
  }

  for index, timed in actions {
    at += Duration.from_ms(timed.after_ms)
    expect meter.send(timed.action.request(), at) == plain.act(timed)
    if is_polled or index == actions.size - 1 {
      for (query, expected) in plain.answers() { expect meter.send(query, at) == expected }
    }
  }
}

// The slider stays here for this many real microseconds. From 2 km/h up, no pulse is lost to slow
// traffic on a tariff with `slow_kmh=1`.
data SliderPosition {
  kmh: Int where 2 <= it <= 200,
  pace: Int where 1 <= it <= 3_600,
  micros: Int where 0 <= it <= 1_500_000,
}

test "however a slider moves, a ride has just the pulses that an odometer shows" (
  calibration: wheel.Calibration,
  positions: List<SliderPosition>,
) {
  var meter = meter_after([day_tariff.replace("kmh=10", "kmh=1"), "CALIBRATION {calibration}"])
  expect meter.send("HIRE") == "OK ride=1"

  // The odometer is in km/h times the meter's microseconds, and is read as each second ends.
  var at = 0s, meter_micros = 0, odometer = 0, reading = 0
  for position in positions.first_items(20) {
    expect meter.send("DRIVE pace={position.pace} repeat {position.kmh}", at) == "OK"
    at += 1us * position.micros
    lasted = position.micros * position.pace
    meter_micros += lasted
    odometer += position.kmh * lasted
    unfinished = meter_micros % 1_000_000
    if unfinished <= lasted { reading = odometer - position.kmh * unfinished }
  }

  expect meter.send("END", at)
    .ends_with(" seconds={meter_micros / 1_000_000} implausible_seconds=0")
  expect meter.state.ride?.day.pulses == reading.mul_div(calibration, 3_600 * 1_000_000, :floor)
}
