import ./helpers { TestMeter, day_tariff, meter_after, minimum_tariff, night_tariff }

// ## The wheel and the clock

test "the calibration can be read and set" {
  var meter = TestMeter()
  expect meter.send("CALIBRATION") == "OK 3600"
  pulses = each(500, 2_548, 1_000_000)
  expect meter.send("CALIBRATION {pulses}") == "OK"
  expect meter.send("CALIBRATION") == "OK {pulses}"
}

test "the clock can be set, and moves with the pulses" {
  var meter = TestMeter()
  expect meter.send("CLOCK") == "OK 2027-01-01T12:00:00"
  expect meter.send("CLOCK 2028-02-28T23:59") == "OK"
  expect meter.send("PULSES 0 40x60 35") == "OK implausible_seconds=0"
  expect meter.send("CLOCK") == "OK 2028-02-29T00:00:02"
}

test "the clock can be set back, as far as 1970" {
  var meter = meter_after(["CLOCK 1970-01-01T00:00"])
  expect meter.send("CLOCK") == "OK 1970-01-01T00:00:00"
}

test "a second with more pulses than 200 km/h gives is implausible" {
  var meter = TestMeter()
  expect meter.send("PULSES 200x9 201x3 0 72057594037927936") == "OK implausible_seconds=4"
  expect meter.send("CALIBRATION 1000") == "OK"
  expect meter.send("PULSES 56x9 57") == "OK implausible_seconds=1"
}

test "the pulses that 200 km/h gives are rounded up to a whole one" {
  (calibration, most) = each((500, 28), (3_600, 200), (4_000, 223), (1_000_000, 55_556))
  var meter = meter_after([day_tariff, "CALIBRATION {calibration}", "HIRE"])
  expect meter.send("PULSES {most}") == "OK implausible_seconds=0"
  expect meter.send("PULSES {most + 1}") == "OK implausible_seconds=1"
  expect meter.send("FARE") == "OK status=hired ride=1 fare=102 seconds=2 implausible_seconds=1"
}

test "the clock stops at the end of the year 9999" {
  var meter = meter_after(["CLOCK 9999-12-30T23:59:59", "PULSES 0x86400"])
  expect meter.send("PULSES 0") == "ERR clock_at_end"
  expect meter.send("CLOCK") == "OK 9999-12-31T23:59:59"
}

// ## Tariffs

test "any tariff that the meter shows can be loaded again" (tariff: Tariff) {
  var meter = TestMeter()
  expect meter.send("TARIFF {tariff_fields(tariff)}") == "OK"
  expect meter.state.tariff == tariff
}

// ## Rides

// Returns the fare of a ride on `day_tariff`, in which these requests are sent.
fn fare_after(lines: [Str]) -> Int {
  var meter = meter_after([day_tariff, "HIRE"])
  meter.expect_ok(lines)
  meter.fare()
}

test "a ride needs a tariff, and is hired once and ended once" {
  var meter = TestMeter()
  expect meter.send("FARE") == "OK status=vacant"
  expect meter.send("END") == "ERR no_ride"
  expect meter.send("HIRE") == "ERR no_tariff"
  expect meter.send(day_tariff) == "OK"
  expect meter.send("HIRE now") == "ERR bad_argument"
  expect meter.send("HIRE") == "OK ride=1"
  expect meter.send("HIRE") == "ERR ride_open"
  expect meter.send("END") == "OK status=ended ride=1 fare=100 seconds=0 implausible_seconds=0"
  expect meter.send("END") == "ERR no_ride"
  expect meter.send("HIRE") == "OK ride=2"
}

test "slow traffic is charged by time, and anything faster by distance" {
  expect fare_after(["PULSES 0x600"]) == 100 + 10 * 6
  expect fare_after(["PULSES 9x3600"]) == 100 + 60 * 6
  expect fare_after(["PULSES 10x3600"]) == 100 + 10 * 40
  expect fare_after(["PULSES 60x120 3x60 30x120"]) == 100 + 3 * 40 + 6
}

test "the changeover speed needn't be a whole number of pulses" {
  var meter = meter_after([day_tariff, "CALIBRATION 1000", "HIRE", "PULSES 2x60"])  // 7.2 km/h
  expect meter.fare() == 100 + 6
  _ = meter.send("PULSES 3x1000")  // 10.8 km/h
  expect meter.fare() == 100 + 6 + 3 * 40
}

test "each second's speed is judged alone, so a coarse wheel can make a steady crawl seem fast" {
  // Both wheels give ten minutes at 9 km/h.
  expect fare_after(["PULSES 9x600"]) == 100 + 10 * 6
  coarse = meter_after([day_tariff, "CALIBRATION 1000", "HIRE", "PULSES" + " 2 3".repeat(300)])
  expect coarse.fare() == 100 + 5 * 6 + 900 * 40 / 1_000
}

test "parts of a rupee are carried forward, and not charged until they make a whole one" {
  expect fare_after(["PULSES 0x9 89"]) == 100
  expect fare_after(["PULSES 0x9 45", "FARE", "PULSES 0 45"]) == 102
}

test "implausible seconds are free, and the ride goes on" {
  var meter = meter_after([day_tariff, "HIRE", "PULSES 60x30 900x600 60x30"])
  expect meter.send("FARE") == "OK status=hired ride=1 fare=140 seconds=660 implausible_seconds=600"
}

test "the settings are locked during a ride, and changing them later leaves its fare alone" {
  change = each(day_tariff.replace("40", "80"), "CALIBRATION 1800", "CLOCK 2027-01-07T23:00")
  var meter = meter_after([day_tariff, "PULSES 60x60", "HIRE", "PULSES 60x60"])
  expect meter.send(change) == "ERR ride_open"
  final = meter.send("END")
  expect final == "OK status=ended ride=1 fare=140 seconds=60 implausible_seconds=0"
  expect meter.send(change) == "OK"
  expect meter.send("PULSES 60x60") == "OK implausible_seconds=0"
  expect meter.send("FARE") == final
}

// ## Pauses

test "a pause is free, whether the taxi stands or moves" {
  expect fare_after(["PULSES 0x60", "PAUSE", "PULSES 0x600 60x600", "RESUME", "PULSES 60x60"])
    == 100 + 6 + 40
}

test "a paused ride is still open, and can be ended" {
  var meter = meter_after([day_tariff, "HIRE", "PAUSE", "PULSES 0x5 900"])
  expect meter.send("FARE") == "OK status=paused ride=1 fare=100 seconds=6 implausible_seconds=1"
  for line in [day_tariff, "CALIBRATION 1800", "CLOCK 2027-01-07T23:00", "HIRE"] {
    expect meter.send(line) == "ERR ride_open"
  }

  expect meter.send("END") == "OK status=ended ride=1 fare=100 seconds=6 implausible_seconds=1"
}

test "PAUSE and RESUME can be repeated, but need an open ride" {
  expect fare_after(["RESUME", "PAUSE", "PAUSE", "PULSES 0x60", "RESUME", "PULSES 0x60"]) == 106

  line = each("PAUSE", "RESUME")
  var vacant = TestMeter(), ended = meter_after([day_tariff, "HIRE", "END"])
  expect vacant.send(line) == "ERR no_ride"
  expect ended.send(line) == "ERR no_ride"
}

// ## Extras

test "an extra is added to an open ride, even a paused one, and to no other" {
  var meter = meter_after([day_tariff])
  expect meter.send("EXTRA toll 60") == "ERR no_ride"
  meter.expect_ok(["HIRE", "EXTRA toll 60", "PAUSE", "EXTRA toll 60", "END"])
  expect meter.send("EXTRA toll 60") == "ERR no_ride"
  expect meter.fare() == 220
  expect meter.send("HIRE") == "OK ride=2"
  expect meter.fare() == 100
}

test "a ride has at most 100 extras" {
  var meter = meter_after([day_tariff, "HIRE"])
  for _ in 0..100 { expect meter.send("EXTRA bag 1") == "OK" }
  expect meter.send("EXTRA bag 1") == "ERR too_many_extras"
  expect meter.fare() == 200
}

// ## Naming a ride

test "any whole number may name a ride, and only the open ride's is accepted" {
  command = each("PAUSE", "RESUME", "EXTRA toll 60", "END")
  other = each("0", "1", "3", "20", "72057594037927938", "18446744073709551618")
  var meter = meter_after([day_tariff])
  expect meter.send("{command} ride={other}") == "ERR no_ride"

  meter = meter_after([day_tariff, "HIRE", "END", "HIRE", "PAUSE"])
  expect meter.send("{command} ride={other}") == "ERR wrong_ride"
  expect meter.send("{command} ride=002").starts_with("OK")
}

test "wrong_ride comes after bad_argument, and before too_many_extras" {
  var meter = meter_after([day_tariff, "HIRE"] + List.filled(100, "EXTRA bag 1"))
  expect meter.send("EXTRA bag 100001 ride=2") == "ERR bad_argument"
  expect meter.send("EXTRA bag ride=2") == "ERR bad_argument"
  expect meter.send("EXTRA bag 1 ride=2") == "ERR wrong_ride"
  expect meter.send("EXTRA bag 1 ride=1") == "ERR too_many_extras"
}

// ## Nights

test "the rates change on the second, at both ends of the night" {
  var meter = meter_after([night_tariff, "CLOCK 2027-01-07T21:59", "HIRE", "PULSES 60x180"])
  expect meter.fare() == 100 + 1 * 40 + 105  // That's 2 km at 52.50.

  meter = meter_after([night_tariff, "CLOCK 2027-01-08T05:58", "HIRE", "PULSES 0x180"])
  expect meter.fare() == 100 + 2 * 9 + 1 * 6
}

test "a night may cross midnight, begin or end at it, or be left out" {
  for (tariff, night_hours) in [
    (night_tariff, 8),
    (night_tariff.replace("22:00", "00:00"), 6),
    (night_tariff.replace("06:00", "00:00"), 2),
    (night_tariff.replace("22:00", "01:00"), 5),
    ("{day_tariff}", 0),
  ] {
    meter = meter_after([tariff, "HIRE", "PULSES 0x86400"])
    expect meter.fare() == 100 + 60 * (night_hours * 9 + (24 - night_hours) * 6)
  }
}

// ## Receipts

test "a receipt has each kind of item, and later changes leave it alone" {
  var meter = meter_after([
    night_tariff,
    "CLOCK 2027-01-07T21:55",
    "HIRE",
    "PULSES 37x205 2x115 51x400 500x3",
    "EXTRA toll 60",
    "PAUSE",
    "PULSES 0x90",
    "RESUME",
    "PULSES 0x25",
    "EXTRA luggage 25",
    "END",
  ])
  expected = """
    OK items=7 status=ended ride=1 fare=581 seconds=838 implausible_seconds=3 paused_seconds=90 started=2027-01-07T21:55:00
    item=flag_fall rupees=100
    item=day_distance meters=2106 per_km=40.00 rupees=84
    item=day_time seconds=95 per_minute=6.00 rupees=9
    item=night_distance meters=5666 per_km=52.50 rupees=297
    item=night_time seconds=45 per_minute=9.00 rupees=6
    item=extra name=toll rupees=60
    item=extra name=luggage rupees=25
    """
  expect meter.send("RECEIPT") == expected

  meter.expect_ok([day_tariff, "CALIBRATION 1000", "CLOCK 2027-01-08T12:00", "PULSES 20x60"])
  expect meter.send("RECEIPT") == expected
}

test "an open ride's receipt shows what has been used so far" {
  var meter = meter_after([night_tariff])
  expect meter.send("RECEIPT") == "ERR no_ride"
  expect meter.send("HIRE") == "OK ride=1"
  expect meter.send("PULSES 0") == "OK implausible_seconds=0"
  expect meter.send("RECEIPT") == """
    OK items=2 status=hired ride=1 fare=100 seconds=1 implausible_seconds=0 paused_seconds=0 started=2027-01-01T12:00:00
    item=flag_fall rupees=100
    item=day_time seconds=1 per_minute=6.00 rupees=0
    """
}

test "a distance is priced by its pulses, and not by the receipt's rounded meters" {
  var meter = meter_after([day_tariff.replace("40", "52.50"), "HIRE", "PULSES 69"])  // 19.17 m
  expect meter.send("RECEIPT").ends_with("\nitem=day_distance meters=19 per_km=52.50 rupees=1")
}

// ## Minimum fares

test "a short ride costs the minimum from HIRE on, and its receipt has the difference" {
  var meter = meter_after([minimum_tariff, "HIRE"])
  expect meter.send("FARE") == "OK status=hired ride=1 fare=150 seconds=0 implausible_seconds=0"
  expect meter.send("PULSES 0x30 25x60 0x20") == "OK implausible_seconds=0"
  expect meter.send("END") == "OK status=ended ride=1 fare=150 seconds=110 implausible_seconds=0"
  expect meter.send("RECEIPT") == """
    OK items=4 status=ended ride=1 fare=150 seconds=110 implausible_seconds=0 paused_seconds=0 started=2027-01-01T12:00:00
    item=flag_fall rupees=100
    item=day_distance meters=416 per_km=40.00 rupees=16
    item=day_time seconds=50 per_minute=6.00 rupees=5
    item=minimum_top_up rupees=29
    """
}

test "the top-up leaves the receipt as soon as the ride reaches the minimum" {
  var meter = meter_after([minimum_tariff, "HIRE", "PULSES 90x49"])
  expect meter.send("RECEIPT").ends_with(" rupees=49\nitem=minimum_top_up rupees=1")
  _ = meter.send("PULSES 90")
  expect meter.fare() == 150
  expect meter.send("RECEIPT").ends_with("\nitem=day_distance meters=1250 per_km=40.00 rupees=50")
  _ = meter.send("PULSES 90")
  expect meter.send("RECEIPT") == """
    OK items=2 status=hired ride=1 fare=151 seconds=51 implausible_seconds=0 paused_seconds=0 started=2027-01-01T12:00:00
    item=flag_fall rupees=100
    item=day_distance meters=1275 per_km=40.00 rupees=51
    """
}

test "parts of a rupee don't count toward the minimum" {
  var meter = meter_after([minimum_tariff, "HIRE", "PULSES 90x49 89 0x9"])  // That's 150.89 rupees.
  expect meter.fare() == 150
  expect meter.send("RECEIPT").ends_with("\nitem=minimum_top_up rupees=1")
}

test "an extra is on top of the minimum, and never counts toward it" {
  var meter = meter_after([minimum_tariff, "HIRE", "PULSES 90x20", "EXTRA toll 60"])
  expect meter.fare() == 210
  expect meter.send("RECEIPT")
    .ends_with("\nitem=minimum_top_up rupees=30\nitem=extra name=toll rupees=60")
  _ = meter.send("PULSES 90x40")
  expect meter.send("END") == "OK status=ended ride=1 fare=220 seconds=60 implausible_seconds=0"
}

test "a ride with no pulses costs the flag fall or the minimum, whichever is more" {
  (added, fare) = each(
    ("", 100),
    (" minimum=0", 100),
    (" minimum=80", 100),
    (" minimum=100", 100),
    (" minimum=101", 101),
    (" minimum=100000", 100_000),
  )
  var meter = meter_after([minimum_tariff, "{day_tariff}{added}", "HIRE"])
  expect meter.send("END") == "OK status=ended ride=1 fare={fare} seconds=0 implausible_seconds=0"
}

test "a ride keeps the minimum that it was hired with, even after it has ended" {
  change = each("{day_tariff}", "{day_tariff} minimum=500")
  var meter = meter_after([minimum_tariff, "HIRE", "PULSES 90x20"])
  expect meter.send(change) == "ERR ride_open"
  expect meter.send("END").contains(" fare=150 ")
  final = meter.send("RECEIPT")
  expect meter.send(change) == "OK"
  expect meter.send("RECEIPT") == final
}

// ## Limits

test "the dearest ride that the limits allow is charged exactly, and can still be ended" {
  set_time_limit(120s)
  var meter = meter_after([
    "TARIFF flag_fall=100000 slow_kmh=1 per_km=100000 per_minute=100000",
    "CALIBRATION 1000000",
    "HIRE",
  ])
  for _ in 0..30 {
    expect meter.send("PULSES 55556x86400") == "OK implausible_seconds=0"
  }

  for _ in 0..100 { expect meter.send("EXTRA toll 100000") == "OK" }
  expect meter.send("PULSES 0") == "ERR ride_too_long"
  expect meter.send("END")
    == "OK status=ended ride=1 fare=14410215200 seconds=2592000 implausible_seconds=0"
}
