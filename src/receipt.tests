// What a receipt shows.
import ./helpers { day_tariff, meter_after, minimum_tariff, night_tariff }

test "a receipt has each kind of item, and later changes leave it alone" {
  var meter = meter_after([
    night_tariff,
    "CLOCK 2027-01-07T21:55",
    "HIRE",
    "PULSES 37x205 2x115 51x400 500x3",
    "EXTRA toll 60",
    "PAUSE",
    "PULSES 0x90",
    "RESUME",
    "PULSES 0x25",
    "EXTRA luggage 25",
    "END",
  ])
  expected = """
    OK items=7 status=ended ride=1 fare=581 seconds=838 implausible_seconds=3 paused_seconds=90 started=2027-01-07T21:55:00
    item=flag_fall rupees=100
    item=day_distance meters=2106 per_km=40.00 rupees=84
    item=day_time seconds=95 per_minute=6.00 rupees=9
    item=night_distance meters=5666 per_km=52.50 rupees=297
    item=night_time seconds=45 per_minute=9.00 rupees=6
    item=extra name=toll rupees=60
    item=extra name=luggage rupees=25
    """
  expect meter.send("RECEIPT") == expected

  meter.expect_ok([day_tariff, "CALIBRATION 1000", "CLOCK 2027-01-08T12:00", "PULSES 20x60"])
  expect meter.send("RECEIPT") == expected
}

test "an open ride's receipt shows what has been used so far" {
  var meter = meter_after([night_tariff])
  expect meter.send("RECEIPT") == "ERR no_ride"
  expect meter.send("HIRE") == "OK ride=1"
  expect meter.send("PULSES 0") == "OK implausible_seconds=0"
  expect meter.send("RECEIPT") == """
    OK items=2 status=hired ride=1 fare=100 seconds=1 implausible_seconds=0 paused_seconds=0 started=2027-01-01T12:00:00
    item=flag_fall rupees=100
    item=day_time seconds=1 per_minute=6.00 rupees=0
    """
}

test "a distance is priced by its pulses, and not by the receipt's rounded meters" {
  var meter = meter_after([day_tariff.replace("40", "52.50"), "HIRE", "PULSES 69"])  // 19.17 m
  expect meter.send("RECEIPT").ends_with("\nitem=day_distance meters=19 per_km=52.50 rupees=1")
}

// ## The top-up to a minimum

test "a short ride costs the minimum from HIRE on, and its receipt has the difference" {
  var meter = meter_after([minimum_tariff, "HIRE"])
  expect meter.send("FARE") == "OK status=hired ride=1 fare=150 seconds=0 implausible_seconds=0"
  expect meter.send("PULSES 0x30 25x60 0x20") == "OK implausible_seconds=0"
  expect meter.send("END") == "OK status=ended ride=1 fare=150 seconds=110 implausible_seconds=0"
  expect meter.send("RECEIPT") == """
    OK items=4 status=ended ride=1 fare=150 seconds=110 implausible_seconds=0 paused_seconds=0 started=2027-01-01T12:00:00
    item=flag_fall rupees=100
    item=day_distance meters=416 per_km=40.00 rupees=16
    item=day_time seconds=50 per_minute=6.00 rupees=5
    item=minimum_top_up rupees=29
    """
}

test "the top-up leaves the receipt as soon as the ride reaches the minimum" {
  var meter = meter_after([minimum_tariff, "HIRE", "PULSES 90x49"])
  expect meter.send("RECEIPT").ends_with(" rupees=49\nitem=minimum_top_up rupees=1")
  _ = meter.send("PULSES 90")
  expect meter.fare() == 150
  expect meter.send("RECEIPT").ends_with("\nitem=day_distance meters=1250 per_km=40.00 rupees=50")
  _ = meter.send("PULSES 90")
  expect meter.send("RECEIPT") == """
    OK items=2 status=hired ride=1 fare=151 seconds=51 implausible_seconds=0 paused_seconds=0 started=2027-01-01T12:00:00
    item=flag_fall rupees=100
    item=day_distance meters=1275 per_km=40.00 rupees=51
    """
}
