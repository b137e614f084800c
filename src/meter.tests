// What may be done to the meter, and when.
import ./helpers { TestMeter, day_tariff, meter_after }

// ## Settings

test "the calibration can be read and set" {
  var meter = TestMeter()
  expect meter.send("CALIBRATION") == "OK 3600"
  pulses = each(500, 2_548, 1_000_000)
  expect meter.send("CALIBRATION {pulses}") == "OK"
  expect meter.send("CALIBRATION") == "OK {pulses}"
}

test "the clock can be set, and moves with the pulses" {
  var meter = TestMeter()
  expect meter.send("CLOCK") == "OK 2027-01-01T12:00:00"
  expect meter.send("CLOCK 2028-02-28T23:59") == "OK"
  expect meter.send("PULSES 0 40x60 35") == "OK implausible_seconds=0"
  expect meter.send("CLOCK") == "OK 2028-02-29T00:00:02"
}

test "the clock can be set back, as far as 1970" {
  var meter = meter_after(["CLOCK 1970-01-01T00:00"])
  expect meter.send("CLOCK") == "OK 1970-01-01T00:00:00"
}

test "the clock stops at the end of the year 9999" {
  var meter = meter_after(["CLOCK 9999-12-30T23:59:59", "PULSES 0x86400"])
  expect meter.send("PULSES 0") == "ERR clock_at_end"
  expect meter.send("CLOCK") == "OK 9999-12-31T23:59:59"
}

test "the settings are locked during a ride, and changing them later leaves its fare alone" {
  change = each(day_tariff.replace("40", "80"), "CALIBRATION 1800", "CLOCK 2027-01-07T23:00")
  var meter = meter_after([day_tariff, "PULSES 60x60", "HIRE", "PULSES 60x60"])
  expect meter.send(change) == "ERR ride_open"
  final = meter.send("END")
  expect final == "OK status=ended ride=1 fare=140 seconds=60 implausible_seconds=0"
  expect meter.send(change) == "OK"
  expect meter.send("PULSES 60x60") == "OK implausible_seconds=0"
  expect meter.send("FARE") == final
}

// ## Rides

test "a ride needs a tariff, and is hired once and ended once" {
  var meter = TestMeter()
  expect meter.send("FARE") == "OK status=vacant"
  expect meter.send("END") == "ERR no_ride"
  expect meter.send("HIRE") == "ERR no_tariff"
  expect meter.send(day_tariff) == "OK"
  expect meter.send("HIRE now") == "ERR bad_argument"
  expect meter.send("HIRE") == "OK ride=1"
  expect meter.send("HIRE") == "ERR ride_open"
  expect meter.send("END") == "OK status=ended ride=1 fare=100 seconds=0 implausible_seconds=0"
  expect meter.send("END") == "ERR no_ride"
  expect meter.send("HIRE") == "OK ride=2"
}

test "a paused ride is still open, and can be ended" {
  var meter = meter_after([day_tariff, "HIRE", "PAUSE", "PULSES 0x5 900"])
  expect meter.send("FARE") == "OK status=paused ride=1 fare=100 seconds=6 implausible_seconds=1"
  for line in [day_tariff, "CALIBRATION 1800", "CLOCK 2027-01-07T23:00", "HIRE"] {
    expect meter.send(line) == "ERR ride_open"
  }

  expect meter.send("END") == "OK status=ended ride=1 fare=100 seconds=6 implausible_seconds=1"
}

test "an extra is added to an open ride, even a paused one, and to no other" {
  var meter = meter_after([day_tariff])
  expect meter.send("EXTRA toll 60") == "ERR no_ride"
  meter.expect_ok(["HIRE", "EXTRA toll 60", "PAUSE", "EXTRA toll 60", "END"])
  expect meter.send("EXTRA toll 60") == "ERR no_ride"
  expect meter.fare() == 220
  expect meter.send("HIRE") == "OK ride=2"
  expect meter.fare() == 100
}

test "a ride has at most 100 extras" {
  var meter = meter_after([day_tariff, "HIRE"])
  for _ in 0..100 { expect meter.send("EXTRA bag 1") == "OK" }
  expect meter.send("EXTRA bag 1") == "ERR too_many_extras"
  expect meter.fare() == 200
}

// ## Naming a ride

test "any whole number may name a ride, and only the open ride's is accepted" {
  command = each("PAUSE", "RESUME", "EXTRA toll 60", "END")
  other = each("0", "1", "3", "20", "72057594037927938", "18446744073709551618")
  var meter = meter_after([day_tariff])
  expect meter.send("{command} ride={other}") == "ERR no_ride"

  meter = meter_after([day_tariff, "HIRE", "END", "HIRE", "PAUSE"])
  expect meter.send("{command} ride={other}") == "ERR wrong_ride"
  expect meter.send("{command} ride=002").starts_with("OK")
}

test "wrong_ride comes after bad_argument, and before too_many_extras" {
  var meter = meter_after([day_tariff, "HIRE"] + List.filled(100, "EXTRA bag 1"))
  expect meter.send("EXTRA bag 100001 ride=2") == "ERR bad_argument"
  expect meter.send("EXTRA bag ride=2") == "ERR bad_argument"
  expect meter.send("EXTRA bag 1 ride=2") == "ERR wrong_ride"
  expect meter.send("EXTRA bag 1 ride=1") == "ERR too_many_extras"
}
