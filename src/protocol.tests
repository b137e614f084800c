// How a request may be written, and what's refused as a bad argument.
import ./helpers { TestMeter, day_tariff, meter_after, minimum_tariff, night_tariff }

test "every command refuses an argument that's left over, as a bad argument" {
  command = each(
    "TARIFF",
    "CALIBRATION 900",
    "CLOCK 2027-01-07T12:00",
    "PULSES 0",
    "HIRE",
    "PAUSE",
    "RESUME",
    "EXTRA toll 5",
    "END",
    "FARE",
    "RECEIPT",
    "DRIVE",
    "DRIVE 40",
    "PARK",
  )
  var meter = TestMeter()
  expect meter.send("{command} more") == "ERR bad_argument"
}

test "a whole number may have leading zeros, and words may have spaces and tabs around them" {
  var meter = meter_after([" \tCALIBRATION \t 0900 "])
  expect meter.send("CALIBRATION") == "OK 900"
}

// ## The wheel and the clock

test "a bad calibration is refused" {
  var meter = TestMeter()
  pulses =
    each("0", "499", "1000001", "-600", "600.5", "600 600", "+900", "9e2", "99999999999999999999")
  expect meter.send("CALIBRATION {pulses}") == "ERR bad_argument"
}

test "a bad time is refused" {
  var meter = TestMeter()
  now = each(
    "12:00:00",
    "2027-01-07",
    "2027-02-29T12:00:00",
    "2027-01-07T24:00:00",
    "2027-01-07T12:00:00.5",
    "2027-01-07T12:00:00Z",
    "1969-12-31T23:59:59",
  )
  expect meter.send("CLOCK {now}") == "ERR bad_argument"
}

test "bad pulses are refused, and so is more than a day of them" {
  var meter = TestMeter()
  runs = each(
    "",
    "-1",
    "1.5",
    "x5",
    "5x",
    "5x0",
    "5x2x2",
    "5 five",
    "0x86401",
    "0x86400 0",
    "+5",
    "5x+2",
    "72057594037927937",
  )
  expect meter.send("PULSES {runs}") == "ERR bad_argument"
}

test "a bad route is refused, and the drive goes on" {
  route = each(
    "1001",
    "65536",
    "-1",
    "+40",
    "4.5",
    "40x",
    "40x0",
    "0x86401",
    "0x86400 0",
    "pace=2",
    "pace= 40",
    "pace=0 40",
    "pace=3601 40",
    "pace=+2 40",
    "pace=2 pace=2 40",
    "40 pace=2",
    "pace=2 repeat",
    "repeat repeat 40",
    "40 repeat",
  )
  var meter = meter_after(["DRIVE 30x60"])
  expect meter.send("DRIVE {route}", at: 1500ms) == "ERR bad_argument"
  expect meter.send("DRIVE", at: 2s) == "OK status=driving kmh=30 pace=1 seconds=2"
}

// ## Rides

test "an extra's name may have 64 letters, digits, dashes and underscores" {
  name = "azAZ09-_".repeat(8)
  var meter = meter_after([day_tariff, "HIRE", "EXTRA {name} 0"])
  expect meter.send("RECEIPT").ends_with("\nitem=extra name={name} rupees=0")
}

test "a bad extra is refused" {
  var meter = meter_after([day_tariff, "HIRE"])
  extra =
    each("toll", "toll -5", "toll 5.50", "toll +5", "toll 100001", "a=b 5", "{"a".repeat(65)} 5")
  expect meter.send("EXTRA {extra}") == "ERR bad_argument"
}

test "a badly named ride is a bad argument, whether or not a ride is open" {
  command = each("PAUSE", "RESUME", "EXTRA toll 60", "END")
  word = each(
    "ride",
    "ride=",
    "ride=+1",
    "ride=-1",
    "ride=1.0",
    "ride=1e0",
    "ride=99999999999999999999x",
    "RIDE=1",
    "ride= 1",
    "1",
    "ride=1 ride=1",
    "ride=1 more",
  )
  var vacant = TestMeter(), hired = meter_after([day_tariff, "HIRE"])
  expect vacant.send("{command} {word}") == "ERR bad_argument"
  expect hired.send("{command} {word}") == "ERR bad_argument"
}

// ## Tariffs

test "a tariff's fields may come in any order, and its rates may have paisa" {
  var meter = TestMeter()
  expect meter.send("TARIFF") == "ERR no_tariff"
  expect meter.send("TARIFF per_minute=3.2 per_km=42.75 slow_kmh=12 flag_fall=0") == "OK"
  expect meter.send("TARIFF") == "OK flag_fall=0 slow_kmh=12 per_km=42.75 per_minute=3.20"
}

test "a rate is any decimal number that comes to whole paisa" {
  (written, shown) = each(
    ("0", "0.00"),
    ("040", "40.00"),
    ("40.", "40.00"),
    (".5", "0.50"),
    ("40.500", "40.50"),
    ("+40", "40.00"),
    ("-0", "0.00"),
    ("1e2", "100.00"),
    ("1E+5", "100000.00"),
    ("1e-2", "0.01"),
  )
  var meter = meter_after(["TARIFF flag_fall=0 slow_kmh=1 per_km={written} per_minute={written}"])
  expect meter.send("TARIFF") == "OK flag_fall=0 slow_kmh=1 per_km={shown} per_minute={shown}"
}

test "any other rate is refused, and is never rounded" {
  field = each("per_km=40", "per_minute=6", "night_per_km=52.50", "night_per_minute=9")
  rate = each(
    ".",
    "e2",
    "1e",
    "1e-3",
    "0.001",
    "-0.01",
    "1e6",
    "1e999",
    "1e0002",
    "++4",
    "1,000",
    "1_000",
    "0x10",
    "inf",
    "nan",
    "۴۰",
  )
  var meter = TestMeter()
  expect meter.send(night_tariff.replace(" {field}", " {field.cut('=').0}={rate}"))
    == "ERR bad_argument"
}

test "a bad tariff is refused" {
  (good, bad) = each(
    (" per_km=40", ""),
    ("per_km=40", "per_km"),
    ("per_km=40", "per_km="),
    ("per_km=40", "per_km=-1"),
    ("per_km=40", "per_km=40.125"),
    ("per_km=40", "per_km=100000.01"),
    ("per_km=40", "per_km=40 per_km=40"),
    ("per_km=40", "per_km=40 per_mile=64"),
    ("flag_fall=100", "flag_fall=99.50"),
    ("flag_fall=100", "flag_fall=100001"),
    ("flag_fall=100", "flag_fall=1e2"),
    ("slow_kmh=10", "slow_kmh=+10"),
    ("slow_kmh=10", "slow_kmh=0"),
    ("slow_kmh=10", "slow_kmh=201"),
  )
  var meter = TestMeter()
  expect meter.send(day_tariff.replace(good, bad)) == "ERR bad_argument"
}

test "a night needs its hours and both of its rates" {
  (good, bad) = each(
    (" night=22:00-06:00", ""),
    (" night_per_km=52.50", ""),
    (" night_per_minute=9", ""),
    ("-06:00", ""),
    ("06:00", "22:00"),
    ("06:00", "24:00"),
    ("22:00", "24:00"),
    ("06:00", "6:00"),
    ("06:00", "06:00:30"),
    ("06:00", "06:00-07:00"),
  )
  var meter = TestMeter()
  expect meter.send(night_tariff.replace(good, bad)) == "ERR bad_argument"
}

test "a minimum may be given in any position, and is shown last" {
  var words = night_tariff.words().map(word => "{word}")
  words.insert(each(1..=8), "minimum=150")
  var meter = meter_after([words.join(" ")])
  expect meter.send("TARIFF")
    == "OK flag_fall=100 slow_kmh=10 per_km=40.00 per_minute=6.00 night=22:00-06:00"
      + " night_per_km=52.50 night_per_minute=9.00 minimum=150"
}

test "each tariff has its own minimum, which is 0 if it's left out, and isn't shown then" {
  (added, shown) = each(
    ("", ""),
    (" minimum=0", ""),
    (" minimum=1", " minimum=1"),
    (" minimum=080", " minimum=80"),
    (" minimum=100000", " minimum=100000"),
  )
  var meter = meter_after([minimum_tariff, "{day_tariff}{added}"])
  expect meter.send("TARIFF") == "OK flag_fall=100 slow_kmh=10 per_km=40.00 per_minute=6.00{shown}"
}

test "a bad minimum is refused, and so is a minimum with no tariff around it" {
  line = each(
    "{day_tariff} minimum=100001",
    "{day_tariff} minimum=-1",
    "{day_tariff} minimum=150.50",
    "{day_tariff} minimum=150.00",
    "{day_tariff} minimum=+150",
    "{day_tariff} minimum=1e2",
    "{day_tariff} minimum=",
    "{day_tariff} minimum",
    "{day_tariff} minimum=150 minimum=150",
    "{night_tariff} night_minimum=150",
    "TARIFF minimum=150",
  )
  var meter = meter_after([minimum_tariff])
  before = meter.send("TARIFF")
  expect meter.send(line) == "ERR bad_argument"
  expect meter.send("TARIFF") == before
}
