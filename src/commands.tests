// Handles a line as talk.stet does, but with no connection.
fn Meter.send(edit self, line: Str) -> Text {
  var draft = copy self
  reply = respond(edit draft, line) catch refusal { return refusal.reply() }
  self = draft
  reply
}

fn respond(edit meter: Meter, line: Str) -> Text {
  match protocol.parse(line) {
    :query(query) => answer(meter, query)
    :command(command) => run(edit meter, command)
  }
}

test "the calibration can be read and set" {
  var meter = Meter()
  expect meter.send("CALIBRATION") == "OK 3600"
  pulses = each(500, 2_548, 1_000_000)
  expect meter.send("CALIBRATION {pulses}") == "OK"
  expect meter.send("CALIBRATION") == "OK {pulses}"
}

test "a bad calibration is refused" {
  var meter = Meter()
  pulses = each("0", "499", "1000001", "-600", "600.5", "600 600", "99999999999999999999")
  expect meter.send("CALIBRATION {pulses}") == "ERR bad_argument"
}

// ## Tariffs

const day_tariff: Str = "TARIFF flag_fall=100 slow_kmh=10 per_km=40 per_minute=6"

test "a tariff's fields may come in any order, and its rates may have paisa" {
  var meter = Meter()
  expect meter.send("TARIFF") == "ERR no_tariff"
  expect meter.send("TARIFF per_minute=3.2 per_km=42.75 slow_kmh=12 flag_fall=0") == "OK"
  expect meter.send("TARIFF") == "OK flag_fall=0 slow_kmh=12 per_km=42.75 per_minute=3.20"
}

test "a bad tariff is refused" {
  (good, bad) = each(
    (" per_km=40", ""),
    ("per_km=40", "per_km"),
    ("per_km=40", "per_km="),
    ("per_km=40", "per_km=-1"),
    ("per_km=40", "per_km=40.125"),
    ("per_km=40", "per_km=100000.01"),
    ("per_km=40", "per_km=40 per_km=40"),
    ("per_km=40", "per_km=40 per_mile=64"),
    ("flag_fall=100", "flag_fall=99.50"),
    ("flag_fall=100", "flag_fall=100001"),
    ("slow_kmh=10", "slow_kmh=0"),
    ("slow_kmh=10", "slow_kmh=201"),
  )
  var meter = Meter()
  expect meter.send(day_tariff.replace(good, bad)) == "ERR bad_argument"
}

test "any tariff that the meter shows can be loaded again" (tariff: Tariff) {
  var meter = Meter()
  expect meter.send("TARIFF {tariff_fields(tariff)}") == "OK"
  expect meter.tariff == tariff
}
