// Handles a line as talk.stet does, but with no connection.
fn Meter.send(edit self, line: Str) -> Text {
  var draft = copy self
  reply = respond(edit draft, line) catch refusal { return refusal.reply() }
  self = draft
  reply
}

fn respond(edit meter: Meter, line: Str) -> Text {
  match protocol.parse(line) {
    :query(query) => answer(meter, query)
    :command(command) => run(edit meter, command)
  }
}

test "the calibration can be read and set" {
  var meter = Meter()
  expect meter.send("CALIBRATION") == "OK 3600"
  pulses = each(500, 2_548, 1_000_000)
  expect meter.send("CALIBRATION {pulses}") == "OK"
  expect meter.send("CALIBRATION") == "OK {pulses}"
}

test "a bad calibration is refused" {
  var meter = Meter()
  pulses = each("0", "499", "1000001", "-600", "600.5", "600 600", "99999999999999999999")
  expect meter.send("CALIBRATION {pulses}") == "ERR bad_argument"
}
