// The tariffs that the tests share, and a way to try requests without a server.
import ./commands
import ./meter { Meter }
import ./protocol
import ./replies

pub const day_tariff: Str = "TARIFF flag_fall=100 slow_kmh=10 per_km=40 per_minute=6"

// This is the one in README.md.
pub const night_tariff: Text =
  "{day_tariff} night=22:00-06:00 night_per_km=52.50 night_per_minute=9"

pub const minimum_tariff: Text = "{night_tariff} minimum=150"

// A meter that takes its requests directly.
pub type TestMeter { pub readonly state: Meter }

pub fn TestMeter.new() -> TestMeter { TestMeter { state: Meter() } }

// Returns a new meter that has accepted these lines.
pub fn meter_after(lines: [Str]) -> TestMeter {
  var meter = TestMeter()
  meter.expect_ok(lines)
  meter
}

// Handles a line as talk.stet does, but with no connection. `at` is the real time.
pub fn TestMeter.send(edit self, line: Str, at: Duration = 0s) -> Text {
  real_time = MonotonicTime.distant_past() + at
  @state.catch_up(real_time)
  var draft = copy @state
  reply = respond(edit draft, line, real_time) catch refusal { return refusal.reply() }
  @state = draft
  reply
}

fn respond(edit meter: Meter, line: Str, at: MonotonicTime) -> Text {
  match protocol.parse(line) {
    :query(query) => replies.answer(meter, query)
    :command(command) => {
      outcome = commands.run(edit meter, command, at)
      replies.confirm(meter, outcome)
    }
  }
}

// Sends lines that all have to be accepted.
pub fn TestMeter.expect_ok(edit self, lines: [Str], at: Duration = 0s) {
  for line in lines { expect @send(line, at).starts_with("OK") }
}

pub fn TestMeter.fare(self) -> Int { (@state.ride else panic("there's no ride")).fare() }
