// These tests run the real main on a simulated network and clock.
import tasks
import server/scenarios {
  Checkpoint, checkpoint, close, move_clock, send_sigterm, wait, write_bytes,
}
import ./helpers { day_tariff, minimum_tariff, night_tariff }
import ./model { Model, Script }

with scenarios

fn with_server(scenario: fn()) {
  scenarios.run(main, settings: ["--listen", "127.0.0.1:8090"], scenario)
}

// Sends a request on the named connection, which stays open, and returns the reply.
fn send(connection: Str, request: Str) -> Text {
  write_bytes(connection, "{request}\n", 1s).bytes().utf8_lossy().trim_end()
}

// ## Lines

test "a replayed ride goes on past its blank lines" {
  with_server(() => {
    expect send("app", "{night_tariff}\nHIRE") == "OK\nOK ride=1"
    expect send("app", "PULSES 90x60\n\n \t\r\nPULSES 90x60\nEND") == """
      OK implausible_seconds=0
      OK implausible_seconds=0
      OK status=ended ride=1 fare=220 seconds=120 implausible_seconds=0
      """
    reply = write_bytes("app", "HELLO\n", 1s)
    expect reply.bytes() == "ERR unknown_command\n"
    expect reply.is_closed()
  })
}

test "a line that isn't a command closes the connection, and the lines after it aren't run" {
  not_text: List<u8> = concat(["EXTRA ", [0xff], " 5"])
  form_feed: List<u8> = [' ', 12]
  line = each(copy "HELLO".bytes, copy "fare".bytes, copy "\r ".bytes, form_feed, not_text)
  with_server(() => {
    reply = write_bytes("stranger", concat([line, "\nCALIBRATION 4000\n"]), 1s)
    expect reply.bytes() == "ERR unknown_command\n"
    expect reply.is_closed()
    expect send("app", "CALIBRATION") == "OK 3600"
  })
}

test "a web page's request is closed with no reply, and its body isn't run" {
  with_server(() => {
    reply = write_bytes("browser", "POST / HTTP/1.1\r\n\r\nCALIBRATION 4000\n", 1s)
    expect reply.bytes() == ""
    expect reply.is_closed()
    expect send("app", "CALIBRATION") == "OK 3600"
  })
}

test "a line may have 4,096 bytes, and no more" {
  with_server(() => {
    expect send("app", "CALIBRATION".pad_end(4_096)) == "OK 3600"
    reply = write_bytes("app", "{"CALIBRATION".pad_end(4_097)}\n", 1s)
    expect reply.bytes() == "ERR line_too_long\n"
    expect reply.is_closed()
  })
}

// ## Slow and idle clients

// Listens for a moment, and returns whether the server has closed the connection. If so, it has to
// have said why, and otherwise it may not have sent anything.
fn has_timed_out(connection: Str) -> Bool {
  reply = write_bytes(connection, "", 100ms)
  expect reply.bytes() == if reply.is_closed() { "ERR timed_out\n" } else { "" }
  reply.is_closed()
}

test "a connection is closed after a silent hour, and its ride stays open" {
  with_server(() => {
    expect send("app", "{day_tariff}\nHIRE") == "OK\nOK ride=1"
    wait(1h - 2s)
    expect send("app", "PAUSE") == "OK"  // The hour starts again.
    wait(1h - 2s)
    expect not has_timed_out("app")
    wait(4s)
    expect has_timed_out("app")
    expect send("other", "FARE")
      == "OK status=paused ride=1 fare=100 seconds=0 implausible_seconds=0"
  })
}

test "a client may be silent for an hour before its first line too" {
  with_server(() => {
    expect not has_timed_out("app")
    wait(1h - 2s)
    expect not has_timed_out("app")
    wait(4s)
    expect has_timed_out("app")
  })
}

test "a blank line is a whole line, so the silent hour starts again and the 30 seconds end" {
  with_server(() => {
    // Each piece ends one blank line and begins the next.
    for _ in 0..4 { expect write_bytes("app", "\n ", 20s).bytes() == "" }
    for _ in 0..2 {
      expect write_bytes("app", "\n", 1s).bytes() == ""
      wait(1h - 3s)
    }

    expect not has_timed_out("app")
    expect send("app", "CALIBRATION") == "OK 3600"
  })
}

// Takes 28 seconds over "CALIBRATION 4000", and doesn't end the line.
fn send_slowly(connection: Str) {
  for piece in ["CALI", "BRAT", "ION ", "4000"] {
    expect write_bytes(connection, piece, 7s).bytes() == ""
  }
}

test "a line may take almost 30 seconds, however long the connection has been open" {
  with_server(() => {
    for _ in 0..2 {
      send_slowly("app")
      expect send("app", "") == "OK"
      wait(10m)
    }

    expect send("app", "CALIBRATION") == "OK 4000"
  })
}

test "a line that takes 30 seconds closes the connection, and isn't run" {
  with_server(() => {
    send_slowly("slow")
    expect not has_timed_out("slow")
    wait(3s)
    expect has_timed_out("slow")
    expect send("app", "CALIBRATION") == "OK 3600"
  })
}

test "a source of pulses that stalls is told why it's cut off, and its ride stays open" {
  with_server(() => {
    expect send("wheel", "{night_tariff}\nHIRE") == "OK\nOK ride=1"
    expect write_bytes("wheel", "PULSES 40\nPULSES 4", 1s).bytes() == "OK implausible_seconds=0\n"
    wait(30s)
    expect has_timed_out("wheel")
    expect send("app", "FARE") == "OK status=hired ride=1 fare=100 seconds=1 implausible_seconds=0"
  })
}

test "a shutdown doesn't wait for an idle client" {
  with_server(() => {
    expect send("app", "CALIBRATION") == "OK 3600"
    since = checkpoint()
    send_sigterm()
    expect since.exit_codes() == [0]
    elapsed_ms = checkpoint().at - since.at
    expect elapsed_ms < 1000
  })
}

// ## Refusals

// Sends a request that has to be refused, and has to leave all that a client can see as it was.
fn expect_refusal(request: Str, reason: Str) {
  queries = "TARIFF\nCALIBRATION\nCLOCK\nFARE\nRECEIPT"
  before = send("app", queries)
  expect send("wheel", request) == "ERR {reason}"
  expect send("app", queries) == before
}

test "pulses that are refused partway change nothing" {
  with_server(() => {
    expect send("wheel", "CLOCK 9999-12-31T23:59:00") == "OK"
    expect send("wheel", "PULSES 0x59 0") == "ERR clock_at_end"
    expect send("wheel", "CLOCK") == "OK 9999-12-31T23:59:00"
  })
}

test "an extra may be named like ride=N or like an item, and a bad one leaves the connection open" {
  with_server(() => {
    expect send("app", "{minimum_tariff}\nHIRE") == "OK\nOK ride=1"
    expect send("app", "EXTRA ride 5 ride=1\nEXTRA minimum_top_up 60") == "OK\nOK"
    expect send("app", "EXTRA ride=1 5\nEXTRA\nRECEIPT") == """
      ERR bad_argument
      ERR bad_argument
      OK items=4 status=hired ride=1 fare=215 seconds=0 implausible_seconds=0 paused_seconds=0 started=2027-01-01T12:00:00
      item=flag_fall rupees=100
      item=minimum_top_up rupees=50
      item=extra name=ride rupees=5
      item=extra name=minimum_top_up rupees=60
      """
  })
}

test "no refusal changes an open ride, even partway through its line" {
  status_change = each("RESUME", "PAUSE")
  with_server(() => {
    expect send("app", "{day_tariff}\nCLOCK 9999-12-31T23:55\nHIRE") == "OK\nOK\nOK ride=1"
    expect send("app", "PULSES 60x60\n{status_change}") == "OK implausible_seconds=0\nOK"
    expect_refusal("PULSES 60x60 0x60 900x60 60x60", "clock_at_end")
    expect_refusal("PULSES 60x60 five", "bad_argument")
    expect_refusal("PULSES 60x60 0x86400", "bad_argument")
    expect_refusal("EXTRA toll 100001", "bad_argument")
    expect_refusal("END now", "bad_argument")
    for request in [
      day_tariff.replace("40", "80"),
      "CALIBRATION 1800",
      "CLOCK 2027-01-07T12:00",
      "HIRE",
    ] {
      expect_refusal(request, "ride_open")
    }

    _ = send("app", "EXTRA bag 1\n".repeat(100).trim_end())
    expect_refusal("EXTRA bag 1", "too_many_extras")
    expect_refusal("end", "unknown_command")
  })
}

test "pulses that would take a ride past 30 days change nothing, and those that fit still count" {
  set_time_limit(120s)
  with_server(() => {
    expect send("app", "{day_tariff}\nHIRE") == "OK\nOK ride=1"
    for seconds in List.filled(29, 86_400) + [86_280] {
      expect send("wheel", "PULSES 0x{seconds}") == "OK implausible_seconds=0"
    }

    expect_refusal("PULSES 60x60 0x60 0", "ride_too_long")
    expect send("wheel", "PULSES 60x60 0x60") == "OK implausible_seconds=0"
    expect send("app", "END")
      == "OK status=ended ride=1 fare=259334 seconds=2592000 implausible_seconds=0"
  })
}

// ## Generated streams

// helpers.tests has a stand-in for talk.stet, so only this runs the model against the real thing.
test "the server agrees with a plain model, in what it accepts and what it refuses" (
  script: Script,
) {
  with_server(() => {
    var plain = Model()
    for step in script.all_steps().first_items(20) {
      expect send("wheel", step.request()) == plain.apply(step)
      answers = plain.answers()
      expect send("app", answers.map(pair => pair.0).join("\n"))
        == answers.map(pair => pair.1).join("\n")
    }
  })
}

// It has a tab for each `true`, and a space for each `false`.
data BlankLine { tabs: List<Bool>, has_cr: Bool }

fn BlankLine.text(self) -> Text {
  @tabs.map(is_tab => if is_tab { "\t" } else { " " }).join("")
    + if @has_cr { "\r\n" } else { "\n" }
}

test "blank lines anywhere in a stream change no reply, and leave the connection open" (
  script: Script,
  blanks: List<(u8, BlankLine)>,
) {
  var plain = Model(), lines = List<Text>(), expected = ""
  for step in script.all_steps().first_items(20) {
    lines.push("{step.request()}\n")
    expected.add("{plain.apply(step)}\n")
  }

  for (place, blank) in blanks { lines.insert(Int(place) % (lines.size + 1), blank.text()) }
  with_server(() => {
    reply = write_bytes("wheel", lines.join(""), 1s)
    expect reply.bytes() == expected
    expect not reply.is_closed()
  })
}

test "wherever a stream stalls, its whole lines are run, and it's told why it's then cut off" (
  script: Script,
  whole_count: u8,
  extra_bytes: u8,
) {
  steps = script.all_steps().first_items(20)
  stalled_at = Int(whole_count) % steps.size
  var plain = Model(), stream = "", expected = ""
  for step in steps[..stalled_at] {
    stream.add("{step.request()}\n")
    expected.add("{plain.apply(step)}\n")
  }

  unfinished = steps[stalled_at].request()
  stream.add(unfinished.first_bytes(extra_bytes))
  with_server(() => {
    expect write_bytes("wheel", stream, 100ms).bytes() == expected
    limit = if extra_bytes == 0 { 1h } else { 30s }
    wait(limit - 2s)
    expect not has_timed_out("wheel")
    wait(4s)
    expect has_timed_out("wheel")
    for (query, answer) in plain.answers() { expect send("app", query) == answer }
  })
}

// ## Several clients

test "connections share one meter, and a refusal leaves a connection open" {
  with_server(() => {
    expect send("a", "CALIBRATION 1\r\nCALIBRATION 4000") == "ERR bad_argument\nOK"
    expect send("b", "CALIBRATION") == "OK 4000"
  })
}

test "a ride outlives the app's connection, and half a line isn't run" {
  with_server(() => {
    expect send("app", "{day_tariff}\nHIRE") == "OK\nOK ride=1"
    _ = write_bytes("app", "EXTRA toll 6", 1s)
    close("app")
    expect send("wheel", "PULSES 60x60") == "OK implausible_seconds=0"
    expect send("app", "END") == "OK status=ended ride=1 fare=140 seconds=60 implausible_seconds=0"
  })
}

test "a late command that names its ride leaves the next passenger alone" {
  with_server(() => {
    expect send("app", "{night_tariff}\nHIRE") == "OK\nOK ride=1"
    expect send("wheel", "PULSES 90x60") == "OK implausible_seconds=0"
    expect send("app", "END ride=1")
      == "OK status=ended ride=1 fare=160 seconds=60 implausible_seconds=0"
    expect send("app", "EXTRA toll 60 ride=1") == "ERR no_ride"

    expect send("app", "HIRE") == "OK ride=2"
    for late in ["EXTRA toll 60", "PAUSE", "RESUME", "END"] {
      expect_refusal("{late} ride=1", "wrong_ride")
    }

    expect send("app", "FARE") == "OK status=hired ride=2 fare=100 seconds=0 implausible_seconds=0"
    for request in ["END ride=x", "END ride=", "EXTRA ride=2 toll 60", "FARE ride=2"] {
      expect_refusal(request, "bad_argument")
    }

    for request in ["EXTRA toll 60", "PAUSE", "RESUME"] {
      expect send("app", "{request} ride=2") == "OK"
    }

    expect send("app", "END ride=2")
      == "OK status=ended ride=2 fare=160 seconds=0 implausible_seconds=0"
  })
}

// With `only: []` there are no faults, and just the order of the server's tasks changes.
test "of several clients that hire at once, only one gets a ride" {
  with_server(() => {
    expect send("owner", day_tariff) == "OK"
    replies = simulate(only: [], () => tasks.map_index(3, i => send("app-{i}", "HIRE")))
    expect replies.sorted() == ["ERR ride_open", "ERR ride_open", "OK ride=1"]
  })
}

test "commands that name a ride, and race with the next HIRE, never reach the next ride" {
  with_server(() => {
    expect send("app", "{day_tariff}\nHIRE") == "OK\nOK ride=1"
    requests = ["EXTRA toll 60 ride=1", "PAUSE ride=1", "END ride=1", "END ride=1\nHIRE"]
    replies =
      simulate(only: [], () => tasks.map_index(requests.size, i => send("app-{i}", requests[i])))
    fare = if replies[0] == "OK" { 160 } else { 100 }
    expect replies.count(reply => reply.starts_with("OK status=ended ride=1 fare={fare} ")) == 1
    expect send("app", "FARE") == "OK status=hired ride=2 fare=100 seconds=0 implausible_seconds=0"
  })
}

test "a calibration that races with HIRE applies to the whole ride, or is refused" {
  with_server(() => {
    expect send("owner", day_tariff) == "OK"
    (calibrated, _) = simulate(
      only: [],
      () => tasks.all(
        () => send("owner", "CALIBRATION 1800"),
        () => send("app", "HIRE\nPULSES 60x60"),
      ),
    )
    expect calibrated == "OK" or calibrated == "ERR ride_open"
    fare = if calibrated == "OK" { 180 } else { 140 }
    expect send("app", "FARE").contains(" fare={fare} ")
  })
}

test "a line of pulses that races with a poll and with END is counted whole, or not at all" {
  with_server(() => {
    expect send("app", "{day_tariff}\nHIRE") == "OK\nOK ride=1"
    replies = simulate(
      only: [],
      () => tasks.map(
        ["FARE", "PULSES 60x60 0x60", "END"],
        request => send(request.cut(' ').0, request),
      ),
    )
    for reply in [replies[0], replies[2]] {
      expect reply.contains(" fare=100 seconds=0 ") or reply.contains(" fare=146 seconds=120 ")
    }

    expect send("app", "FARE") == replies[2]
  })
}

// ## Drives

// Loads `night_tariff`, sends the setup and starts a drive. Returns the moment just before that.
fn start_drive(setup: [Str], route: Str) -> Checkpoint {
  expect send("wheel", night_tariff) == "OK"
  for line in setup { expect send("wheel", line).starts_with("OK") }
  start = checkpoint()
  expect send("wheel", "DRIVE {route}") == "OK"
  start
}

// Waits until this long after the start.
fn wait_until(start: Checkpoint, time: Duration) {
  wait(time - Duration.from_ms(checkpoint().at - start.at))
}

test "a drive goes on with nobody connected, and is the same if several clients ask all the while" {
  client_count = each(0, 3)
  with_server(() => {
    start = start_drive(["CLOCK 2027-01-07T21:55", "HIRE"], "pace=600 40x180 0x120 60x180 900 950")
    close("wheel")
    _ = tasks.map_index(client_count, i => {
      wait(31ms * i)
      for _ in 0..6 {
        expect send("app-{i}", "FARE").starts_with("OK status=hired ride=1 ")
        expect send("app-{i}", "HIRE") == "ERR ride_open"
      }
    })

    wait_until(start, 2s)
    expect send("app", "DRIVE") == "OK status=finished seconds=482"
    expect send("app", "FARE")
      == "OK status=hired ride=1 fare=349 seconds=482 implausible_seconds=2"
    expect send("app", "CLOCK") == "OK 2027-01-07T22:03:02"
  })
}

test "requests that race with PARK lose none of a drive's seconds, and count none twice" {
  with_server(() => {
    _ = start_drive(["HIRE"], "pace=600 repeat 0")
    wait(1s)
    replies = simulate(
      only: [],
      () => tasks.map(
        ["PARK", "PULSES 0x7", "HIRE", "FARE"],
        request => send(request.cut(' ').0, request),
      ),
    )
    driven = replies[0].trim_prefix("OK status=parked seconds=").to_int() else panic("it parked")
    expect driven >= 600
    expect replies[1] == "ERR driving" or replies[1] == "OK implausible_seconds=0"
    expect replies[2] == "ERR ride_open"
    seconds = if replies[1] == "ERR driving" { driven } else { driven + 7 }
    expect send("app", "FARE").contains(" seconds={seconds} ")
  })
}

test "the app pauses, ends and hires during a drive, and each request splits its seconds" {
  with_server(() => {
    start = start_drive(["HIRE"], "90x60")
    wait_until(start, 3500ms)
    expect send("app", "DRIVE") == "OK status=driving kmh=90 pace=1 seconds=3"
    expect send("app", "PAUSE") == "OK"
    wait_until(start, 5500ms)
    expect send("app", "RESUME") == "OK"
    wait_until(start, 7500ms)
    expect send("app", "END") == "OK status=ended ride=1 fare=105 seconds=7 implausible_seconds=0"
    expect send("app", "RECEIPT").contains(" paused_seconds=2 ")
    wait_until(start, 9500ms)
    expect send("app", "HIRE") == "OK ride=2"
    wait_until(start, 10500ms)
    expect send("app", "PARK") == "OK status=parked seconds=10"
    wait_until(start, 12500ms)
    expect send("app", "FARE") == "OK status=hired ride=2 fare=101 seconds=1 implausible_seconds=0"
  })
}

test "the fraction of a pulse carries from second to second, and from leg to leg" {
  var driven = ""
  with_server(() => {
    wait_until(start_drive(["CALIBRATION 637", "HIRE"], "pace=60 25 25 35"), 1s)
    driven = send("app", "RECEIPT")
  })

  expect driven.ends_with("\nitem=day_distance meters=23 per_km=40.00 rupees=0")
  with_server(() => {
    _ = send("wheel", "{night_tariff}\nCALIBRATION 637\nHIRE\nPULSES 4 4 7")
    expect send("app", "RECEIPT") == driven
  })
}

test "an hour at or just below 200 km/h is paid for in full" {
  (calibration, kmh, fare) = each((500, 199, 8_060), (4_000, 200, 8_100))
  with_server(() => {
    wait_until(start_drive(["CALIBRATION {calibration}", "HIRE"], "pace=3600 {kmh}x3600"), 2s)
    expect send("app", "END")
      == "OK status=ended ride=1 fare={fare} seconds=3600 implausible_seconds=0"
  })
}

test "sending the same route ten times a second loses no time or distance" {
  with_server(() => {
    start = start_drive(["CALIBRATION 637", "HIRE"], "25x60")

    // Each takes a tenth of a second.
    for _ in 0..33 { expect send("slider", "DRIVE 25x60") == "OK" }
    wait_until(start, 3500ms)
    receipt = send("app", "RECEIPT")
    expect receipt.contains(" seconds=3 ")
    expect receipt.ends_with("\nitem=day_distance meters=20 per_km=40.00 rupees=0")
  })
}

test "sliders that race within one second each count for their share of it" {
  with_server(() => {
    start = start_drive(["HIRE"], "0")
    wait_until(start, 250ms)
    _ = tasks.map_index(3, i => {
      expect send("slider-{i}", "DRIVE 1000\nDRIVE 120") == "OK\nOK"
    })

    wait_until(start, 2s)
    expect send("app", "RECEIPT").ends_with("\nitem=day_distance meters=25 per_km=40.00 rupees=1")
  })
}

test "a repeating drive outlasts refused requests and a new tariff" {
  with_server(() => {
    start = start_drive([], "repeat 30x2 0")
    for request in ["PULSES 1", "CALIBRATION 3000", "CLOCK 2027-01-07T10:00"] {
      expect send("app", request) == "ERR driving"
    }

    expect send("app", day_tariff) == "OK"
    expect send("app", "HIRE") == "OK ride=1"
    expect send("app", "CALIBRATION 3000") == "ERR ride_open"
    for route in ["1001", "pace=0 40", "repeat", "repeat pace=2 40", "0x86400 0"] {
      expect send("app", "DRIVE {route}") == "ERR bad_argument"
    }

    wait_until(start, 5500ms)
    expect send("app", "DRIVE") == "OK status=driving kmh=0 pace=1 seconds=5"
    expect send("app", "PARK") == "OK status=parked seconds=5"
    expect send("app", "PULSES 1") == "OK implausible_seconds=0"
  })
}

test "a repeating drive stops at the clock's end, and PARK leaves that reason" {
  with_server(() => {
    wait_until(start_drive(["CLOCK 9999-12-31T23:59:50"], "pace=60 repeat 0"), 1s)
    expect send("app", "DRIVE") == "OK status=clock_at_end seconds=9"
    expect send("app", "PARK") == "OK status=clock_at_end seconds=9"
    expect send("app", "CLOCK") == "OK 9999-12-31T23:59:59"
  })
}

test "a drive stops when a ride reaches 30 days, and the ride can still be ended" {
  set_time_limit(120s)
  with_server(() => {
    setup = ["HIRE"] + List.filled(29, "PULSES 0x86400") + ["PULSES 0x86390"]
    wait_until(start_drive(setup, "pace=60 0x60"), 2s)
    expect send("app", "DRIVE") == "OK status=ride_too_long seconds=10"
    expect send("app", "END")
      == "OK status=ended ride=1 fare=302500 seconds=2592000 implausible_seconds=0"
  })
}

test "a driven ride has the minimum too, and its day and night both count toward it" {
  with_server(() => {
    setup: List<Str> = [minimum_tariff, "CLOCK 2027-01-07T21:59:30", "HIRE"]
    wait_until(start_drive(setup, "pace=600 90x40"), 1s)
    expect send("app", "FARE") == "OK status=hired ride=1 fare=150 seconds=40 implausible_seconds=0"
    expect send("wheel", "PULSES 90x10") == "OK implausible_seconds=0"
    expect send("app", "FARE") == "OK status=hired ride=1 fare=156 seconds=50 implausible_seconds=0"
  })
}

test "changing the computer's date doesn't affect a drive" {
  change = each(-24h, 24h)
  with_server(() => {
    wait_until(start_drive([], "40x600"), 1500ms)
    move_clock(change)
    wait(3s)
    expect send("app", "DRIVE") == "OK status=driving kmh=40 pace=1 seconds=4"
  })
}
