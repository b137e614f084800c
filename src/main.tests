// These tests run the real main on a simulated network and clock.
import server/scenarios { checkpoint, send_sigterm, write_bytes }

with scenarios

fn with_server(scenario: fn()) {
  scenarios.run(main, settings: ["--listen", "127.0.0.1:8090"], scenario)
}

// Sends a request on the named connection, which stays open, and returns the reply.
fn send(connection: Str, request: Str) -> Text {
  write_bytes(connection, "{request}\n", 1s).bytes().utf8_lossy().trim_end()
}

test "connections share one meter, and a refusal leaves a connection open" {
  with_server(() => {
    expect send("a", "CALIBRATION 1\r\nCALIBRATION 4000") == "ERR bad_argument\nOK"
    expect send("b", "CALIBRATION") == "OK 4000"
  })
}

test "pulses that are refused partway change nothing" {
  with_server(() => {
    expect send("wheel", "CLOCK 9999-12-31T23:59:00") == "OK"
    expect send("wheel", "PULSES 0x59 0") == "ERR clock_at_end"
    expect send("wheel", "CLOCK") == "OK 9999-12-31T23:59:00"
  })
}

test "a line that isn't a command closes the connection, and the lines after it aren't run" {
  with_server(() => {
    reply = write_bytes("stranger", "HELLO\nCALIBRATION 4000\n", 1s)
    expect reply.bytes() == "ERR unknown_command\n"
    expect reply.is_closed()
    expect send("app", "CALIBRATION") == "OK 3600"
  })
}

test "a line may have 4,096 bytes, and no more" {
  with_server(() => {
    expect send("app", "CALIBRATION".pad_end(4_096)) == "OK 3600"
    reply = write_bytes("app", "{"CALIBRATION".pad_end(4_097)}\n", 1s)
    expect reply.bytes() == "ERR line_too_long\n"
    expect reply.is_closed()
  })
}

test "a shutdown doesn't wait for an idle client" {
  with_server(() => {
    expect send("app", "CALIBRATION") == "OK 3600"
    since = checkpoint()
    send_sigterm()
    expect since.exit_codes() == [0]
    elapsed_ms = checkpoint().at - since.at
    expect elapsed_ms < 1000
  })
}
