// Handles one connection: it reads each line, and sends the reply.
import net
import shared_state { SharedState }
import tasks
import server/listener
import ./commands
import ./meter { Meter }
import ./protocol
import ./replies

pub shared port SharedMeter = SharedState<Meter>

const max_line_size = 4_096

pub const options: listener.Options = listener.Options {
  idle_timeout: 1h,  // A paired app may have nothing to say between rides.
  request_read_timeout: 30s,
  shutdown_timeout: 4s,
  limits: tasks.Limits { cpu: :per_slice(10s), memory: (1 << 20) + 16 * max_line_size },
}

pub fn handle_connection(edit connection: listener.Connection) {
  loop {
    connection.mark_idle()  // A shutdown doesn't wait for a connection that is between requests.
    line = connection.read_line(max_line_size)
    if protocol.is_blank(line) { continue }
    reply = respond(line) catch refusal {
      // The client may be speaking another protocol, so its later lines mustn't run as commands.
      if refusal is :unknown_command { return connection.send("{refusal.reply()}\n") }
      refusal.reply()
    }

    connection.send("{reply}\n")
  }
}

// A command edits a draft of the meter, which is dropped if the command is refused.
fn respond(line: [u8]) -> Text {
  request = protocol.parse(line)

  // A drive's seconds are counted when a request needs them, in a change of their own, which a
  // refusal doesn't undo. Nothing below waits, so no other request can come in between.
  at = Clock.monotonic()
  if shared_state.read(SharedMeter, meter => meter.is_driving()) {
    shared_state.change(SharedMeter, (meter, _) => meter.catch_up(at))
  }

  match request {
    :query(query) => shared_state.read(SharedMeter, meter => replies.answer(meter, query))
    :command(command) => shared_state.change(SharedMeter, (meter, _) => {
      outcome = commands.run(edit meter, command, at)
      replies.confirm(meter, outcome)
    })
  }
}

pub fn send_goodbye(socket: net.Conn, reason: listener.EndReason) {
  match reason {
    :full => _ = Net.write(socket, "ERR server_full\n")
    :too_long => _ = Net.write(socket, "ERR line_too_long\n")
    :idle => _ = Net.write(socket, "ERR timed_out\n")  // That's either of the limits on reading.
    :draining | :stopped(_) | :closed | :aborted => {}
  }
}
