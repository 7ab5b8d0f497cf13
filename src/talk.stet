// Handles one connection: it reads each call, and sends the events that answer it.
import net
import server/listener
import ./calls
import ./protocol
import ./refusal { Code, Refusal }

const max_line_size = 16 << 20

pub const options: listener.Options = listener.Options {
  idle_timeout: 1h,
  request_read_timeout: 60s,
  shutdown_timeout: 4s,
  files_per_connection: 0,
  memory_per_connection: 4 << 20,
}

pub fn handle_connection(edit connection: listener.Connection) {
  loop {
    connection.mark_idle()  // A shutdown doesn't wait for a connection that is between calls.
    line = connection.read_line(max_line_size)

    // The client may be speaking some other protocol, so its later lines mustn't run as calls.
    id = protocol.read_id(line)
      else return connection.send(goodbye(:bad_call, "a call is a JSON object with an id"))
    connection.send(calls.answer(id, line) catch refusal { protocol.refused(id, refusal) })
  }
}

fn goodbye(code: Code, message: Str) -> Text { protocol.refused(none, Refusal { code, message }) }

pub fn send_goodbye(socket: net.Conn, reason: listener.EndReason) {
  line = match reason {
    :full => goodbye(:full, "the server has no room for this connection")
    :too_long => goodbye(:bad_call, "a call can't be longer than {max_line_size} bytes")
    :draining | :idle | :stopped(_) | :closed | :aborted => return
  }

  _ = Net.write(socket, line)
}
