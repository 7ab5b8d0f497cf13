// Handles one connection: it reads each call, and sends the events that answer it.
import net
import tasks { Notify }
import server/listener
import ./calls
import ./jobs
import ./memory
import ./protocol
import ./refusal { Code, Refusal }
import ./session { Session }

const max_line_size = 32 << 20  // enough to upload any plan that can be downloaded

pub const options: listener.Options = listener.Options {
  idle_timeout: 1h,  // longer than any search
  request_read_timeout: 60s,
  shutdown_timeout: 4s,
  files_per_connection: 0,
  memory_per_connection: 4 << 20,
}

// The connection's searches end when it does.
pub fn handle_connection(edit connection: listener.Connection) {
  changed = Notify.new()
  with Session = session.Calls(changed) {
    tasks.cancel_when(() => converse(edit connection, changed), () => jobs.run_all(changed))
  }
}

// This is the only task that writes to the socket, so events never run into each other.
fn converse(edit connection: listener.Connection, changed: Notify) {
  loop {
    send_events(edit connection)
    next = connection.read_line_or(
      max_line_size,
      changed,
      () => Session.has_output(),
    ) catch :closed {
      finish_calls(edit connection, changed)
      fail listener.EndReason.closed
    }

    line = next else continue

    // The client may be speaking some other protocol, so its later lines mustn't run as calls.
    id = protocol.read_id(line)
      else return connection.send(goodbye(:bad_call, "a call is a JSON object with an id"))

    // Any event with this id would seem to come from the search.
    if Session.is_running(id) {
      return connection.send(goodbye(:bad_call, "call {id} is still running"))
    }

    reply = memory.isolated(() => calls.answer(id, line)) catch refusal {
      protocol.refused(id, refusal)
    }

    if reply is some(event) { Session.post(event) }
  }
}

// The client has stopped sending, but may still be listening. If it has gone, the next event resets
// the connection. Neither that nor a shutdown ends a wait, so the waits are short.
fn finish_calls(edit connection: listener.Connection, changed: Notify) {
  while Session.owes_events() {
    if listener.is_draining() { fail listener.EndReason.draining }
    if Net.peek(connection.socket) is :broken { fail listener.EndReason.aborted }
    _ = connection.wait_for(changed, 100ms, () => Session.has_output())
    send_events(edit connection)
    connection.flush()
  }
}

fn send_events(edit connection: listener.Connection) {
  while Session.take_output() is some(event) { connection.send(event.value) }
  connection.mark_idle()  // A shutdown doesn't wait for the next call, or for a search.
}

fn goodbye(code: Code, message: Str) -> Text {
  protocol.refused(none, Refusal { code, message }).value
}

pub fn send_goodbye(socket: net.Conn, reason: listener.EndReason) {
  line = match reason {
    :full => goodbye(:full, "the server has no room for this connection")
    :too_long => goodbye(:bad_call, "a call can't be longer than {max_line_size} bytes")
    :draining => goodbye(:closing, "the server is shutting down")
    :idle => goodbye(:closing, "the connection was silent for too long")
    :stopped(_) | :closed | :aborted => return
  }

  _ = Net.write(socket, line)
}
