// How a connection ends.
//
// Most endings are found by the session, which has the time to send the client all that it's owed,
// and then the error. The rest are failures that reach the listener, which calls `send_goodbye` and
// then closes the connection, or resets it for `:aborted`.
import net
import server/listener
import ./broker { Hub }
import ./connection_limits { max_line_size }
import ./index { ClientId }
import ./refusal { Refusal }
import ./sending { check_not_dropped, send, send_waiting }

const idle = Refusal { code: :idle, detail: "nothing was sent for too long" }
const too_long = Refusal { code: :too_long, detail: "a line can have {max_line_size} bytes" }

// Why no more of a client's lines will be carried out.
pub type Ending =
  | too_slow(first_missed: Size)
  | bad_command(Refusal)
  | read_failed(listener.EndReason)

pub fn close(edit connection: listener.Connection, client: ClientId, ending: Ending) {
  check_not_dropped(client)
  error = match ending {
    :too_slow(number) => Refusal {
      code: :too_slow,
      detail: "you were sent no events from {number} on",
    }
    :bad_command(refusal) => refusal

    // `send_goodbye` has only a moment, which isn't enough for a client that's catching up.
    :read_failed(:too_long) => too_long
    :read_failed(:idle) => idle
    :read_failed(reason) => {
      // The client may still be reading, unless the connection is broken or is being evicted.
      if reason is :draining | :closed { send_owed(edit connection, client) }
      fail reason
    }
  }

  send_owed(edit connection, client)
  send(edit connection, client, error.line())
}

// Sends the client all that it's owed. Its filters go first, or more could be queued meanwhile.
fn send_owed(edit connection: listener.Connection, client: ClientId) {
  Hub.unsubscribe_all(client)
  Hub.mark_ending(client)
  send_waiting(edit connection, client)
  connection.mark_idle()
}

// Tells the client why the listener is ending its connection.
pub fn send_goodbye(socket: net.Conn, reason: listener.EndReason) {
  refusal = match reason {
    :full => Refusal { code: :full, detail: "the broker has no room for this connection" }
    :idle => idle
    :too_long => too_long
    :draining => Refusal { code: :shutting_down, detail: "the broker is stopping" }
    :stopped(_) | :closed | :aborted => return
  }

  _ = Net.write(socket, refusal.line())
}
