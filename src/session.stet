// Serves one connection.
import net
import server/listener
import ./broker { Hub, output_signal }
import ./connection_limits { options }
import ./dispatch { run_making_room }
import ./index { ClientId }
import ./refusal { Refusal }
import ./sending { check_not_dropped, send, send_waiting }

const max_line_size = 64 << 10

// Up to this many commands that have already arrived are run before anything is sent. Their events
// then reach each subscriber in one write.
const max_burst = 64

const idle = Refusal { code: :idle, detail: "nothing was sent for too long" }
const too_long = Refusal { code: :too_long, detail: "a line can have {max_line_size} bytes" }

// However a connection ends, even in a panic, this is dropped and its filters are removed.
unique type Membership { client: ClientId } cleanup Hub.leave(client)

pub fn serve(edit connection: listener.Connection) {
  // There's no way round the claims on `send_waiting` and `run`.
  claim never uses Hub.take_output except [send_waiting]
  claim never uses Hub.publish except [dispatch.run]
  claim never uses Hub.subscribe except [dispatch.run]
  claim never uses Hub.unsubscribe except [dispatch.run]
  claim never uses Hub.unsubscribe_all except [finish, Hub.leave, Hub.make_room]
  claim never uses Hub.make_room except [run_making_room, send]
  claim never uses Hub.fall_behind except [send]

  member = Membership { client: Hub.join() }
  reason = converse(edit connection, member.client)
  finish(edit connection, member.client)
  send(edit connection, member.client, reason.line(), is_ending: true)
}

// Sends messages and runs commands until there's a reason to close the connection, and returns it.
fn converse(edit connection: listener.Connection, client: ClientId) -> Refusal {
  loop {
    send_waiting(edit connection, client)
    if Hub.first_missed(client) is some(number) {
      return Refusal { code: :too_slow, detail: "you were sent no events from {number} on" }
    }

    if not has_line_buffered(connection) { Hub.release_input(client) }
    next = read_line_or_output(edit connection, client) catch Refusal(refusal) { return refusal }
    var line = next else continue
    for count in 1..=max_burst {
      run_making_room(edit connection, client, line) catch Refusal(refusal) {
        // A client that sends something other than a command may be speaking another protocol.
        if refusal.code is :bad_command { return refusal }
        Hub.reply(client, refusal.line())
      }

      if count == max_burst or not has_line_buffered(connection) { break }
      line = connection.read_line(max_line_size)
      check_not_dropped(client)
    }
  }
}

// A line that's too long doesn't count, so that the replies before it are sent before it's refused.
fn has_line_buffered(connection: listener.Connection) -> Bool {
  connection.buffered().first_items(max_line_size).has('\n')
}

// Returns none if there's something to send before a line has arrived.
fn read_line_or_output(edit connection: listener.Connection, client: ClientId) -> List<u8>? {
  // A subscriber may only listen. TCP's keepalive finds one that has gone.
  connection.idle_timeout = if Hub.has_filters(client) { forever } else { options.idle_timeout }
  connection.mark_idle()
  line = connection.read_line_or(
    max_line_size,
    output_signal(client),
    () => Hub.is_dropped(client) or Hub.waiting_count(client) > 0,
  ) catch reason {
    check_not_dropped(client)

    // `send_goodbye` has only a moment, which isn't enough for a client that's catching up.
    if reason is :too_long { fail too_long }
    if reason is :idle { fail idle }

    // The client may still be reading, unless the connection is broken or is being evicted.
    if reason is :draining | :closed { finish(edit connection, client) }
    fail reason
  }

  check_not_dropped(client)
  line
}

// Sends the client all that it's owed. Its filters go first, or more could be queued meanwhile.
fn finish(edit connection: listener.Connection, client: ClientId) {
  Hub.unsubscribe_all(client)
  send_waiting(edit connection, client, is_ending: true)
  connection.mark_idle()
}

// Tells the client why the listener is ending its connection.
pub fn send_goodbye(socket: net.Conn, reason: listener.EndReason) {
  refusal = match reason {
    :full => Refusal { code: :full, detail: "the broker has no room for this connection" }
    :idle => idle
    :too_long => too_long
    :draining => Refusal { code: :shutting_down, detail: "the broker is stopping" }
    :stopped(_) | :closed | :aborted => return
  }

  _ = Net.write(socket, refusal.line())
}
