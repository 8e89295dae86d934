// Serves one connection, by turns sending its output and running its commands.
import server/listener
import ./broker { Hub, output_signal }
import ./connection_limits { max_line_size, options }
import ./dispatch { run_making_room }
import ./ending { Ending }
import ./index { ClientId }
import ./refusal { Refusal }
import ./sending { check_not_dropped, send_waiting }
import ./stall

// Up to this many commands that have already arrived are run before anything is sent. Their events
// then reach each subscriber in one write.
const max_burst = 64

// However a connection ends, even in a panic, this is dropped and its filters are removed.
unique type Membership { client: ClientId } cleanup Hub.leave(client)

pub fn serve(edit connection: listener.Connection) {
  // There's no way round the claims on `send_waiting` and `run`.
  claim never uses Hub.take_output except [send_waiting]
  claim never uses Hub.publish except [dispatch.run]
  claim never uses Hub.subscribe except [dispatch.run]
  claim never uses Hub.unsubscribe except [dispatch.run]
  claim never uses Hub.unsubscribe_all except [ending.send_owed, Hub.leave, Hub.make_room]
  claim never uses Hub.mark_ending except [ending.send_owed]
  claim never uses Hub.make_room except [run_making_room, stall.relieve_shortage]
  claim never uses Hub.fall_behind except [sending.send]

  member = Membership { client: Hub.join() }
  reason = converse(edit connection, member.client)
  ending.close(edit connection, member.client, reason)
}

// Sends messages and runs commands until there's a reason to close the connection, and returns it.
fn converse(edit connection: listener.Connection, client: ClientId) -> Ending {
  loop {
    send_waiting(edit connection, client)
    if Hub.first_missed(client) is some(number) { return :too_slow(number) }
    if not has_line_buffered(connection) { Hub.release_input(client) }
    next = read_line_or_output(edit connection, client) catch reason { return :read_failed(reason) }
    var line = next else continue
    for count in 1..=max_burst {
      run_making_room(edit connection, client, line) catch Refusal(refusal) {
        // A client that sends something other than a command may be speaking another protocol.
        if refusal.code is :bad_command { return :bad_command(refusal) }
        Hub.reply(client, refusal.line())
      }

      if count == max_burst or not has_line_buffered(connection) { break }
      line = connection.read_line(max_line_size)
      check_not_dropped(client)
    }
  }
}

// A line that's too long doesn't count, so that the replies before it are sent before it's refused.
fn has_line_buffered(connection: listener.Connection) -> Bool {
  connection.buffered().first_items(max_line_size).has('\n')
}

// Returns none if there's something to send before a line has arrived.
fn read_line_or_output(edit connection: listener.Connection, client: ClientId) -> List<u8>? {
  // A subscriber may only listen. TCP's keepalive finds one that has gone.
  connection.idle_timeout = if Hub.has_filters(client) { forever } else { options.idle_timeout }
  connection.mark_idle()
  line = connection.read_line_or(
    max_line_size,
    output_signal(client),
    () => Hub.is_dropped(client) or Hub.waiting_count(client) > 0,
  )

  check_not_dropped(client)
  line
}
