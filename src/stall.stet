// What a connection does while its client is behind, between one try at writing and the next.
import net
import tasks
import server/listener
import ./broker { Hub, drop_signal }
import ./budget
import ./connection_limits { options }
import ./index { ClientId }

// How much a client may send while it isn't reading, before its writes have to wait.
const max_read_ahead = 4 << 20

// One spell in which a client's connection won't take all of its output.
pub type Stall {
  client: ClientId,
  deadline: MonotonicTime,
  has_input_ended: Bool = false,  // The client has closed its sending side.
}

pub fn Stall.new(client: ClientId) -> Stall { Stall { client, deadline: next_deadline() } }

fn next_deadline() -> MonotonicTime { Clock.monotonic() + options.write_timeout }

// Call this after each try at writing. A client that takes nothing for too long is reset.
pub fn Stall.check_progress(edit self, bytes_written: Int) {
  if bytes_written > 0 { @deadline = next_deadline() }
  if Clock.monotonic() >= @deadline { fail listener.EndReason.aborted }
}

// Waits until it's worth trying to write again, and deals with any input that arrives meanwhile.
pub fn Stall.wait(edit self, edit connection: listener.Connection) {
  limit = if relieve_shortage(@client) { 1ms } else { 1s }
  intake = intake_for(@client, connection.buffered_size())
  if intake is :leave_unread or @has_input_ended {
    @wait_for_socket(connection.socket, [], limit)
  } else {
    @wait_for_socket(connection.socket, [connection.socket], limit)
    @read_input(edit connection)
  }

  if intake is :discard { connection.skip(connection.buffered_size()) }
}

// Falling behind takes memory too. If that leaves no room for any command, room has to be made now,
// since the next client could be cut off by the runtime before its line had been read. Returns
// whether memory was short.
fn relieve_shortage(client: ClientId) -> Bool {
  claim before Hub.make_room(_) { last budget.has_room(:nothing) returned false }

  if budget.has_room(:nothing, Hub.load()) { return false }
  if Hub.make_room(true) == :dropped(client) { fail listener.EndReason.aborted }
  true
}

// What's done with the input of a client that's behind.
type Intake = read_ahead | leave_unread | discard

fn intake_for(client: ClientId, unhandled: Int) -> Intake {
  // Lines that will never be carried out aren't kept, so they can't block the client's writes.
  if Hub.is_ending(client) { return :discard }
  if unhandled < max_read_ahead and budget.has_room(:read_ahead, Hub.load()) { return :read_ahead }
  :leave_unread
}

// Waits until it's worth trying to write or read, or the client is dropped. The system only reports
// room to write in large steps, so it's also worth trying after `limit`.
fn Stall.wait_for_socket(self, to_write: net.ConnId, to_read: [net.ConnId], limit: Duration) {
  _ = tasks.cancel_on_wake(drop_signal(@client), () => {
    tasks.limit_waits(limit, () => Net.wait_for_any(to_read, [to_write]))
  })
}

fn Stall.read_input(edit self, edit connection: listener.Connection) {
  if Net.peek(connection.socket) is not :has_input { return }
  connection.fill_buffer() catch :closed { @has_input_ended = true }
}
