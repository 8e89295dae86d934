// Writes a client's output to its connection.
import net
import tasks
import server/listener
import ./broker { Hub }
import ./budget
import ./index { ClientId }
import ./stall { Stall }

// Sends what's waiting now. It doesn't go on until the outbox is empty, or a steady stream of
// events would keep the client's commands from being read.
pub fn send_waiting(edit connection: listener.Connection, client: ClientId) {
  // Each batch is taken from this client's outbox, and is sent once, before the next is taken.
  claim before Hub.take_output(id) {
    id == client and Hub.take_output.calls.size == send.calls.size
  }

  claim before send(_, _, text) { last Hub.take_output returned batch and text == batch.text }

  claim Hub.take_output.calls.size == send.calls.size

  var unsent: Int = Hub.waiting_count(client)
  while unsent > 0 {
    batch = Hub.take_output(client)

    // A slow client may hold this for a minute, and the budget only counts it if it's Frozen.
    text = Frozen.of(take batch.text)
    send(edit connection, client, text.value)
    unsent -= batch.count
  }
}

// Sends all of the text. The client is behind for as long as its connection won't take it. If it's
// dropped meanwhile, or reads nothing for too long, this fails with `:aborted`, which is a reset.
//
// If the client has closed, the text is thrown away, so that its remaining lines are still read.
// One that was behind then stays behind, since those lines may be what makes memory short.
pub fn send(edit connection: listener.Connection, client: ClientId, text: [u8]) {
  // Each write begins where the last one ended, until nothing is left.
  claim before write_some(_, bytes) {
    if last write_some returned unsent { unsent == some(bytes) } else { bytes == text }
  }

  claim if succeeds {
    last write_some returned left and (left is none or left?.size == 0)
  }

  // The client is only behind while there's something left that its connection wouldn't take.
  claim before Hub.fall_behind(id, _, _) {
    id == client and last write_some returned some(unsent) and not unsent.is_empty()
  }

  claim if succeeds and not last write_some returned none {
    after Hub.fall_behind returned _ { Hub.catch_up(client) called }
  }

  // This tells the listener that a response has begun, so that a shutdown waits for it.
  connection.send("")
  check_not_dropped(client)
  var rest = write_some(connection.socket, text) else return
  if rest.is_empty() { return }

  var stall = Stall(client)
  while not rest.is_empty() {
    invariant last write_some returned some(unsent) and unsent == rest

    Hub.fall_behind(client, text.size, budget.input_memory(connection.buffered().size))
    stall.wait(edit connection)
    check_not_dropped(client)
    if tasks.is_canceled() { fail listener.EndReason.aborted }
    left = write_some(connection.socket, rest) else return
    stall.check_progress(rest.size - left.size)
    rest = left
  }

  Hub.catch_up(client)
}

// Writes what the connection will take at once, and returns the rest, or none if it's closed.
fn write_some(socket: net.ConnId, text: [u8]) -> [u8]? {
  :sent(count) = Net.write_some(socket, text) else return none
  text[count..]
}

// Call this after each wait. A client that's behind may have been dropped, and then it's reset.
pub fn check_not_dropped(client: ClientId) {
  if Hub.is_dropped(client) { fail listener.EndReason.aborted }
}
