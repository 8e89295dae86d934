// Serves one connection.
import net
import tasks
import server/config
import server/listener
import ./broker { Hub, Receipt, output_signal }
import ./command
import ./index { ClientId }
import ./refusal { Refusal }

const max_line_size = 64 << 10

// How much a client may send while it isn't reading, before its writes have to wait.
const max_read_ahead = 4 << 20

// Up to this many commands that have already arrived are run before anything is sent. Their events
// then reach each subscriber in one write.
const max_burst = 64

// To read a command, this much memory has to be free for each byte of its line.
const memory_per_byte = 32

pub const options: listener.Options = listener.Options {
  files_per_connection: 0,
  memory_per_connection: 256 << 10,
  read_timeout: 60s,
  shutdown_timeout: 4s,
  limits: tasks.Limits { cpu: :per_slice(10s), memory: 32 << 20 },
}

// However a connection ends, even in a panic, this is dropped and its filters are removed.
unique type Membership { client: ClientId } cleanup Hub.leave(client)

pub fn serve(edit connection: listener.Connection) {
  // There's no way round the claims on `send_waiting` and `run`.
  claim never uses Hub.take_output except [send_waiting]
  claim never uses Hub.publish except [run]
  claim never uses Hub.subscribe except [run]
  claim never uses Hub.unsubscribe except [run]
  claim never uses Hub.unsubscribe_all except [finish, Hub.leave]

  member = Membership { client: Hub.join() }
  reason = converse(edit connection, member.client)
  finish(edit connection, member.client)
  connection.send(reason.line())
}

// Sends messages and runs commands until there's a reason to close the connection, and returns it.
fn converse(edit connection: listener.Connection, client: ClientId) -> Refusal {
  loop {
    send_waiting(edit connection, client)
    if Hub.first_missed(client) is some(number) {
      return Refusal { code: :too_slow, detail: "you were sent no events from {number} on" }
    }

    var line = read_line_or_output(edit connection, client) else continue
    for count in 1..=max_burst {
      run(client, line) catch refusal {
        // A client that sends something other than a command may be speaking another protocol.
        if refusal.code is :bad_command { return refusal }
        Hub.reply(client, refusal.line())
      }

      if count == max_burst or not has_line_buffered(connection) { break }
      line = connection.read_line(max_line_size)
    }
  }
}

// A line that's too long doesn't count, so that the replies before it are sent before it's refused.
fn has_line_buffered(connection: listener.Connection) -> Bool {
  connection.buffered().first_items(max_line_size).has('\n')
}

// Returns none if there's something to send before a line has arrived.
fn read_line_or_output(edit connection: listener.Connection, client: ClientId) -> List<u8>? {
  // A subscriber may only listen. TCP's keepalive finds one that has gone.
  connection.idle_timeout = if Hub.has_filters(client) { forever } else { options.idle_timeout }
  connection.mark_idle()
  signal = output_signal(client)
  connection.read_line_or(max_line_size, signal, () => Hub.waiting_count(client) > 0) catch reason {
    // The client may still be reading, unless the connection is broken or is being evicted.
    if reason is :draining | :too_long | :idle | :closed { finish(edit connection, client) }
    fail reason
  }
}

// Sends the client all that it's owed. Its filters go first, or more could be queued meanwhile.
fn finish(edit connection: listener.Connection, client: ClientId) {
  Hub.unsubscribe_all(client)
  send_waiting(edit connection, client)
  connection.mark_idle()
}

// Sends what's waiting now. It doesn't go on until the outbox is empty, or a steady stream of
// events would keep the client's commands from being read.
fn send_waiting(edit connection: listener.Connection, client: ClientId) {
  // Each batch is taken from this client's outbox, and is sent once, before the next is taken.
  claim before Hub.take_output(id) {
    id == client and Hub.take_output.calls.size == listener.Connection.send_while_reading.calls.size
  }

  claim before listener.Connection.send_while_reading(_, text, _) {
    last Hub.take_output returned batch and text == batch.text
  }

  claim Hub.take_output.calls.size == listener.Connection.send_while_reading.calls.size

  var unsent: Int = Hub.waiting_count(client)
  while unsent > 0 {
    batch = Hub.take_output(client)

    // A slow client may hold this for a minute, and `check_memory` only counts it if it's Frozen.
    text = Frozen.of(take batch.text)
    connection.send_while_reading(text.value, max_read_ahead)
    unsent -= batch.count
  }
}

fn run(client: ClientId, line: [u8]) fails Refusal {
  // The broker is given just what the line says, and nothing new while memory is short.
  claim before Hub.publish(event) {
    last command.parse(line) returned :publish(parsed)
      and identical(event, parsed)
      and last config.has_memory_for_growth returned true
  }

  claim before Hub.subscribe(id, name, filter, cost) {
    id == client
      and last command.parse(line) returned parsed
      and identical(parsed, :subscribe(name, filter, cost))
      and last config.has_memory_for_growth returned true
  }

  claim before Hub.unsubscribe(id, name) {
    id == client and last command.parse(line) returned :unsubscribe(parsed) and name == parsed
  }

  // A command that can be read reaches the broker once, unless it adds data while memory is short.
  claim Hub.publish.calls.size + Hub.subscribe.calls.size + Hub.unsubscribe.calls.size
    == Int(command.parse returned _ and not config.has_memory_for_growth returned false)
  claim after command.parse returned :unsubscribe(_) { Hub.unsubscribe called }

  // Reading such a command takes memory too, so a check comes first. No other line is checked.
  claim before command.parse(parsed) {
    not command.adds_data(parsed) or last config.has_memory_for_growth returned true
  }

  claim before config.has_memory_for_growth(_) { command.adds_data(line) }

  // A publisher is told what's in its receipt.
  claim after Hub.publish returned receipt {
    any Hub.reply(id, reply) returned _ { id == client and reply == line_of(receipt) }
  }

  if line.trim().is_empty() { return }
  if command.adds_data(line) { check_memory(line.size * memory_per_byte) }
  match take command.parse(line) {
    :publish(event) => {
      check_memory(Hub.event_reserve())
      Receipt { number, subscribers, comparisons } = Hub.publish(event)
      Hub.reply(
        client,
        "ok published event={number} subscribers={subscribers} comparisons={comparisons}\n",
      )
    }
    :subscribe(name, filter, cost) => {
      check_memory(Hub.filter_reserve(filter))
      Hub.subscribe(client, name, filter, cost)
    }
    :unsubscribe(name) => Hub.unsubscribe(client, name)
  }
}

spec fn line_of(receipt: Receipt) -> [u8] {
  Receipt { number, subscribers, comparisons } = receipt
  "ok published event={number} subscribers={subscribers} comparisons={comparisons}\n"
}

// Filters and outboxes are shared state, which the listener's limits don't cover.
fn check_memory(reserve: Int) fails Refusal {
  if not config.has_memory_for_growth(reserve) {
    fail Refusal { code: :full, detail: "the broker is short of memory" }
  }
}

// Tells the client why the listener is ending its connection.
pub fn send_goodbye(socket: net.Conn, reason: listener.EndReason) {
  refusal = match reason {
    :full => Refusal { code: :full, detail: "the broker has no room for this connection" }
    :idle => Refusal { code: :idle, detail: "nothing was sent for too long" }
    :too_long => Refusal { code: :too_long, detail: "a line can have {max_line_size} bytes" }
    :draining => Refusal { code: :shutting_down, detail: "the broker is stopping" }
    :stopped(_) | :closed | :aborted => return
  }

  _ = Net.write(socket, refusal.line())
}
