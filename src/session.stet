// Serves one connection.
import net
import tasks
import server/config
import server/listener
import ./broker { Hub, Receipt, drop_signal, output_signal }
import ./budget { Need }
import ./command
import ./connection_limits { options }
import ./index { ClientId }
import ./refusal { Refusal }

const max_line_size = 64 << 10

// How much a client may send while it isn't reading, before its writes have to wait.
const max_read_ahead = 4 << 20

// Up to this many commands that have already arrived are run before anything is sent. Their events
// then reach each subscriber in one write.
const max_burst = 64

// A command waits this long for room at most, which leaves it the rest of a second to be carried
// out.
const max_wait_for_room = 750ms

const idle = Refusal { code: :idle, detail: "nothing was sent for too long" }
const too_long = Refusal { code: :too_long, detail: "a line can have {max_line_size} bytes" }

// However a connection ends, even in a panic, this is dropped and its filters are removed.
unique type Membership { client: ClientId } cleanup Hub.leave(client)

pub fn serve(edit connection: listener.Connection) {
  // There's no way round the claims on `send_waiting` and `run`.
  claim never uses Hub.take_output except [send_waiting]
  claim never uses Hub.publish except [run]
  claim never uses Hub.subscribe except [run]
  claim never uses Hub.unsubscribe except [run]
  claim never uses Hub.unsubscribe_all except [finish, Hub.leave, Hub.make_room]
  claim never uses Hub.make_room except [run_making_room, send]
  claim never uses Hub.fall_behind except [send]

  member = Membership { client: Hub.join() }
  reason = converse(edit connection, member.client)
  finish(edit connection, member.client)
  send(edit connection, member.client, reason.line(), is_ending: true)
}

// Sends messages and runs commands until there's a reason to close the connection, and returns it.
fn converse(edit connection: listener.Connection, client: ClientId) -> Refusal {
  loop {
    send_waiting(edit connection, client)
    if Hub.first_missed(client) is some(number) {
      return Refusal { code: :too_slow, detail: "you were sent no events from {number} on" }
    }

    if not has_line_buffered(connection) { Hub.release_input(client) }
    next = read_line_or_output(edit connection, client) catch Refusal(refusal) { return refusal }
    var line = next else continue
    for count in 1..=max_burst {
      run_making_room(edit connection, client, line) catch Refusal(refusal) {
        // A client that sends something other than a command may be speaking another protocol.
        if refusal.code is :bad_command { return refusal }
        Hub.reply(client, refusal.line())
      }

      if count == max_burst or not has_line_buffered(connection) { break }
      line = connection.read_line(max_line_size)
      check_not_dropped(client)
    }
  }
}

// A line that's too long doesn't count, so that the replies before it are sent before it's refused.
fn has_line_buffered(connection: listener.Connection) -> Bool {
  connection.buffered().first_items(max_line_size).has('\n')
}

// Returns none if there's something to send before a line has arrived.
fn read_line_or_output(edit connection: listener.Connection, client: ClientId) -> List<u8>? {
  // A subscriber may only listen. TCP's keepalive finds one that has gone.
  connection.idle_timeout = if Hub.has_filters(client) { forever } else { options.idle_timeout }
  connection.mark_idle()
  line = connection.read_line_or(
    max_line_size,
    output_signal(client),
    () => Hub.is_dropped(client) or Hub.waiting_count(client) > 0,
  ) catch reason {
    check_not_dropped(client)

    // `send_goodbye` has only a moment, which isn't enough for a client that's catching up.
    if reason is :too_long { fail too_long }
    if reason is :idle { fail idle }

    // The client may still be reading, unless the connection is broken or is being evicted.
    if reason is :draining | :closed { finish(edit connection, client) }
    fail reason
  }

  check_not_dropped(client)
  line
}

// Call this after each wait. A client that's behind may have been dropped, and then it's reset.
fn check_not_dropped(client: ClientId) {
  if Hub.is_dropped(client) { fail listener.EndReason.aborted }
}

// Sends the client all that it's owed. Its filters go first, or more could be queued meanwhile.
fn finish(edit connection: listener.Connection, client: ClientId) {
  Hub.unsubscribe_all(client)
  send_waiting(edit connection, client, is_ending: true)
  connection.mark_idle()
}

// Sends what's waiting now. It doesn't go on until the outbox is empty, or a steady stream of
// events would keep the client's commands from being read.
fn send_waiting(edit connection: listener.Connection, client: ClientId, is_ending: Bool = false) {
  // Each batch is taken from this client's outbox, and is sent once, before the next is taken.
  claim before Hub.take_output(id) {
    id == client and Hub.take_output.calls.size == send.calls.size
  }

  claim before send(_, _, text, _) { last Hub.take_output returned batch and text == batch.text }

  claim Hub.take_output.calls.size == send.calls.size

  var unsent: Int = Hub.waiting_count(client)
  while unsent > 0 {
    batch = Hub.take_output(client)

    // A slow client may hold this for a minute, and the budget only counts it if it's Frozen.
    text = Frozen.of(take batch.text)
    send(edit connection, client, text.value, is_ending)
    unsent -= batch.count
  }
}

// Sends all of the text. The client is behind for as long as its connection won't take it. If it's
// dropped meanwhile, or reads nothing for too long, this fails with `:aborted`, which is a reset.
//
// If the client has closed, the text is thrown away, so that its remaining lines are still read.
// One that was behind then stays behind, since those lines may be what makes memory short.
fn send(edit connection: listener.Connection, client: ClientId, text: [u8], is_ending: Bool) {
  // Each write begins where the last one ended, until nothing is left.
  claim before write_some(_, bytes) {
    if last write_some returned unsent { unsent == some(bytes) } else { bytes == text }
  }

  claim if succeeds {
    last write_some returned left and (left is none or left?.size == 0)
  }

  // The client is only behind while there's something left that its connection wouldn't take.
  claim before Hub.fall_behind(id, _, _) {
    id == client and last write_some returned some(unsent) and not unsent.is_empty()
  }

  claim if succeeds and not last write_some returned none {
    after Hub.fall_behind returned _ { Hub.catch_up(client) called }
  }

  claim before Hub.make_room(_) { last budget.has_room(:nothing) returned false }

  // This tells the listener that a response has begun, so that a shutdown waits for it.
  connection.send("")
  check_not_dropped(client)
  var rest = write_some(connection.socket, text) else return
  if rest.is_empty() { return }

  var deadline = Clock.monotonic() + options.write_timeout, is_sending = true
  while not rest.is_empty() {
    invariant last write_some returned some(unsent) and unsent == rest

    unhandled = connection.buffered().size
    Hub.fall_behind(client, text.size, budget.input_memory(unhandled))

    // Falling behind takes memory too. If that leaves no room for any command, room has to be made
    // now, since the next client could be cut off by the runtime before its line had been read.
    is_short = not budget.has_room(:nothing, Hub.load())
    if is_short and Hub.make_room(true) == :dropped(client) { fail listener.EndReason.aborted }

    // Lines that will never be carried out aren't kept, so they can't block the client's writes.
    discards = is_ending or Hub.first_missed(client) is not none
    has_room = discards or (unhandled < max_read_ahead and budget.has_room(:read_ahead, Hub.load()))
    may_read = is_sending and has_room
    wait_for_socket(connection.socket, client, may_read, if is_short { 1ms } else { 1s })
    if may_read and Net.peek(connection.socket) is :has_input {
      connection.fill_buffer() catch :closed { is_sending = false }
    }

    if discards { connection.skip(connection.buffered_size()) }
    check_not_dropped(client)
    if tasks.is_canceled() { fail listener.EndReason.aborted }
    left = write_some(connection.socket, rest) else return
    if left.size < rest.size { deadline = Clock.monotonic() + options.write_timeout }
    if Clock.monotonic() >= deadline { fail listener.EndReason.aborted }
    rest = left
  }

  Hub.catch_up(client)
}

// Writes what the connection will take at once, and returns the rest, or none if it's closed.
fn write_some(socket: net.ConnId, text: [u8]) -> [u8]? {
  :sent(count) = Net.write_some(socket, text) else return none
  text[count..]
}

// Waits until it's worth trying to write or read, or the client is dropped. The system only reports
// room to write in large steps, so it's also worth trying after `limit`.
fn wait_for_socket(socket: net.ConnId, client: ClientId, may_read: Bool, limit: Duration) {
  to_read: List<net.ConnId> = if may_read { [socket] } else { [] }
  _ = tasks.cancel_on_wake(drop_signal(client), () => {
    tasks.limit_waits(limit, () => Net.wait_for_any(to_read, [socket]))
  })
}

// Runs a command. While memory is too short for it, clients that are behind are dropped.
fn run_making_room(edit connection: listener.Connection, client: ClientId, line: [u8]) {
  // A command is only tried again, and a client only dropped, if each try found memory short.
  claim before run_if_room(id, tried) {
    id == client and tried == line and not run_if_room returned true
  }

  claim before Hub.make_room(_) { last run_if_room returned false }
  claim if succeeds { last run_if_room returned true }
  claim if fails Refusal { code: :full, .. } { last Hub.make_room returned :nobody_behind }

  if run_if_room(client, line) { return }

  // This client's own output may be what fills memory. Only sending it shows whether it's behind.
  send_waiting(edit connection, client)
  deadline = Clock.monotonic() + max_wait_for_room
  while not run_if_room(client, line) {
    may_wait = Clock.monotonic() < deadline
    if Hub.make_room(may_wait) is :nobody_behind { fail short_of_memory() }
    if may_wait and tasks.sleep(1ms) is not :woke { fail listener.EndReason.aborted }
    check_not_dropped(client)
    if may_wait { send_waiting(edit connection, client) }
  }
}

// Returns false if memory was too short for the command, which then changed nothing.
fn run_if_room(client: ClientId, line: [u8]) -> Bool fails Refusal {
  run(client, line) catch Refusal { code: :full, .. } { return false }
  true
}

fn run(client: ClientId, line: [u8]) fails Refusal {
  // The broker is given just what the line says, and nothing new while memory is short.
  claim before Hub.publish(event) {
    last command.parse(line) returned :publish(parsed)
      and identical(event, parsed)
      and last config.has_memory_for_growth returned true
  }

  claim before Hub.subscribe(id, name, filter, cost) {
    id == client
      and last command.parse(line) returned parsed
      and identical(parsed, :subscribe(name, filter, cost))
      and last config.has_memory_for_growth returned true
  }

  claim before Hub.unsubscribe(id, name) {
    id == client and last command.parse(line) returned :unsubscribe(parsed) and name == parsed
  }

  // A command that can be read reaches the broker once, unless it adds data while memory is short.
  claim Hub.publish.calls.size + Hub.subscribe.calls.size + Hub.unsubscribe.calls.size
    == Int(command.parse returned _ and not config.has_memory_for_growth returned false)
  claim after command.parse returned :unsubscribe(_) { Hub.unsubscribe called }

  // Reading such a command takes memory too, so a check comes first. No other line is checked.
  claim before command.parse(parsed) {
    not command.adds_data(parsed) or last config.has_memory_for_growth returned true
  }

  claim before config.has_memory_for_growth(_) { command.adds_data(line) }

  // A publisher is told what's in its receipt.
  claim after Hub.publish returned receipt {
    any Hub.reply(id, reply) returned _ { id == client and reply == line_of(receipt) }
  }

  if line.trim().is_empty() { return }
  if command.adds_data(line) { check_room(:line(line.size)) }
  match take command.parse(line) {
    :publish(event) => {
      check_room(:event)
      Receipt { number, subscribers, comparisons } = Hub.publish(event)
      Hub.reply(
        client,
        "ok published event={number} subscribers={subscribers} comparisons={comparisons}\n",
      )
    }
    :subscribe(name, filter, cost) => {
      check_room(:filter(Hub.growth_for(filter)))
      Hub.subscribe(client, name, filter, cost)
    }
    :unsubscribe(name) => Hub.unsubscribe(client, name)
  }
}

spec fn line_of(receipt: Receipt) -> [u8] {
  Receipt { number, subscribers, comparisons } = receipt
  "ok published event={number} subscribers={subscribers} comparisons={comparisons}\n"
}

fn check_room(need: Need) fails Refusal {
  if not budget.has_room(need, Hub.load()) { fail short_of_memory() }
}

fn short_of_memory() -> Refusal {
  Refusal { code: :full, detail: "the broker is short of memory" }
}

// Tells the client why the listener is ending its connection.
pub fn send_goodbye(socket: net.Conn, reason: listener.EndReason) {
  refusal = match reason {
    :full => Refusal { code: :full, detail: "the broker has no room for this connection" }
    :idle => idle
    :too_long => too_long
    :draining => Refusal { code: :shutting_down, detail: "the broker is stopping" }
    :stopped(_) | :closed | :aborted => return
  }

  _ = Net.write(socket, refusal.line())
}
