// How a connection ends, and what its client is still sent.
import net
import tasks
import server/listener
import server/scenarios { checkpoint, send_sigterm, wait, write_bytes }
import ../main { Backlog, connect, exchange, padded, published, receive, send, with_server }

test "a line that isn't a command closes the connection" with scenarios {
  with_server(() => {
    reply = write_bytes("ann", "hello\npublish \{}\n", 1s)
    expect reply.bytes() == "error bad_command expected publish, subscribe or unsubscribe\n"
    expect reply.is_closed()
    expect send("bob", "publish \{}") == [published(1, 0, 0)]
  })
}

table Ending      | goodbye: Str {
  shutdown        | "error shutting_down the broker is stopping\n"
  long_line       | "error too_long a line can have 65536 bytes\n"
  bad_command     | "error bad_command expected publish, subscribe or unsubscribe\n"
  unfinished_line | "error idle nothing was sent for too long\n"
  half_close      | ""
}

// Does the client's part in ending its connection.
fn Ending.begin(self, socket: net.Conn) {
  match self {
    :shutdown => {}
    :long_line => _ = Net.write(socket, "x".repeat(65_540))
    :bad_command => _ = Net.write(socket, "hello\n")
    :unfinished_line => _ = Net.write(socket, "unsubscribe")
    :half_close => Net.shutdown(socket)
  }
}

// The client reads one line for each event that's published, so it stays behind to the end.
test "however a connection ends, a client that reads gets each copy that was counted"
    with scenarios {
  ending = each(Ending.all)
  backlog = each(1, 6)
  record = padded("a", 1, 40_000)
  with_server(() => {
    socket = connect()
    var ann = listener.wrap_outgoing(socket.id(), 10m)
    _ = Net.write(socket, "subscribe f a = 1\n")
    expect ann.read_line(100) == "ok subscribed f after=0"

    var receipts = exchange("shop", "publish {record}\n".repeat(backlog)), received = ""
    ending.begin(socket)
    _ = tasks.all(
      () => {
        for _ in 0..40 {
          wait(if ending is :unfinished_line { 20s } else { 10ms })
          line = ann.read_line(65_536) catch _ { return }
          received.add("{line.utf8_lossy()}\n")
          if ending is not :shutdown { receipts += send("shop", "publish {record}") }
        }

        panic("the connection didn't end")
      },
      () => if ending is :shutdown { send_sigterm() },
    )

    counted = receipts.count(line => line.contains(" subscribers=1 "))
    events = List.filled_by(counted, i => "event {i + 1} f {record}\n").join("")
    expect counted >= backlog and received.count("event ") == counted
    expect received == events + ending.goodbye
  })
}

// An error that ends a connection, and how many events of 30 KB are waiting when it does. A
// simulated connection takes two of them.
const errors_with_backlogs: List<(Ending, Int)> = [
  (:bad_command, 1),
  (:bad_command, 200),
  (:long_line, 1),
  (:long_line, 200),
  (:unfinished_line, 1),
]

// Subscribes, lets events be published, and returns the lines of those that were queued.
fn queue_events(socket: net.Conn, count: Int) -> List<Text> {
  record = padded("a", 1, 30_000)
  _ = Net.write(socket, "subscribe f a = 1\n")
  expect read_some(socket) == "ok subscribed f after=0\n"
  var receipts = List<Text>()
  while receipts.size < count {
    receipts += exchange("shop", "publish {record}\n".repeat(min(count - receipts.size, 10)))
  }

  counted = receipts.count(line => line.contains(" subscribers=1 "))
  List.filled_by(counted, i => "event {i + 1} f {record}\n")
}

// Reads up to 20 KB, which has to come promptly. It's empty if the broker has closed its side.
fn read_some(socket: net.Conn) -> Text {
  var bytes = List<u8>()
  expect tasks.limit_waits(1s, () => Net.read(socket, edit bytes, 20_000)) is :ok(_) | :closed
  bytes.utf8_lossy()
}

// Reads to the end. Before each read, the client pauses and then sends `chatter`.
fn read_chattering(socket: net.Conn, pause: Duration, chatter: Str) -> Text {
  var received = ""
  loop {
    wait(pause)
    expect Net.write(socket, chatter) is :sent
    piece = read_some(socket)
    if piece.is_empty() { return received }
    received.add(piece)
  }
}

// With the longest, a client that has a long backlog sends more than the broker would read ahead.
const chatters: List<Text> = ["", "publish \{}\n", "publish \{}\n".repeat(2000)]

test "whatever it sends after an error, a client that reads gets what was queued, and the error"
    with scenarios {
  (ending, backlog) = each(errors_with_backlogs)
  (pause, chatter) = (each(10ms, 9s), each(chatters))
  with_server(() => {
    socket = connect()
    events = queue_events(socket, backlog)
    ending.begin(socket)
    if ending is :unfinished_line { wait(61s) }
    is_whole = read_chattering(socket, pause, chatter) == events.join("") + ending.goodbye
    expect is_whole and events.size == backlog
    expect send("bob", "publish \{}") == [published(backlog + 1, 0, 0)]
  })
}

test "whatever it sends, a client that was too slow gets what was queued, and where that stops"
    with scenarios {
  (pause, chatter) = (each(10ms, 9s), each(chatters))
  with_server(() => {
    socket = connect()
    events = queue_events(socket, 570)
    goodbye = "error too_slow you were sent no events from {events.size + 1} on\n"
    is_whole = read_chattering(socket, pause, chatter) == events.join("") + goodbye
    expect is_whole
    expect send("bob", "publish \{}") == [published(571, 0, 0)]
  })
}

// The broker can't tell whether this client is reading, since its connection has taken everything.
test "after an error, a client may be silent for five minutes, or keep sending for twenty"
    with scenarios {
  (pause, count, is_kept) = each((295s, 1, true), (305s, 1, false), (1m, 19, true), (1m, 21, false))
  with_server(() => {
    socket = connect()
    Ending.bad_command.begin(socket)
    for _ in 0..count {
      wait(pause)
      _ = Net.write(socket, "publish \{}\n")
    }

    wait(1s)
    expect (Net.peek(socket) is not :broken) == is_kept
  })
}

test "after an error, a client that only sends is still reset in a minute" with scenarios {
  with_server(() => {
    socket = connect()
    _ = queue_events(socket, 570)
    for seconds in 10..=70 by 10 {
      wait(10s)
      _ = Net.write(socket, "publish \{}\n")
      if seconds != 60 { expect (Net.peek(socket) is :broken) == (seconds > 60) }
    }
  })
}

test "only a client without filters is dropped for being silent" with scenarios {
  with_server(() => {
    _ = send("ann", "subscribe f a = 1")
    _ = send("bob", "publish \{}")
    wait(10m)
    expect receive("bob") == ["error idle nothing was sent for too long"]
    _ = send("shop", `publish {"a":1}`)
    expect receive("ann") == [`event 2 f {"a":1}`]
  })
}

test "a client that has removed its last filter may only be silent for a minute" with scenarios {
  with_server(() => {
    _ = send("ann", "subscribe f a = 1")
    expect send("ann", "unsubscribe f") == ["ok unsubscribed f after=0"]
    wait(58s)
    expect receive("ann") == []
    wait(2s)
    reply = write_bytes("ann", "", 1s)
    expect reply.bytes() == "error idle nothing was sent for too long\n"
    expect reply.is_closed()
  })
}

test "events still arrive during an unfinished line, which has a minute to end" with scenarios {
  with_server(() => {
    _ = send("ann", "subscribe f a = 1")
    expect exchange("ann", "subscribe f a =") == []
    _ = send("shop", `publish {"a":1}`)
    expect receive("ann") == [`event 1 f {"a":1}`]
    wait(61s)
    expect receive("ann") == ["error idle nothing was sent for too long"]
  })
}

// Unlike Linux, the simulated network throws away unread input at a reset. So a batch has to fit in
// the broker's first read, of 4 KB. test/closing.stet draws longer ones.
type BatchSize = Int where 0 <= it <= 120

// What follows a batch. None of it may be carried out.
table Tail    | text: Str {
  nothing     | ""
  no_newline  | "publish \{\"a\":0}"
  bad_command | "ping\npublish \{\"a\":0}\n"
}

// The publisher may be behind on events of its own, and some of its lines are refused.
test "each whole line is carried out once and in order, however soon its client closes" (
  size: BatchSize,
  backlog: Backlog,
  tail: Tail,
) with scenarios {
  large = padded("own", 1, 40_000)
  lines = List.filled_by(size, i => "publish \{\"a\":{i + 1}}\nunsubscribe g\n")
  with_server(() => {
    _ = send("ann", "subscribe s a >= 0")
    socket = connect()
    var closer = listener.wrap_outgoing(socket.id(), 10m)
    _ = Net.write(socket, "subscribe f own = 1\n")
    expect closer.read_line(100) == "ok subscribed f after=0"
    for _ in 0..backlog { _ = send("shop", "publish {large}") }
    expect Net.write(socket, lines.join("") + tail.text) is :sent

    // Closing with unread events is a reset, which here loses the lines that have yet to arrive.
    if backlog > 0 { wait(1s) }
    Net.close(socket)
    wait(1s)

    expect receive("ann") == List.filled_by(size, i => "event {backlog + i + 1} s \{\"a\":{i + 1}}")
    expect send("shop", `publish {"own":1}`) == [published(backlog + size + 1, 0, 0)]
  })
}

test "a shutdown doesn't wait for an idle client" with scenarios {
  with_server(() => {
    _ = send("ann", "publish \{}")
    since = checkpoint()
    send_sigterm()
    expect since.exit_codes() == [0]
    expect checkpoint().at - since.at < 1000
    expect receive("ann") == ["error shutting_down the broker is stopping"]
  })
}

test "a shutdown doesn't wait for a client that has been sent its error" with scenarios {
  with_server(() => {
    socket = connect()
    Ending.bad_command.begin(socket)
    expect read_some(socket) == Ending.bad_command.goodbye
    since = checkpoint()
    send_sigterm()
    expect since.exit_codes() == [0]
    expect checkpoint().at - since.at < 1000
  })
}

test "a shutdown sends a subscriber the events that were queued for it" with scenarios {
  record = padded("a", 1, 60_000)
  with_server(() => {
    _ = send("ann", "subscribe f a = 1")
    for number in 1..=8 {
      expect send("shop", "publish {record}") == [published(number, 1, 1)]
    }

    (_, lines) = tasks.all(
      () => send_sigterm(),
      () => {
        wait(500ms)
        receive("ann")
      },
    )

    expect lines.size == 9
    expect lines
      == List.filled_by(8, i => "event {i + 1} f {record}")
        + ["error shutting_down the broker is stopping"]
  })
}
