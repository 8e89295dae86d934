// These tests run the real main on a simulated network and clock.
import net
import runtime
import tasks
import server/listener
import server/scenarios { checkpoint, close, send_sigterm, wait, write_bytes }
import ./model { FlatFilter, FlatRecord, Model, Name, Who }
import ./nested_samples { Sampler }

fn with_server(scenario: fn()) {
  scenarios.run(main, settings: ["--listen", "127.0.0.1:8090"], scenario)
}

// Sends a line on the named connection, which stays open, and returns the lines that then arrive.
fn send(client: Str, line: Str) -> List<Text> { exchange(client, "{line}\n") }

fn receive(client: Str) -> List<Text> { exchange(client, "") }

fn exchange(client: Str, text: Str) -> List<Text> {
  write_bytes(client, text, 1s).bytes().utf8_lossy().lines().map(line => copy line)
}

// Opens a connection whose reads and writes the test makes for itself.
fn connect() -> net.Conn {
  net.connect("127.0.0.1", 8090) catch _ { panic("the broker isn't listening") }
}

// A record with one number to match on, and `size` bytes of padding.
fn padded(field: Str, number: Int, size: Size) -> Text {
  "\{\"{field}\":{number},\"padding\":\"{"x".repeat(size)}\"}"
}

fn published(number: Int, subscribers: Int, comparisons: Int) -> Text {
  "ok published event={number} subscribers={subscribers} comparisons={comparisons}"
}

test "events are numbered, and a refused one takes no number" with scenarios {
  with_server(() => {
    expect send("ann", `publish {"amount":600}`) == [published(1, 0, 0)]
    expect send("bob", "publish [600]") == ["error bad_record expected a JSON object"]
    expect send("bob", "\r\n  publish  \{}\r") == [published(2, 0, 0)]
  })
}

test "a line that isn't a command closes the connection" with scenarios {
  with_server(() => {
    reply = write_bytes("ann", "hello\npublish \{}\n", 1s)
    expect reply.bytes() == "error bad_command expected publish, subscribe or unsubscribe\n"
    expect reply.is_closed()
    expect send("bob", "publish \{}") == [published(1, 0, 0)]
  })
}

test "a line can have 64 KiB" with scenarios {
  with_server(() => {
    longest = "publish {padded("a", 1, 65_508)}"
    expect longest.size == 65_536
    expect send("ann", longest) == [published(1, 0, 0)]
    expect send("ann", " {longest}") == ["error too_long a line can have 65536 bytes"]
  })
}

test "a shutdown doesn't wait for an idle client" with scenarios {
  with_server(() => {
    _ = send("ann", "publish \{}")
    since = checkpoint()
    send_sigterm()
    expect since.exit_codes() == [0]
    expect checkpoint().at - since.at < 1000
    expect receive("ann") == ["error shutting_down the broker is stopping"]
  })
}

test "a shutdown sends a subscriber the events that were queued for it" with scenarios {
  record = padded("a", 1, 60_000)
  with_server(() => {
    _ = send("ann", "subscribe f a = 1")
    for number in 1..=8 {
      expect send("shop", "publish {record}") == [published(number, 1, 1)]
    }

    (_, lines) = tasks.all(
      () => send_sigterm(),
      () => {
        wait(500ms)
        receive("ann")
      },
    )

    expect lines.size == 9
    expect lines
      == List.filled_by(8, i => "event {i + 1} f {record}")
        + ["error shutting_down the broker is stopping"]
  })
}

table Ending      | goodbye: Str {
  shutdown        | "error shutting_down the broker is stopping\n"
  long_line       | "error too_long a line can have 65536 bytes\n"
  bad_command     | "error bad_command expected publish, subscribe or unsubscribe\n"
  unfinished_line | "error idle nothing was sent for too long\n"
  half_close      | ""
}

// Does the client's part in ending its connection.
fn Ending.begin(self, socket: net.Conn) {
  match self {
    :shutdown => {}
    :long_line => _ = Net.write(socket, "x".repeat(65_540))
    :bad_command => _ = Net.write(socket, "hello\n")
    :unfinished_line => _ = Net.write(socket, "unsubscribe")
    :half_close => Net.shutdown(socket)
  }
}

// The client reads one line for each event that's published, so it stays behind to the end.
test "however a connection ends, a client that reads gets each copy that was counted"
    with scenarios {
  ending = each(Ending.all)
  backlog = each(1, 6)
  record = padded("a", 1, 40_000)
  with_server(() => {
    socket = connect()
    var ann = listener.wrap_outgoing(socket.id(), 10m)
    _ = Net.write(socket, "subscribe f a = 1\n")
    expect ann.read_line(100) == "ok subscribed f after=0"

    var receipts = exchange("shop", "publish {record}\n".repeat(backlog)), received = ""
    ending.begin(socket)
    _ = tasks.all(
      () => {
        for _ in 0..40 {
          wait(if ending is :unfinished_line { 20s } else { 10ms })
          line = ann.read_line(65_536) catch _ { return }
          received.add("{line.utf8_lossy()}\n")
          if ending is not :shutdown { receipts += send("shop", "publish {record}") }
        }

        panic("the connection didn't end")
      },
      () => if ending is :shutdown { send_sigterm() },
    )

    counted = receipts.count(line => line.contains(" subscribers=1 "))
    events = List.filled_by(counted, i => "event {i + 1} f {record}\n").join("")
    expect counted >= backlog and received.count("event ") == counted
    expect received == events + ending.goodbye
  })
}

// An error that ends a connection, and how many events of 30 KB are waiting when it does. A
// simulated connection takes two of them.
const errors_with_backlogs: List<(Ending, Int)> = [
  (:bad_command, 1),
  (:bad_command, 200),
  (:long_line, 1),
  (:long_line, 200),
  (:unfinished_line, 1),
]

// Subscribes, lets events be published, and returns the lines of those that were queued.
fn queue_events(socket: net.Conn, count: Int) -> List<Text> {
  record = padded("a", 1, 30_000)
  _ = Net.write(socket, "subscribe f a = 1\n")
  expect read_some(socket) == "ok subscribed f after=0\n"
  var receipts = List<Text>()
  while receipts.size < count {
    receipts += exchange("shop", "publish {record}\n".repeat(min(count - receipts.size, 10)))
  }

  counted = receipts.count(line => line.contains(" subscribers=1 "))
  List.filled_by(counted, i => "event {i + 1} f {record}\n")
}

// Reads up to 20 KB, which has to come promptly. It's empty if the broker has closed its side.
fn read_some(socket: net.Conn) -> Text {
  var bytes = List<u8>()
  expect tasks.limit_waits(1s, () => Net.read(socket, edit bytes, 20_000)) is :ok(_) | :closed
  bytes.utf8_lossy()
}

// Reads to the end. Before each read, the client pauses and then sends `chatter`.
fn read_chattering(socket: net.Conn, pause: Duration, chatter: Str) -> Text {
  var received = ""
  loop {
    wait(pause)
    expect Net.write(socket, chatter) is :sent
    piece = read_some(socket)
    if piece.is_empty() { return received }
    received.add(piece)
  }
}

// With the longest, a client that has a long backlog sends more than the broker would read ahead.
const chatters: List<Text> = ["", "publish \{}\n", "publish \{}\n".repeat(2000)]

test "whatever it sends after an error, a client that reads gets what was queued, and the error"
    with scenarios {
  (ending, backlog) = each(errors_with_backlogs)
  (pause, chatter) = (each(10ms, 9s), each(chatters))
  with_server(() => {
    socket = connect()
    events = queue_events(socket, backlog)
    ending.begin(socket)
    if ending is :unfinished_line { wait(61s) }
    is_whole = read_chattering(socket, pause, chatter) == events.join("") + ending.goodbye
    expect is_whole and events.size == backlog
    expect send("bob", "publish \{}") == [published(backlog + 1, 0, 0)]
  })
}

test "whatever it sends, a client that was too slow gets what was queued, and where that stops"
    with scenarios {
  (pause, chatter) = (each(10ms, 9s), each(chatters))
  with_server(() => {
    socket = connect()
    events = queue_events(socket, 570)
    goodbye = "error too_slow you were sent no events from {events.size + 1} on\n"
    is_whole = read_chattering(socket, pause, chatter) == events.join("") + goodbye
    expect is_whole
    expect send("bob", "publish \{}") == [published(571, 0, 0)]
  })
}

// The broker can't tell whether this client is reading, since its connection has taken everything.
test "after an error, a client may be silent for five minutes, or keep sending for twenty"
    with scenarios {
  (pause, count, is_kept) = each((295s, 1, true), (305s, 1, false), (1m, 19, true), (1m, 21, false))
  with_server(() => {
    socket = connect()
    Ending.bad_command.begin(socket)
    for _ in 0..count {
      wait(pause)
      _ = Net.write(socket, "publish \{}\n")
    }

    wait(1s)
    expect (Net.peek(socket) is not :broken) == is_kept
  })
}

test "after an error, a client that only sends is still reset in a minute" with scenarios {
  with_server(() => {
    socket = connect()
    _ = queue_events(socket, 570)
    for seconds in 10..=70 by 10 {
      wait(10s)
      _ = Net.write(socket, "publish \{}\n")
      if seconds != 60 { expect (Net.peek(socket) is :broken) == (seconds > 60) }
    }
  })
}

test "a shutdown doesn't wait for a client that has been sent its error" with scenarios {
  with_server(() => {
    socket = connect()
    Ending.bad_command.begin(socket)
    expect read_some(socket) == Ending.bad_command.goodbye
    since = checkpoint()
    send_sigterm()
    expect since.exit_codes() == [0]
    expect checkpoint().at - since.at < 1000
  })
}

test "an event goes to the subscribers whose filters it matches" with scenarios {
  with_server(() => {
    filter = `amount > 500 and region in ("eu", "uk", "us")`
    expect send("ann", "subscribe big {filter}") == ["ok subscribed big after=0"]
    expect send("bob", "subscribe big amount > 500") == ["ok subscribed big after=0"]

    expect send("shop", `publish {"amount":600,"region":"uk"}`) == [published(1, 2, 2)]
    expect send("shop", `publish {"amount":600}`) == [published(2, 1, 1)]
    expect send("shop", `publish {"amount":"600","region":"uk"}`) == [published(3, 0, 1)]
    expect receive("ann") == [`event 1 big {"amount":600,"region":"uk"}`]
    expect receive("bob")
      == [`event 1 big {"amount":600,"region":"uk"}`, `event 2 big {"amount":600}`]
  })
}

test "a client gets one copy, which names its filters that matched" with scenarios {
  with_server(() => {
    _ = send("ann", "subscribe z a = 1\nsubscribe y a > 0\nsubscribe x a < 0")
    expect send("ann", `publish {"a":1}`) == [`event 1 y,z {"a":1}`, published(1, 1, 3)]
  })
}

test "a refused filter isn't subscribed, and the connection stays open" with scenarios {
  with_server(() => {
    expect send("ann", "subscribe f b = 1 and a > 5 and a < 3")
      == [`error contradiction no value of "a" could match`]
    expect send("ann", `subscribe f a > "5"`)
      == ["error bad_filter at column 5, only numbers have an order"]
    for name in ["", "f,g", "f".repeat(65)] {
      expect send("ann", "subscribe {name}")[0].starts_with("error bad_name ")
    }

    expect send("ann", `publish {"a":6,"b":1}`) == [published(1, 0, 0)]
  })
}

test "a client's filters go when it does, and other clients' stay" with scenarios {
  with_server(() => {
    _ = send("ann", "subscribe f a = 1\nsubscribe g b = 1")
    _ = send("bob", "subscribe f a = 1")
    close("ann")
    wait(1s)
    expect send("shop", `publish {"a":1,"b":1}`) == [published(1, 1, 1)]
    expect receive("bob") == [`event 1 f {"a":1,"b":1}`]
  })
}

test "only a client without filters is dropped for being silent" with scenarios {
  with_server(() => {
    _ = send("ann", "subscribe f a = 1")
    _ = send("bob", "publish \{}")
    wait(10m)
    expect receive("bob") == ["error idle nothing was sent for too long"]
    _ = send("shop", `publish {"a":1}`)
    expect receive("ann") == [`event 2 f {"a":1}`]
  })
}

test "subscribers see the same order when publishers send at once" with scenarios {
  with_server(() => {
    for name in ["ann", "bob"] { _ = send(name, "subscribe f from >= 0") }
    replies = simulate(only: [], () => {
      tasks.map_index(3, i => send("shop-{i}", "publish \{\"from\":{i}}"))
    })

    expected = List.filled_by(3, at => {
      from = replies.find([published(at + 1, 2, 1)]) else panic("a number was skipped")
      "event {at + 1} f \{\"from\":{from}}"
    })

    expect receive("ann") == expected and receive("bob") == expected
  })
}

test "a client can unsubscribe its own filters, and nobody else's" with scenarios {
  with_server(() => {
    _ = send("ann", "subscribe f a = 1\nsubscribe g a = 1")
    expect send("bob", "unsubscribe f")
      == ["error no_such_filter this connection has no filter named f"]
    _ = send("shop", `publish {"a":1}`)
    expect send("ann", "unsubscribe f") == [`event 1 f,g {"a":1}`, "ok unsubscribed f after=1"]
    _ = send("shop", `publish {"a":1}`)
    expect receive("ann") == [`event 2 g {"a":1}`]
  })
}

test "the old filter stays if its replacement is refused" with scenarios {
  with_server(() => {
    _ = send("ann", "subscribe f a = 1")
    expect send("ann", "subscribe f a = 2 and a = 3")[0].starts_with("error contradiction ")
    expect send("ann", "subscribe f a =")[0].starts_with("error bad_filter ")
    expect send("ann", `publish {"a":1}`) == [`event 1 f {"a":1}`, published(1, 1, 1)]
  })
}

// A record, and whether it matches a filter before and after that's replaced.
data Probe { record: Str, matches_old: Bool, matches_new: Bool }

// Ann replaces her filter while two publishers for each probe send it.
fn check_replacement(old_filter: Str, new_filter: Str, probes: [Probe]) {
  event_count = 2 * probes.size
  ann = probes.size  // Her task is in the middle of the publishers'.
  with_server(() => {
    _ = send("ann", "subscribe f {old_filter}")
    replies = simulate(only: [], () => tasks.map_index(event_count + 1, i => {
      if i == ann { return send("ann", "subscribe f {new_filter}") }
      send("shop-{i}", "publish {probes[i % probes.size].record}")
    }))

    lines = replies[ann] + receive("ann")
    reply = lines.first_where(line => line.starts_with("ok replaced f ")) else panic("no reply")
    after = reply.trim_prefix("ok replaced f after=").to_int() else panic("no number")

    var expected = List<Text>()
    for number in 0..=event_count {
      if replies.find_where(it => it[0].starts_with("ok published event={number} ")) is some(i) {
        probe = probes[i % probes.size]
        is_match = if number <= after { probe.matches_old } else { probe.matches_new }
        if is_match { expected.push("event {number} f {probe.record}") }
      }

      if number == after { expected.push(reply) }
    }

    expect lines == expected
  })
}

// The last record would match a mixture of the two filters.
test "a filter that's replaced while events arrive changes between two of them" with scenarios {
  check_replacement("a <= 2 and b <= 2", "a >= 2 and b >= 2", [
    Probe { record: `{"a":1,"b":1}`, matches_old: true, matches_new: false },
    Probe { record: `{"a":2,"b":2}`, matches_old: true, matches_new: true },
    Probe { record: `{"a":3,"b":3}`, matches_old: false, matches_new: true },
    Probe { record: `{"a":1,"b":3}`, matches_old: false, matches_new: false },
  ])
}

test "a filter that becomes `is missing` while events arrive changes between two of them"
    with scenarios {
  check_replacement("a = 1", "a is missing", [
    Probe { record: `{"a":1}`, matches_old: true, matches_new: false },
    Probe { record: `{}`, matches_old: false, matches_new: true },
  ])
}

test "a subscriber that falls far behind is told where its events stop" with scenarios {
  record = padded("a", 1, 60_000)
  with_server(() => {
    for name in ["slow", "quick"] { _ = send(name, "subscribe f a = 1") }
    var sent_to_both = 0
    for _ in 0..30 {
      replies = send("quick", "publish {record}\n".repeat(10))
      expect replies.count(line => line.starts_with("event ")) == 10
      sent_to_both += replies.count(line => line.contains(" subscribers=2 "))
    }

    expect 279 <= sent_to_both < 300
    reply = write_bytes("slow", "", 1s)
    events = List.filled_by(sent_to_both, i => "event {i + 1} f {record}\n").join("")
    goodbye = "error too_slow you were sent no events from {sent_to_both + 1} on\n"
    expect reply.bytes() == events + goodbye
    expect reply.is_closed()
  })
}

test "while memory is short a client can still unsubscribe, and what's refused changes nothing"
    with scenarios {
  full = "error full the broker is short of memory"
  with_server(() => {
    _ = send("ann", "subscribe f a = 1\nsubscribe g a = 1")
    runtime.simulate_memory_shortage(true)
    expect send("ann", "publish \{\"a\":1}\nsubscribe f a = 2\nunsubscribe g")
      == [full, full, "ok unsubscribed g after=0"]
    runtime.simulate_memory_shortage(false)
    expect send("ann", `publish {"a":1}`) == [`event 1 f {"a":1}`, published(1, 1, 1)]
  })
}

type Backlog = Int where 0 <= it <= 4

// Nothing ends this shortage. A simulated connection takes 64 KB, which is one of these events.
test "a command is only refused for memory once all who are behind have gone, and nobody else goes" (
  backlogs: [Backlog; 3],
) with scenarios {
  command = each("publish \{}", "subscribe f a = 1")
  records = List.filled_by(3, i => padded("k", i, 40_000))
  with_server(() => {
    for i, backlog in backlogs {
      _ = send("client-{i}", "subscribe f k = {i}")
      for _ in 0..backlog { _ = send("shop", "publish {records[i]}") }
    }

    runtime.simulate_memory_shortage(true)
    expect send("shop", command) == ["error full the broker is short of memory"]
    runtime.simulate_memory_shortage(false)

    for i, backlog in backlogs {
      first = backlogs[..i].sum(it => Int(it)) + 1
      events = List.filled_by(backlog, at => "event {first + at} f {records[i]}\n").join("")
      reply = write_bytes("client-{i}", "", 1s)
      is_behind = backlog > 1
      expect reply.is_closed() == is_behind
      expect if is_behind {
        events.bytes.starts_with(reply.bytes())
      } else {
        reply.bytes() == events
      }

      expect send("shop", "publish \{\"k\":{i}}")[0].contains(" subscribers={Int(not is_behind)} ")
    }
  })
}

test "a filter that's over its connection's quota is refused, and the old one stays"
    with scenarios {
  large = "b = \"{"x".repeat(60_000)}\""
  with_server(() => {
    _ = send("ann", "subscribe f a = 1")
    for i in 0..34 {
      expect send("ann", "subscribe g{i} {large}") == ["ok subscribed g{i} after=0"]
    }

    expect send("ann", "subscribe f {large}")
      == ["error over_quota a connection's filters can have 2097152 bytes in all"]
    expect send("bob", "subscribe f {large}") == ["ok subscribed f after=0"]
    expect send("ann", `publish {"a":1}`) == [`event 1 f {"a":1}`, published(1, 1, 1)]
  })
}

test "a connection's filters can have 100,000 values, counted as they're written" with scenarios {
  values = List.filled_by(1000, i => "{i}")
  over = "error over_quota a connection's filters can have 100000 values in all"
  with_server(() => {
    for i in 0..100 {
      expect send("ann", "subscribe f{i} {i.zero_pad(256)} not in ({values.join(", ")})")
        == ["ok subscribed f{i} after=0"]
    }

    expect send("ann", "subscribe one a = 1") == [over]
    expect send("ann", "subscribe f0 {"0".repeat(256)} not in ({values[..999].join(", ")})")
      == ["ok replaced f0 after=0"]
    expect send("ann", "subscribe one a = 1") == ["ok subscribed one after=0"]
    expect send("ann", "subscribe one a in (2, 2)") == [over]
    expect send("ann", "subscribe one a > 1 and a < 5") == [over]
    expect send("ann", "subscribe one a > 5 and a < 1")
      == [`error contradiction no value of "a" could match`]
    expect send("ann", `publish {"a":1}`) == [`event 1 one {"a":1}`, published(1, 1, 1)]
    expect send("ann", "unsubscribe f1") == ["ok unsubscribed f1 after=1"]
    expect send("ann", "subscribe one a in (2, 2)") == ["ok replaced one after=1"]
  })
}

test "every command in a burst is answered in order, up to a line that's too long" with scenarios {
  with_server(() => {
    _ = send("ann", "subscribe f a = 1")
    replies = send("shop", "publish \{\"a\":1}\n".repeat(200) + "x".repeat(65_537))
    expect replies
      == List.filled_by(200, i => published(i + 1, 1, 1))
        + ["error too_long a line can have 65536 bytes"]
    expect receive("ann") == List.filled_by(200, i => "event {i + 1} f \{\"a\":1}")
  })
}

test "a client can send megabytes of commands before it reads any reply" with scenarios {
  stops_sending = each(false, true)
  with_server(() => {
    socket = connect()
    var shop = listener.wrap_outgoing(socket.id(), 10m)
    expect Net.write(socket, "publish {padded("a", 1, 688)}\n".repeat(4000)) is :sent
    if stops_sending { Net.shutdown(socket) }
    wait(10s)
    for number in 1..=4000 { expect shop.read_line(100) == published(number, 0, 0).bytes }
    if stops_sending { expect shop.read_line(100) fails :closed }
  })
}

// Unlike Linux, the simulated network throws away unread input at a reset. So a batch has to fit in
// the broker's first read, of 4 KB. test/closing.stet draws longer ones.
type BatchSize = Int where 0 <= it <= 120

// What follows a batch. None of it may be carried out.
table Tail    | text: Str {
  nothing     | ""
  no_newline  | "publish \{\"a\":0}"
  bad_command | "ping\npublish \{\"a\":0}\n"
}

// The publisher may be behind on events of its own, and some of its lines are refused.
test "each whole line is carried out once and in order, however soon its client closes" (
  size: BatchSize,
  backlog: Backlog,
  tail: Tail,
) with scenarios {
  large = padded("own", 1, 40_000)
  lines = List.filled_by(size, i => "publish \{\"a\":{i + 1}}\nunsubscribe g\n")
  with_server(() => {
    _ = send("ann", "subscribe s a >= 0")
    socket = connect()
    var closer = listener.wrap_outgoing(socket.id(), 10m)
    _ = Net.write(socket, "subscribe f own = 1\n")
    expect closer.read_line(100) == "ok subscribed f after=0"
    for _ in 0..backlog { _ = send("shop", "publish {large}") }
    expect Net.write(socket, lines.join("") + tail.text) is :sent

    // Closing with unread events is a reset, which here loses the lines that have yet to arrive.
    if backlog > 0 { wait(1s) }
    Net.close(socket)
    wait(1s)

    expect receive("ann") == List.filled_by(size, i => "event {backlog + i + 1} s \{\"a\":{i + 1}}")
    expect send("shop", `publish {"own":1}`) == [published(backlog + size + 1, 0, 0)]
  })
}

test "events still arrive during an unfinished line, which has a minute to end" with scenarios {
  with_server(() => {
    _ = send("ann", "subscribe f a = 1")
    expect exchange("ann", "subscribe f a =") == []
    _ = send("shop", `publish {"a":1}`)
    expect receive("ann") == [`event 1 f {"a":1}`]
    wait(61s)
    expect receive("ann") == ["error idle nothing was sent for too long"]
  })
}

test "a subscriber that reads nothing for a minute is dropped, and its filters go" with scenarios {
  record = padded("a", 1, 60_000)
  with_server(() => {
    _ = send("slow", "subscribe f a = 1")
    for number in 1..=5 {
      expect send("shop", "publish {record}") == [published(number, 1, 1)]
    }

    wait(50s)
    expect send("shop", `publish {"a":1}`) == [published(6, 1, 1)]
    wait(20s)
    expect send("shop", `publish {"a":1}`) == [published(7, 0, 0)]
    expect write_bytes("slow", "", 1s).is_closed()
  })
}

test "a filter that's removed while events arrive ends between two of them" with scenarios {
  with_server(() => {
    _ = send("ann", "subscribe f a = 1")
    replies = simulate(only: [], () => tasks.map_index(5, i => {
      if i == 2 { send("ann", "unsubscribe f") } else { send("shop-{i}", `publish {"a":1}`) }
    }))

    after = replies.count(lines => lines[0].contains(" subscribers=1 "))
    events = List.filled_by(after, i => "event {i + 1} f \{\"a\":1}")
    expect replies[2] + receive("ann") == events + ["ok unsubscribed f after={after}"]
  })
}

test "a name can have 64 bytes, and a line has to be UTF-8" with scenarios {
  with_server(() => {
    name = "aZ09._-x".repeat(8)
    expect send("ann", "subscribe {name} a = 1") == ["ok subscribed {name} after=0"]
    reply = write_bytes("ann", concat(["subscribe f a = \"", [0xff], "\"\n"]), 1s)
    expect reply.bytes() == "error bad_command a line has to be UTF-8\n"
    expect reply.is_closed()
  })
}

// Each filter is a name and its conditions.
fn subscribe_all(filters: [Str]) {
  for filter in filters {
    expect send("ann", "subscribe {filter}")[0].starts_with("ok subscribed ")
  }
}

// Publishes the record. Returns the names in Ann's copy, if she gets one, and the comparisons.
fn route(record: Str) -> (Text, Int) {
  [reply] = send("shop", "publish {record}") else panic("expected one reply")
  [number, subscribers, comparisons] =
    reply.words().filter_map(word => word.cut('=').1?.to_int()) else panic("got {reply}")
  lines = receive("ann")
  expect lines.size == subscribers
  line = lines.first() else return ("", comparisons)
  names = line.words().get(2) else panic("got {line}")
  expect line == "event {number} {names} {record}"
  (names, comparisons)
}

test "filters on the same path share their comparisons, however it's spelled" with scenarios {
  order = `{"customer":{"tier":"gold"},"total":{"amount":600}}`
  with_server(() => {
    subscribe_all([`gold customer.tier = "gold" and total.amount > 500`])
    expect route(order) == ("gold", 2)
    expect route(`{"customer":{"tier":"gold"},"total":{"amount":"600"}}`) == ("", 1)
    expect route(`{"customer":[{"tier":"gold"}],"total":null}`) == ("", 0)
    subscribe_all([`same "total"."amount" > 500`])
    expect route(order) == ("gold,same", 2)
  })
}

test "paths that only look alike are kept apart" with scenarios {
  with_server(() => {
    subscribe_all(["p a.b = 1", `q "a.b" = 1`, "r a[] = 1", `s "a[]" = 1`])
    subscribe_all(["t a = 1", "u a[][] = 1", "v a.0 = 1"])
    expect route(`{"a":{"b":1}}`) == ("p", 1)
    expect route(`{"a.b":1}`) == ("q", 1)
    expect route(`{"a":[1,1.0]}`) == ("r", 1)
    expect route(`{"a[]":1}`) == ("s", 1)
    expect route(`{"a":1}`) == ("t", 1)
    expect route(`{"a":[[1]]}`) == ("u", 1)
    expect route(`{"a":{"0":1}}`) == ("v", 1)
  })
}

test "items that satisfy one condition don't make up for another" with scenarios {
  with_server(() => {
    subscribe_all([
      `both tags[] = "a" and tags[] = "b"`,
      `paid tags[] in ("a", "b") and paid = true`,
    ])
    expect route(`{"tags":["a","b","a"]}`) == ("both", 2)
    expect route(`{"tags":["a","a"],"paid":true}`) == ("paid", 2)
    expect route(`{"tags":["b","a"],"paid":true}`) == ("both,paid", 3)
  })
}

test "`not in` needs a list to have values, and all of them to pass" with scenarios {
  with_server(() => {
    subscribe_all([`clean tags[] not in ("spam", "test")`])
    expect route(`{"tags":["a","b"]}`) == ("clean", 2)
    expect route(`{"tags":["a",null,{}]}`) == ("clean", 2)
    expect route(`{"tags":["a","spam"]}`) == ("", 2)
    expect route(`{"tags":["a",1]}`) == ("", 2)
    expect route(`{"tags":[]}`) == ("", 0)
    expect route(`{"tags":[null]}`) == ("", 0)
    expect route(`{"tags":"a"}`) == ("", 0)
  })
}

test "different items may satisfy a filter's conditions" with scenarios {
  with_server(() => {
    subscribe_all([`bulk items[].sku = "A" and items[].qty > 5`, "huge items[].qty > 100"])
    subscribe_all(["vast items[].qty > 1000", "few items[].qty < 2"])
    expect route(`{"items":[{"sku":"A","qty":1},{"sku":"B","qty":9},{"qty":"500"}]}`)
      == ("bulk,few", 5)
  })
}

test "a contradiction names the path or the place that's at fault" with scenarios {
  refused = [
    ("a.b > 5 and a.b < 1", `"a"."b"`),
    ("a[] = 1 and a[] != 1", `"a"[]`),
    (`a[] > 1 and a[] != "x"`, `"a"[]`),
    ("a = 1 and a.b = 1", `"a"`),
    ("a[] = 1 and a.b = 1", `"a"`),
    ("a.b[] = 1 and a.b != 2", `"a"."b"`),
  ]
  with_server(() => {
    for (filter, path) in refused {
      expect send("ann", "subscribe f {filter}")
        == ["error contradiction no value of {path} could match"]
    }

    subscribe_all(["f a[] > 5 and a[] < 1", `g a[] = 1 and a[] = "x"`])
    subscribe_all(["h a[] != 1 and a[].b = 1", "i a[].b = 1 and a[].b.c = 1"])
  })
}

test "a bad path leaves the old filter, which skips nested numbers that are too large"
    with scenarios {
  name = "x".repeat(128)
  with_server(() => {
    subscribe_all(["big n[] > 5"])
    bad: List<Text> = [
      "a[0]",
      "a.",
      "a..b",
      "a .b",
      "a[ ]",
      "a[]b",
      "[]",
      "a{".b[]".repeat(8)}",
      "{name}.{name}x",
    ]
    for path in bad {
      expect send("ann", "subscribe big {path} = 1")[0].starts_with("error bad_filter ")
    }

    subscribe_all(["deep a[]{".b[]".repeat(7)} = 1", "long {name}.{name} = 1"])
    expect route(`{"n":[1e2000]}`) == ("", 0)
    expect route(`{"n":[1e2000,6]}`) == ("big", 1)
    expect send("shop", `publish {"n":1e2000}`)[0].starts_with("error bad_record ")
  })
}

test "a field is missing unless it has a value, and that takes no comparison" with scenarios {
  with_server(() => {
    subscribe_all(["loose amount > 500 and owner is missing"])
    expect send("shop", `publish {"amount":600}`) == [published(1, 1, 1)]
    expect receive("ann") == [`event 1 loose {"amount":600}`]
    expect route(`{"amount":600,"owner":null}`) == ("loose", 1)
    expect route(`{"amount":400}`) == ("", 1)
    for owner in [`"ops"`, `""`, "0", "false"] {
      expect route("\{\"amount\":600,\"owner\":{owner}}") == ("", 1)
    }
  })
}

test "`is missing` takes the lists that `!=` passes over" with scenarios {
  with_server(() => {
    subscribe_all([
      `clean kind = "order" and tags[] != "test"`,
      `bare kind = "order" and tags[] is missing`,
    ])
    expect route(`{"kind":"order","tags":["gift"]}`) == ("clean", 2)
    expect route(`{"kind":"order","tags":["gift","test"]}`) == ("", 2)
    expect route(`{"kind":"order","tags":[]}`) == ("bare", 1)
    expect route(`{"kind":"order","tags":[null]}`) == ("bare", 1)
    expect route(`{"kind":"order"}`) == ("bare", 1)

    // README.md warns of tags that aren't a list of texts.
    expect route(`{"kind":"order","tags":["gift",7]}`) == ("", 2)
    expect route(`{"kind":"order","tags":"test"}`) == ("bare", 1)
  })
}

test "one value in any item is enough to fail `is missing`" with scenarios {
  with_server(() => {
    subscribe_all(["unpriced k = 1 and items[].price is missing"])
    expect route(`{"k":1,"items":[{"sku":"A"},{"price":null}]}`) == ("unpriced", 1)
    expect route(`{"k":1,"items":[{"price":1e2000}]}`) == ("unpriced", 1)
    expect route(`{"k":1,"items":[{"sku":"A"},{"price":0}]}`) == ("", 1)
  })
}

test "an object is missing, and so is a member of a text" with scenarios {
  with_server(() => {
    subscribe_all(["p k = 1 and coupon is missing", "q k = 1 and coupon.code is missing"])
    expect route(`{"k":1,"coupon":{"code":"X"}}`) == ("p", 1)
    expect route(`{"k":1,"coupon":"X"}`) == ("q", 1)
    expect route(`{"k":1,"coupon":{}}`) == ("p,q", 1)
  })
}

test "`is` and `missing` can be fields, and no other wording is accepted" with scenarios {
  bad = [
    "a is", "a missing", "a ismissing", "a is MISSING", "a is not missing", "a is null",
    "a is missing 1",
  ]
  with_server(() => {
    subscribe_all(["w missing = 1 and is is missing"])
    for filter in bad {
      expect send("ann", "subscribe w {filter}")[0].starts_with("error bad_filter ")
    }

    expect route(`{"missing":1}`) == ("w", 1)
    expect route(`{"missing":1,"is":2}`) == ("", 1)
  })
}

test "`is missing` counts toward a filter's values and a connection's" with scenarios {
  values = List.filled_by(999, i => "{i + 1}").join(", ")
  with_server(() => {
    expect send("ann", "subscribe f k in ({values}, 1000) and a is missing")[0]
      .starts_with("error bad_filter ")
    for i in 0..100 { subscribe_all(["f{i} k in ({values}) and a is missing"]) }
    for filter in ["k = 1", "k is missing"] {
      expect send("ann", "subscribe more {filter}")
        == ["error over_quota a connection's filters can have 100000 values in all"]
    }
  })
}

test "a filter of nothing but `is missing` matches until it's replaced or removed" with scenarios {
  with_server(() => {
    subscribe_all(["f a is missing", "g a is missing and b.c is missing and a is missing"])
    expect route(`{}`) == ("f,g", 0)
    expect route(`{"b":{"c":0}}`) == ("f", 0)
    expect route(`{"a":0,"b":{"c":0}}`) == ("", 0)
    expect send("ann", "subscribe f a = 0") == ["ok replaced f after=3"]
    expect route(`{}`) == ("g", 0)
    expect route(`{"a":0}`) == ("f", 1)
    expect send("ann", "unsubscribe f") == ["ok unsubscribed f after=5"]
    expect route(`{"a":0}`) == ("", 0)
    close("ann")
    wait(1s)
    expect send("shop", `publish {}`) == [published(7, 0, 0)]
  })
}

type Action =
  | subscribe(Who, Name, FlatFilter)
  | unsubscribe(Who, Name)
  | publish(Who, [FlatRecord; 4])
  | leave(Who)

type Actions = List<Action> where it.size <= 24

// Uses up this many of the client's values, on a field that no record has.
fn use_values(client: Str, count: Int) {
  lines = List.filled_by(count.ceil_div(1000), i => {
    "subscribe z{i} z in ({"true,".repeat(min(count - 1000 * i, 1000) - 1)}true)\n"
  })

  replies = exchange(client, lines.join(""))
  expect replies.count(line => line.starts_with("ok subscribed ")) == lines.size
}

// Before its first subscribe, each connection uses up all but `spare_values` of its quota.
fn compare_with_model(actions: [Action], spare_values: Int) {
  with_server(() => {
    var plain = Model.new(spare_values), prepared = Set<Who>()
    for action in actions {
      match action {
        :subscribe(who, name, flat) => {
          filter = flat.filter()
          if prepared.add(who) { use_values(who.name, 100_000 - spare_values) }
          plain.subscribe(who, name, filter)
          expect send(who.name, "subscribe {name.name} {filter.source()}") == plain.read(who)
        }
        :unsubscribe(who, name) => {
          plain.unsubscribe(who, name)
          expect send(who.name, "unsubscribe {name.name}") == plain.read(who)
        }
        :publish(who, flat) => {
          records = flat.map(record => record.node())
          for record in records { plain.publish(who, record) }
          burst = records.map(record => "publish {record.json()}").join("\n")
          expect send(who.name, burst) == plain.read(who)
        }
        :leave(who) => {
          expect receive(who.name) == plain.read(who)
          plain.leave(who)
          prepared.swap_remove(who)
          close(who.name)
          wait(100ms)
        }
      }
    }

    for who in Who.all { expect receive(who.name) == plain.read(who) }
  })
}

test "clients are sent the same lines as a plain broker would send" (actions: Actions)
    with scenarios {
  compare_with_model(actions, 100_000)
}

type FewValues = Int where 0 <= it <= 8

test "clients near their quota of values are refused just what a plain broker would refuse" (
  actions: Actions,
  spare_values: FewValues,
) with scenarios {
  set_time_limit(120s)
  compare_with_model(actions, spare_values)
}

// Each filter is followed by a record that was built to match it, if any could.
test "nested filters and records get the same lines as a plain broker would send" (seed: u32)
    with scenarios {
  with_server(() => {
    var plain = Model.new(100_000), sampler = Sampler(seed)
    for round in 0..12 {
      (who, name, filter) = (Who.all[round % 2], Name.all[round / 2 % 2], sampler.filter())
      plain.subscribe(who, name, filter)
      expect send(who.name, "subscribe {name.name} {filter.source()}") == plain.read(who)

      var records = [filter.best_record()] + List.filled_by(6, _ => sampler.record())
      expect records.any(record => filter.matches(record)) == filter.matches(records[0])
      for record in records { plain.publish(who, record) }
      burst = records.map(record => "publish {record.json()}").join("\n")
      expect send(who.name, burst) == plain.read(who)
    }
  })
}
