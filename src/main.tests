// The helpers that the tests in scenes/ share. Those run the real main on a simulated network and
// clock.
import net
import server/scenarios { write_bytes }

pub fn with_server(scenario: fn()) {
  scenarios.run(main, settings: ["--listen", "127.0.0.1:8090"], scenario)
}

// Sends a line on the named connection, which stays open, and returns the lines that then arrive.
pub fn send(client: Str, line: Str) -> List<Text> { exchange(client, "{line}\n") }

pub fn receive(client: Str) -> List<Text> { exchange(client, "") }

pub fn exchange(client: Str, text: Str) -> List<Text> {
  write_bytes(client, text, 1s).bytes().utf8_lossy().lines().map(line => copy line)
}

// Opens a connection whose reads and writes the test makes for itself.
pub fn connect() -> net.Conn {
  net.connect("127.0.0.1", 8090) catch _ { panic("the broker isn't listening") }
}

// A record with one number to match on, and `size` bytes of padding.
pub fn padded(field: Str, number: Int, size: Size) -> Text {
  "\{\"{field}\":{number},\"padding\":\"{"x".repeat(size)}\"}"
}

pub fn published(number: Int, subscribers: Int, comparisons: Int) -> Text {
  "ok published event={number} subscribers={subscribers} comparisons={comparisons}"
}

// How many events of 40 KB a client has left unread. With more than one, it's behind.
pub type Backlog = Int where 0 <= it <= 4

// Each filter is a name and its conditions.
pub fn subscribe_all(filters: [Str]) {
  for filter in filters {
    expect send("ann", "subscribe {filter}")[0].starts_with("ok subscribed ")
  }
}

// Publishes the record. Returns the names in Ann's copy, if she gets one, and the comparisons.
pub fn route(record: Str) -> (Text, Int) {
  [reply] = send("shop", "publish {record}") else panic("expected one reply")
  [number, subscribers, comparisons] =
    reply.words().filter_map(word => word.cut('=').1?.to_int()) else panic("got {reply}")
  lines = receive("ann")
  expect lines.size == subscribers
  line = lines.first() else return ("", comparisons)
  names = line.words().get(2) else panic("got {line}")
  expect line == "event {number} {names} {record}"
  (names, comparisons)
}
