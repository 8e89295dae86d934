// Checks that the built broker only finds a subscriber too slow once 16 MiB of lines is waiting.
import net
import tasks
import ./helpers/harness { Client, connect_many, with_broker, with_memory }

const record = `{"amount":20000}`

// Subscribes filters that all match the record. Returns their names, as an event's line has them.
fn subscribe_wide(edit client: Client, count: Int) -> Text {
  for i in 0..count { client.ask("subscribe f{i} amount > {i}", "ok subscribed ") }
  List.filled_by(count, i => "f{i}").sorted().join(",")
}

fn publish_at_once(edit client: Client, count: Int) {
  client.send(List.filled(count, "publish {record}").join("\n"))
}

fn check_accepted(edit publisher: Client) {
  reply = publisher.check_next("ok published ")
  if not reply.contains(" subscribers=1 ") { panic("a publisher got {reply}") }
}

fn check_burst(port: net.Port, filters: Int, publisher_count: Int, events_each: Int) {
  var subscriber = Client(port)
  names = subscribe_wide(edit subscriber, filters)
  _ = tasks.all(
    () => for number in 1..=publisher_count * events_each {
      _ = subscriber.check_next("event {number} {names} {record}")
    },
    () => {
      var publishers = connect_many(port, publisher_count)

      // The broker has to have accepted them all, or their events don't arrive together.
      for edit publisher in publishers { publisher.ask("unsubscribe f", "error no_such_filter ") }
      for edit publisher in publishers { publish_at_once(edit publisher, events_each) }
      for edit publisher in publishers {
        for _ in 0..events_each { check_accepted(edit publisher) }
      }
    },
  )

  subscriber.ask("unsubscribe f0", "ok unsubscribed ")
}

fn check_own_burst(port: net.Port) {
  var client = Client(port)
  names = subscribe_wide(edit client, 10_000)
  publish_at_once(edit client, 30)
  for number in 1..=30 {
    _ = client.check_next("event {number} {names} {record}")
    check_accepted(edit client)
  }

  client.ask("unsubscribe f0", "ok unsubscribed ")
}

// One subscriber stops reading, while another keeps up. Returns how many events the first then
// gets before it's told where they stop, or none if it's reset.
fn count_events_for_stalled(port: net.Port) -> Int? {
  var stalled = Client(port), reader = Client(port), publisher = Client(port), count = 0
  names = subscribe_wide(edit stalled, 10_000)
  reader.ask("subscribe g amount > 0", "ok subscribed ")
  for number in 1..=1000 {
    publisher.ask("publish {record}", "ok published event={number} ")
    _ = reader.check_next("event {number} g {record}")
  }

  loop {
    line = try stalled.next_unless_reset()
    if line == "error too_slow you were sent no events from {count + 1} on" { return count }
    count += 1
    if line != "event {count} {names} {record}" {
      panic("expected event {count}, and got {line.first_bytes(100)}")
    }
  }
}

// The shortest lines make the longest queue.
fn check_short_lines(port: net.Port) {
  var stalled = Client(port), publisher = Client(port), counted = 0, size = 0
  stalled.ask("subscribe f a is missing", "ok subscribed ")
  for _ in 0..1200 {
    publisher.send(List.filled(1000, "publish \{}").join("\n"))
    for _ in 0..1000 {
      counted += Int(publisher.check_next("ok published ").contains(" subscribers=1 "))
    }
  }

  for number in 1..=counted { size += stalled.check_next("event {number} f \{}").size + 1 }
  _ = stalled.check_next("error too_slow you were sent no events from {counted + 1} on")
  if size < 16 << 20 { panic("a subscriber was too slow after {size} bytes") }
}

fn main() {
  with_broker([], check_short_lines)
  with_broker([], port => check_burst(port, 10_000, 40, 1))
  with_broker([], port => check_burst(port, 100, 100, 64))
  with_broker([], check_own_burst)
  with_broker([], port => {
    count = count_events_for_stalled(port) else panic("the stalled subscriber was reset")
    if not (250 <= count <= 500) { panic("the stalled subscriber got {count} events") }
  })

  with_memory("64M", port => {
    if count_events_for_stalled(port) is some(count) and count > 500 {
      panic("in 64 MB, the stalled subscriber got {count} events")
    }
  })
}
