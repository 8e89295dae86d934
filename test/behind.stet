// Runs the built broker with clients that don't read, and checks that only they suffer for it.
import net
import random
import tasks
import ./harness { Client, connect_many, flood, with_memory }
import ./room { padding }

fn large(key: Int) -> Text { "\{\"k\":{key},\"pad\":\"{padding}\"}" }

// Events go round subscribers that have stopped reading, which are returned. Every command has to
// be accepted, and a subscriber that keeps up has to get every event.
fn publish_to_stalled(port: net.Port, count: Int, events: Int, first: Int = 1) -> List<Client> {
  var stalled = connect_many(port, count), reader = Client(port), publisher = Client(port)
  for key in 0..count { stalled[key].ask("subscribe f k = {key}", "ok subscribed ") }
  reader.ask("subscribe f k >= 0", "ok subscribed ")
  for at in 0..events {
    publisher.ask("publish {large(at % count)}", "ok published event={first + at} ")
    _ = reader.check_next("event {first + at} f {large(at % count)}")
    if at % 100 == 99 { publisher.ask("subscribe p other = 1", "ok ") }
  }

  stalled
}

// What each one is sent has no gaps, and it can tell that it was cut off.
fn check_cut_off(port: net.Port) {
  var stalled = publish_to_stalled(port, 4, 4000)
  for key in 0..4 {
    var number = key + 1
    while stalled[key].next_unless_reset() is some(line) {
      if line == "error too_slow you were sent no events from {number} on" { break }
      if line != "event {number} f {large(key)}" {
        panic("expected event {number}, and got {line.first_bytes(100)}")
      }

      number += 4
    }
  }
}

// This client is behind too, but never holds the most.
fn check_lightest_stays(port: net.Port) {
  var light = Client(port), publisher = Client(port)
  light.ask("subscribe f k = 9", "ok subscribed ")
  for _ in 0..100 { publisher.ask("publish {large(9)}", "ok published ") }
  _stalled = publish_to_stalled(port, 4, 1600, first: 101)
  for number in 1..=100 { _ = light.check_next("event {number} f {large(9)}") }
  publisher.ask("publish {large(9)}", "ok published event=1701 ")
  _ = light.check_next("event 1701 f {large(9)}")
}

// Subscribers that have stopped reading. Those with the same key are sent the same events, and each
// copy names `filters` filters.
data Crowd { clients: Int, keys: Int, filters: Int, record_size: Int }

// Three publishers at once send the crowd more than there's memory for, `burst` events at a time.
// Every command has to be accepted, and each publisher has to get the events for its own filter.
fn check_crowd(port: net.Port, crowd: Crowd, burst: Int) {
  var stalled = connect_many(port, crowd.clients)
  for i in 0..crowd.clients {
    for name in 0..crowd.filters {
      stalled[i].ask("subscribe {name.zero_pad(64)} k = {i % crowd.keys}", "ok subscribed ")
    }
  }

  event_memory = crowd.record_size + crowd.clients / crowd.keys * crowd.filters * 100
  pad = padding[..crowd.record_size]
  tasks.each_index(3, own => {
    var client = Client(port)
    for round in 0..(30 << 20).ceil_div(event_memory * burst) {
      lines = List.filled_by(burst, at => {
        "publish \{\"k\":{(round * burst + at) % crowd.keys},\"pad\":\"{pad}\"}"
      })

      client.send(lines.join("\n"))
      for _ in lines { _ = client.check_next("ok published ") }
      client.ask("subscribe f own = {own}", "ok ")
      client.ask("publish \{\"own\":{own}}", "event ")
      _ = client.check_next("ok published ")
    }
  })
}

// Publishers that don't read their replies leave the broker with input that it can't handle yet.
fn check_deaf_publishers(port: net.Port, count: Int) {
  var client = Client(port)
  client.ask("subscribe a x = 1", "ok subscribed a ")
  publishers = connect_many(port, count)
  flood(publishers, "publish \{}")
  client.ask("publish {large(0)}", "ok published ")
  client.send(`publish {"x":1}`)
  event = client.check_next("event ")
  number = event.trim_prefix("event ").strip_suffix(` a {"x":1}`) else panic("got {event}")
  _ = client.check_next("ok published event={number} subscribers=1 ")
}

// Whatever they send, and however much stalled subscribers hold already, a client that keeps up has
// its costliest commands accepted, both while they send and afterward.
fn check_flood(port: net.Port, line: Str, queued_events: Int) {
  members = List.filled_by(7000, i => "\"{i.to_radix(36)}_\":1").join(",")
  _stalled = publish_to_stalled(port, 4, queued_events)
  senders = connect_many(port, 100)
  _ = tasks.all(
    () => flood(senders, line),
    () => {
      var client = Client(port)
      for _ in 0..100 {
        client.ask("publish \{{members}}", "ok published ")
        client.ask("subscribe a x = \"{padding}\"", "ok ")
        if tasks.sleep(20ms) is not :woke { return }
      }
    },
  )

  var latecomer = Client(port)
  latecomer.ask("publish \{{members}}", "ok published ")
}

fn main() {
  for line in ["publish \{}", "subscribe f y = 1", "unsubscribe f"] {
    for queued_events in [0, 400, 750] {
      Log.line("{line}, after {queued_events} events")
      with_memory("64M", port => check_flood(port, line, queued_events))
    }
  }

  with_memory("64M", port => check_deaf_publishers(port, 100))
  with_memory("256M", port => check_deaf_publishers(port, 400))

  var rng = random.new(1)
  for _ in 0..24 {
    clients = 4 + rng.below(50)
    crowd = Crowd {
      clients,
      keys: [1, 4, clients][rng.below(3)],
      filters: [1, 10, 200][rng.below(3)],
      record_size: [1000, 10_000, 50_000][rng.below(3)],
    }

    burst = [1, 8, 100][rng.below(3)]
    Log.line("{crowd}, in bursts of {burst}")
    with_memory("32M", port => check_crowd(port, crowd, burst))
  }

  with_memory("64M", check_cut_off)
  with_memory("64M", check_lightest_stays)
  with_memory("256M", port => { _ = publish_to_stalled(port, 40, 16_000) })
}
