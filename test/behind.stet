// Runs the built broker with subscribers that don't read, and checks that only they suffer for it.
import net
import random
import tasks
import ./helpers/harness { Client, connect_many, with_memory }
import ./helpers/records { large, padded }
import ./helpers/stalled { publish_to_stalled }

// What each one is sent has no gaps, and it can tell that it was cut off.
fn check_cut_off(port: net.Port) {
  var stalled = publish_to_stalled(port, 4, 4000)
  for key in 0..4 {
    var number = key + 1
    while stalled[key].next_unless_reset() is some(line) {
      if line == "error too_slow you were sent no events from {number} on" { break }
      if line != "event {number} f {large(key)}" {
        panic("expected event {number}, and got {line.first_bytes(100)}")
      }

      number += 4
    }
  }
}

// This client is behind too, but never holds the most.
fn check_lightest_stays(port: net.Port) {
  var light = Client(port), publisher = Client(port)
  light.ask("subscribe f k = 9", "ok subscribed ")
  for _ in 0..100 { publisher.ask("publish {large(9)}", "ok published ") }
  _stalled = publish_to_stalled(port, 4, 1600, first: 101)
  for number in 1..=100 { _ = light.check_next("event {number} f {large(9)}") }
  publisher.ask("publish {large(9)}", "ok published event=1701 ")
  _ = light.check_next("event 1701 f {large(9)}")
}

// Subscribers that have stopped reading. Those with the same key are sent the same events, and each
// copy names `filters` filters.
data Crowd { clients: Int, keys: Int, filters: Int, record_size: Int }

// Three publishers at once send the crowd more than there's memory for, `burst` events at a time.
// Every command has to be accepted, and each publisher has to get the events for its own filter.
fn check_crowd(port: net.Port, crowd: Crowd, burst: Int) {
  var stalled = connect_many(port, crowd.clients)
  for i in 0..crowd.clients {
    for name in 0..crowd.filters {
      stalled[i].ask("subscribe {name.zero_pad(64)} k = {i % crowd.keys}", "ok subscribed ")
    }
  }

  event_memory = crowd.record_size + crowd.clients / crowd.keys * crowd.filters * 100
  tasks.each_index(3, own => {
    var client = Client(port)
    for round in 0..(30 << 20).ceil_div(event_memory * burst) {
      lines = List.filled_by(burst, at => {
        "publish {padded((round * burst + at) % crowd.keys, crowd.record_size)}"
      })

      client.send(lines.join("\n"))
      for _ in lines { _ = client.check_next("ok published ") }
      client.ask("subscribe f own = {own}", "ok ")
      client.ask("publish \{\"own\":{own}}", "event ")
      _ = client.check_next("ok published ")
    }
  })
}

fn main() {
  var rng = random.new(1)
  for _ in 0..24 {
    clients = 4 + rng.below(50)
    crowd = Crowd {
      clients,
      keys: [1, 4, clients][rng.below(3)],
      filters: [1, 10, 200][rng.below(3)],
      record_size: [1000, 10_000, 50_000][rng.below(3)],
    }

    burst = [1, 8, 100][rng.below(3)]
    Log.line("{crowd}, in bursts of {burst}")
    with_memory("32M", port => check_crowd(port, crowd, burst))
  }

  with_memory("64M", check_cut_off)
  with_memory("64M", check_lightest_stays)
  with_memory("256M", port => { _ = publish_to_stalled(port, 40, 16_000) })
}
