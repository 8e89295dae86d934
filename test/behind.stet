// Runs the built broker with clients that don't read, and checks that only they suffer for it.
import net
import ./harness { Client, connect_many, with_memory }
import ./room { padding }

fn large(key: Int) -> Text { "\{\"k\":{key},\"pad\":\"{padding}\"}" }

// Events go round subscribers that have stopped reading, which are returned. Every command has to
// be accepted, and a subscriber that keeps up has to get every event.
fn publish_to_stalled(port: net.Port, count: Int, events: Int, first: Int = 1) -> List<Client> {
  var stalled = connect_many(port, count), reader = Client(port), publisher = Client(port)
  for key in 0..count { stalled[key].ask("subscribe f k = {key}", "ok subscribed ") }
  reader.ask("subscribe f k >= 0", "ok subscribed ")
  for at in 0..events {
    publisher.ask("publish {large(at % count)}", "ok published event={first + at} ")
    _ = reader.check_next("event {first + at} f {large(at % count)}")
    if at % 100 == 99 { publisher.ask("subscribe p other = 1", "ok ") }
  }

  stalled
}

// What each one is sent has no gaps, and it can tell that it was cut off.
fn check_cut_off(port: net.Port) {
  var stalled = publish_to_stalled(port, 4, 4000)
  for key in 0..4 {
    var number = key + 1
    while stalled[key].next_unless_reset() is some(line) {
      if line == "error too_slow you were sent no events from {number} on" { break }
      if line != "event {number} f {large(key)}" {
        panic("expected event {number}, and got {line.first_bytes(100)}")
      }

      number += 4
    }
  }
}

// This client is behind too, but never holds the most.
fn check_lightest_stays(port: net.Port) {
  var light = Client(port), publisher = Client(port)
  light.ask("subscribe f k = 9", "ok subscribed ")
  for _ in 0..100 { publisher.ask("publish {large(9)}", "ok published ") }
  _stalled = publish_to_stalled(port, 4, 1600, first: 101)
  for number in 1..=100 { _ = light.check_next("event {number} f {large(9)}") }
  publisher.ask("publish {large(9)}", "ok published event=1701 ")
  _ = light.check_next("event 1701 f {large(9)}")
}

fn main() {
  with_memory("64M", check_cut_off)
  with_memory("64M", check_lightest_stays)
  with_memory("256M", port => { _ = publish_to_stalled(port, 40, 16_000) })
}
