// Checks that a subscriber whose connection is ending gets all that was queued, though it publishes
// as it slowly catches up. It takes about six minutes.
//
//     stet build && PROGRAM=tmp/main PORT=7000 stet run slow/catching_up.stet
import net
import tasks
import /test/helpers/harness { Client, with_broker }
import /test/helpers/records { padded }

const record = padded(1, 1000)

// Returns how many of the events were queued for a subscriber.
fn publish(port: net.Port, count: Int) -> Int {
  var publisher = Client(port), queued = 0
  for _ in 0..count {
    publisher.send("publish {record}")
    queued += Int(publisher.check_next("ok published ").contains(" subscribers=1 "))
  }

  queued
}

// Reads a line after each pause, and publishes every three seconds.
fn catch_up(edit client: Client, count: Int, pause: Duration, goodbye: Str) {
  var last_sent = Clock.monotonic()
  for number in 1..=count {
    _ = tasks.sleep(pause)
    _ = client.check_next("event {number} a {record}")
    if Clock.monotonic() - last_sent >= 3s {
      client.send(`publish {"alive":true}`)
      client.flush()
      last_sent = Clock.monotonic()
    }
  }

  _ = client.check_next(goodbye)
  client.check_closed()
}

fn check_bad_command(port: net.Port) {
  var client = Client(port)
  client.ask("subscribe a k = 1", "ok subscribed a ")
  _ = publish(port, 1000)
  client.send("ping")
  catch_up(edit client, 1000, 50ms, "error bad_command expected publish, subscribe or unsubscribe")
  var other = Client(port)
  other.ask("publish \{}", "ok published event=1001 ")
}

fn check_too_slow(port: net.Port) {
  var client = Client(port)
  client.ask("subscribe a k = 1", "ok subscribed a ")
  queued = publish(port, 30_000)
  catch_up(edit client, queued, 20ms, "error too_slow you were sent no events from {queued + 1} on")
}

fn main() {
  with_broker([], check_bad_command)
  with_broker([], check_too_slow)
}
