// Runs the built broker with clients that send commands and don't read the replies.
import net
import tasks
import ./harness { Client, connect_many, flood, with_memory }
import ./room { padding }
import ./stalled { large, publish_to_stalled }

// Publishers that don't read their replies leave the broker with input that it can't handle yet.
fn check_deaf_publishers(port: net.Port, count: Int) {
  var client = Client(port)
  client.ask("subscribe a x = 1", "ok subscribed a ")
  publishers = connect_many(port, count)
  flood(publishers, "publish \{}")
  client.ask("publish {large(0)}", "ok published ")
  client.send(`publish {"x":1}`)
  event = client.check_next("event ")
  number = event.trim_prefix("event ").strip_suffix(` a {"x":1}`) else panic("got {event}")
  _ = client.check_next("ok published event={number} subscribers=1 ")
}

// Whatever they send, and however much stalled subscribers hold already, a client that keeps up has
// its costliest commands accepted, both while they send and afterward.
fn check_flood(port: net.Port, line: Str, queued_events: Int) {
  members = List.filled_by(7000, i => "\"{i.to_radix(36)}_\":1").join(",")
  _stalled = publish_to_stalled(port, 4, queued_events)
  senders = connect_many(port, 100)
  _ = tasks.all(
    () => flood(senders, line),
    () => {
      var client = Client(port)
      for _ in 0..100 {
        client.ask("publish \{{members}}", "ok published ")
        client.ask("subscribe a x = \"{padding}\"", "ok ")
        if tasks.sleep(20ms) is not :woke { return }
      }
    },
  )

  var latecomer = Client(port)
  latecomer.ask("publish \{{members}}", "ok published ")
}

fn main() {
  for line in ["publish \{}", "subscribe f y = 1", "unsubscribe f"] {
    for queued_events in [0, 400, 750] {
      Log.line("{line}, after {queued_events} events")
      with_memory("64M", port => check_flood(port, line, queued_events))
    }
  }

  with_memory("64M", port => check_deaf_publishers(port, 100))
  with_memory("256M", port => check_deaf_publishers(port, 400))
}
