// Checks that repeating a condition doesn't make the built broker's memory count as short.
import net
import ./helpers/harness { Client, connect_many, with_memory }
import ./helpers/records { padded }

fn repeated(condition: Str, count: Int) -> Text { List.filled(count, condition).join(" and ") }

// Thousands of filters share the condition, and another subscriber is behind.
fn check_nobody_is_harmed(port: net.Port, owner_count: Int, repeats: Int) {
  var owners = connect_many(port, owner_count)
  for edit owner in owners {
    for i in 0..10_000 {
      owner.ask("subscribe f{i} kind = \"order\" and customer = {i}", "ok subscribed ")
    }
  }

  var paused = Client(port), publisher = Client(port), client = Client(port)
  record = padded(1, 1000)
  paused.ask("subscribe a k = 1", "ok subscribed a ")
  for _ in 0..5000 { publisher.ask("publish {record}", "ok published ") }
  client.ask("subscribe x {repeated(`kind = "order"`, repeats)}", "ok subscribed x after=5000")
  for number in 1..=5000 { _ = paused.check_next("event {number} a {record}") }
  paused.ask("unsubscribe a", "ok unsubscribed a ")
}

fn check_quota_of_repeats(port: net.Port) {
  var client = Client(port), publisher = Client(port)
  names = List.filled_by(100, i => "f{i}")
  for name in names {
    client.ask("subscribe {name} {repeated("a = 1", 1000)}", "ok subscribed ")
  }

  client.ask(
    "subscribe one b = 1",
    "error over_quota a connection's filters can have 100000 values in all",
  )
  publisher.ask(`publish {"a":1}`, "ok published event=1 subscribers=1 comparisons=1")
  _ = client.check_next("event 1 {names.sorted().join(",")} \{\"a\":1}")
}

fn main() {
  with_memory("256M", port => check_nobody_is_harmed(port, 1, 1000))
  with_memory("64M", port => check_nobody_is_harmed(port, 3, 20))
  with_memory("1G", check_quota_of_repeats)
}
