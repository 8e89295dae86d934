// Runs the built broker with clients that publish and don't read the replies.
// It's one of three unread_ scripts, which are apart only so that each takes under a minute.
import net
import ./helpers/floods { check_floods }
import ./helpers/harness { Client, connect_many, flood, with_memory }
import ./helpers/records { large }

// Publishers that don't read their replies leave the broker with input that it can't handle yet.
fn check_deaf_publishers(port: net.Port, count: Int) {
  var client = Client(port)
  client.ask("subscribe a x = 1", "ok subscribed a ")
  publishers = connect_many(port, count)
  flood(publishers, "publish \{}")
  client.ask("publish {large(0)}", "ok published ")
  client.send(`publish {"x":1}`)
  event = client.check_next("event ")
  number = event.trim_prefix("event ").strip_suffix(` a {"x":1}`) else panic("got {event}")
  _ = client.check_next("ok published event={number} subscribers=1 ")
}

fn main() {
  check_floods("publish \{}")
  with_memory("64M", port => check_deaf_publishers(port, 100))
  with_memory("256M", port => check_deaf_publishers(port, 400))
}
