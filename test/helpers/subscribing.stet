// Subscribes many clients, or as many filters as there's memory for.
import net
import ./harness { Client, connect_many }

const full = "error full the broker is short of memory"

// Connects `count` clients, and gives each a filter named `f`.
pub fn subscribe_many(port: net.Port, count: Int, filter: fn(Int) -> Text) -> List<Client> {
  var clients = connect_many(port, count)
  for i in 0..count {
    clients[i].ask("subscribe f {filter(i)}", "ok subscribed f ")
  }

  clients
}

// Reads the reply to a subscribe, and returns false if it's `full`. Any other refusal is a failure.
pub fn is_subscribed(edit client: Client, name: Str) -> Bool {
  reply = client.check_next("")
  if reply == full { return false }
  if not reply.starts_with("ok subscribed {name} ") { panic("filter {name} got {reply}") }
  true
}

// Returns false if the filter gets `full`.
pub fn try_subscribe(edit client: Client, name: Str, filter: Str) -> Bool {
  client.send("subscribe {name} {filter}")
  is_subscribed(edit client, name)
}

// Calls `subscribe` with 0, 1 and so on until it finds memory short, which has to be within `limit`
// calls. Returns how many calls came before that one.
pub fn until_full<E>(
  subscribe: fn(Int) -> Bool fails E,
  limit: Int = Int.max_value(),
) -> ignorable Int {
  for count in 0..limit {
    if not subscribe(count) { return count }
  }

  panic("memory was never short")
}
