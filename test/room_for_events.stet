// Fills the built broker with filters, and checks that large events are still accepted afterward.
import net
import tasks
import ./harness { Client, connect_many, with_memory }
import ./room { full }

// Subscribes large filters until one is refused, and returns their clients.
fn fill(port: net.Port) -> List<Client> {
  var owners = List<Client>(), count = 0
  loop {
    if count % 50 == 0 { owners.push(Client(port)) }
    texts = List.filled_by(1000, i => "\"{(1000 * count + i).zero_pad(36)}\"")
    edit owner = owners[count / 50]
    owner.send("subscribe f{count} p{count} in ({texts.join(",")})")
    reply = owner.check_next("")
    if reply == full { return owners }
    if not reply.starts_with("ok subscribed ") { panic("filter {count} got {reply}") }
    count += 1
  }
}

fn subscribe_many(port: net.Port, count: Int) -> List<Client> {
  var subscribers = connect_many(port, count)
  for edit subscriber in subscribers { subscriber.ask("subscribe a k = 1", "ok subscribed a ") }
  subscribers
}

// Four clients each publish `count` events at once, and every subscriber reads them all.
fn burst(port: net.Port, edit subscribers: [Client], count: Int, record: Str) {
  var publishers = connect_many(port, 4)
  check_connected(edit publishers)
  for edit publisher in publishers {
    publisher.send(List.filled(count, "publish {record}").join("\n"))
  }

  for edit publisher in publishers {
    for _ in 0..count { _ = publisher.check_next("ok published ") }
  }

  for edit subscriber in subscribers {
    for _ in 0..4 * count { _ = subscriber.check_next("event ") }
  }
}

fn check_connected(edit clients: [Client]) {
  for edit client in clients { client.ask("unsubscribe nothing", "error no_such_filter ") }
}

fn check_after_small_burst(port: net.Port) {
  var subscribers = subscribe_many(port, 220), owners = fill(port), publisher = Client(port)
  large = "publish \{\"p\":\"{"x".repeat(60_000)}\"}"
  publisher.ask(large, "ok published event=1 ")
  burst(port, edit subscribers, 64, `{"k":1}`)
  _ = tasks.sleep(2s)
  publisher.ask(large, "ok published event=258 ")
  check_connected(edit subscribers)
  check_connected(edit owners)
}

fn main() { with_memory("128M", check_after_small_burst) }
