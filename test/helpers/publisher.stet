// A publisher that sends until subscribers are dropped to make room, and can tell who is left.
import net
import tasks
import ./harness { Client }
import ./records { large }
import ./subscribing { subscribe_many }

pub type Publisher { pub client: Client, pub readonly event_count: Int = 0 }

pub fn Publisher.new(port: net.Port) -> Publisher { Publisher { client: Client(port) } }

// Returns the number of subscribers.
pub fn Publisher.publish(edit self, record: Str) -> Int {
  @client.send("publish {record}")
  reply = @client.check_next("")
  @event_count += 1
  rest = reply.strip_prefix("ok published event={@event_count} subscribers=")
    else panic("event {@event_count} got {reply}")
  rest.cut(' ').0.to_int() else panic("no count in {reply}")
}

// Publishes until an event has fewer than `copies` subscribers, which shows that one was dropped to
// make room. Returns how many events that took.
pub fn Publisher.fill_memory(edit self, copies: Int, record: fn(Int) -> Text) -> Int {
  var count = 1
  while @publish(record(count - 1)) == copies { count += 1 }
  count
}

// The broker takes a moment to notice that subscribers have gone.
pub fn Publisher.wait_until_alone(edit self) {
  for _ in 0..1000 {
    if @publish(`{"anyone":true}`) == 0 { return }
    _ = tasks.sleep(20ms)
  }

  panic("the broker didn't recover when its subscribers left")
}

// Each client also gets a filter that shows a publisher whether it's still there.
pub fn subscribe_with_probes(port: net.Port, count: Int, filter: fn(Int) -> Text) -> List<Client> {
  var clients = subscribe_many(port, count, filter)
  for edit client in clients {
    client.ask("subscribe probe anyone = true", "ok subscribed probe ")
  }

  clients
}

// Each of forty subscribers is sent every fortieth of these.
pub fn large_in_turn(at: Int) -> Text { large(at % 40) }
