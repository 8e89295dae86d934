// Runs the built broker short of memory, and checks what it refuses and that it recovers.
import net
import tasks
import ./harness { Client, connect_many, with_memory }
import ./room { check_room, full, measure_room, padding }

type Publisher { client: Client, event_count: Int = 0 }

// Returns the number of subscribers, or none if memory is short. A refused event takes no number.
fn Publisher.publish(edit self, record: Str) -> Int? {
  @client.send("publish {record}")
  reply = @client.check_next("")
  if reply == full { return none }
  @event_count += 1
  rest = reply.strip_prefix("ok published event={@event_count} subscribers=")
    else panic("event {@event_count} got {reply}")
  rest.cut(' ').0.to_int() else panic("no count in {reply}")
}

// Publishes until that's refused, and returns how many events were accepted. Each has to be queued
// for `copies` subscribers, so this ends in a panic if the outboxes fill before memory does.
fn Publisher.fill_memory(edit self, copies: Int, record: fn(Int) -> Text) -> Int {
  var count = 0
  while @publish(record(count)) is some(subscribers) {
    if subscribers != copies { panic("event {@event_count} had {subscribers} subscribers") }
    count += 1
  }

  count
}

// The broker takes a moment to notice that subscribers have gone.
fn Publisher.wait_until_alone(edit self) {
  for _ in 0..1000 {
    if @publish(`{"anyone":true}`) == 0 { return }
    _ = tasks.sleep(20ms)
  }

  panic("the broker didn't recover when its subscribers left")
}

fn subscribe_many(port: net.Port, count: Int, filter: fn(Int) -> Text) -> List<Client> {
  var clients = List<Client>()
  for i in 0..count {
    var client = Client(port)
    client.ask("subscribe f {filter(i)}", "ok subscribed f ")
    client.ask("subscribe probe anyone = true", "ok subscribed probe ")
    clients.push(client)
  }

  clients
}

fn large_record(at: Int) -> Text { "\{\"to\":{at % 40},\"padding\":\"{padding}\"}" }

// Forty subscribers stop reading, and each is sent events of its own. None of those is lost.
fn check_catching_up(port: net.Port, edit publisher: Publisher, room: Int) {
  var subscribers = subscribe_many(port, 40, i => "to = {i}")
  first = publisher.event_count + 1
  for at in 0..publisher.fill_memory(1, large_record) {
    _ = subscribers[at % 40].check_next("event {first + at} f {large_record(at)}")
  }

  if publisher.publish(large_record(0)) != 1 { panic("the broker didn't recover") }
  _ = subscribers[0].check_next("event {publisher.event_count} f {large_record(0)}")
  check_room(port, room, "once the subscribers had caught up")
}

// Small events make long queues, whose memory has to come back while their clients stay connected.
fn check_long_queues(port: net.Port, edit publisher: Publisher, room: Int) {
  var subscribers = subscribe_many(port, 40, _ => "a = 1")
  first = publisher.event_count + 1
  count = publisher.fill_memory(40, _ => `{"a":1}`)
  for edit subscriber in subscribers {
    for at in 0..count { _ = subscriber.check_next("event {first + at} f \{\"a\":1}") }
  }

  check_room(port, room, "once the long queues were empty")
}

// These queues are equally long, so one event makes them all double their memory. With some
// numbers of subscribers, that comes just before memory is short, and there has to be room for it.
fn check_doubling(port: net.Port, edit publisher: Publisher, count: Int) {
  _subscribers = subscribe_many(port, count, _ => "to = 0")

  // The first events are large, to fill the sockets.
  _ = publisher.fill_memory(count, at => if at < 40 { large_record(0) } else { `{"to":0}` })
  var newcomer = Client(port)
  newcomer.ask("unsubscribe f", "error no_such_filter ")
}

// One filter stays while many like it come and go. It mustn't keep their memory.
fn check_survivors(port: net.Port, room: Int) {
  values = List.filled_by(1000, i => "{i}").join(",")
  var keeper = Client(port), crowd = [Client(port), Client(port)]
  for field in ["a", "b", "c"] {
    keeper.ask("subscribe {field} {field} in ({values})", "ok subscribed ")
    for i in 0..150 {
      crowd[i % 2].ask("subscribe f{i} {field} in ({values})", "ok subscribed ")
    }

    for i in 0..150 { crowd[i % 2].ask("unsubscribe f{i}", "ok unsubscribed ") }
  }

  check_room(port, room, "once all but three filters had been removed")
}

fn fill_and_leave(port: net.Port, edit publisher: Publisher) {
  _subscribers = subscribe_many(port, 40, i => "to = {i}")
  _ = publisher.fill_memory(1, large_record)
}

// Each of these filters adds to a thousand tables, which are equally large and so double together.
fn check_tables_doubling(port: net.Port) {
  values = List.filled_by(1000, i => "{i}").join(",")
  var clients = connect_many(port, 10)
  for i in 0..1000 {
    clients[i % 10].send("subscribe f{i} a in ({values})")
    if clients[i % 10].check_next("") == full { return }
  }

  panic("memory was never short")
}

// These filters take far more memory than quota, so a few clients can add all that there's room
// for.
fn check_greedy_clients(port: net.Port) {
  values = List.filled_by(1000, i => "{i}").join(",")
  var greedy = connect_many(port, 5), publisher = Client(port)
  for i in 0..500 {
    greedy[i % 5].send("subscribe f{i} {i.zero_pad(256)} not in ({values})")
    if greedy[i % 5].check_next("") == full { return publisher.ask("publish \{}", "ok published ") }
  }

  panic("memory was never short")
}

// These take the most memory to read. They're answered however little is left.
fn check_costly_commands(port: net.Port) {
  members = List.filled_by(7500, i => "\"{i.to_radix(36)}\":1").join(",")
  values = List.filled_by(1000, i => "{i}").join(",")
  records: List<Text> = ["\{{members}}", "\{\"a\":[{"1,".repeat(32_000)}1]}"]
  _subscribers = subscribe_many(port, 40, i => "to = {i}")
  var publisher = Publisher { client: Client(port) }, count = 0
  while publisher.publish(large_record(count)) is not none {
    for record in records { _ = publisher.publish(record) }
    count += 1
  }

  publisher.client.ask("subscribe f {"x".repeat(256)} not in ({values})", full)
}

// In 32 MB there's room for 64 connections. Turning one away doesn't harm them.
fn check_no_room_to_connect(port: net.Port) {
  var subscribers = subscribe_many(port, 64, _ => "a = 1"), extra = Client(port)
  extra.ask("subscribe f a = 1", "error full the broker has no room for this connection")
  extra.check_closed()

  subscribers[0].stop_sending()
  subscribers[0].check_closed()
  var newcomer = Client(port)
  newcomer.ask(`publish {"a":1}`, "ok published event=1 subscribers=63 ")
  for edit subscriber in subscribers[1..] { _ = subscriber.check_next("event 1 f ") }
}

fn main() {
  with_memory("32M", check_no_room_to_connect)
  with_memory("32M", check_costly_commands)
  with_memory("128M", check_greedy_clients)
  with_memory("80M", check_tables_doubling)
  with_memory("64M", port => {
    var publisher = Publisher { client: Client(port) }

    // 70% of the memory is 45 MB, and a filter takes at least 50 KB.
    room = measure_room(port)
    if not (200 <= room <= 940) { panic("there was room for {room} filters") }
    check_room(port, room, "once the filters had been removed")

    check_catching_up(port, edit publisher, room)
    publisher.wait_until_alone()

    check_long_queues(port, edit publisher, room)
    publisher.wait_until_alone()

    for count in 40..80 by 4 {
      check_doubling(port, edit publisher, count)
      publisher.wait_until_alone()
    }

    fill_and_leave(port, edit publisher)
    publisher.wait_until_alone()

    // Up to 2 MB comes back a moment after their filters have gone.
    _ = tasks.sleep(3s)
    check_room(port, room, "once the subscribers had left")

    check_survivors(port, room)
  })
}
