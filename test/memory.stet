// Runs the built broker short of memory, and checks what it refuses and that it recovers.
import net
import tasks
import ./helpers/harness { Client, connect_many, with_memory }
import ./helpers/records { large }
import ./helpers/room { check_room, measure_room }
import ./helpers/subscribing { subscribe_many, try_subscribe, until_full }

type Publisher { client: Client, event_count: Int = 0 }

// Returns the number of subscribers.
fn Publisher.publish(edit self, record: Str) -> Int {
  @client.send("publish {record}")
  reply = @client.check_next("")
  @event_count += 1
  rest = reply.strip_prefix("ok published event={@event_count} subscribers=")
    else panic("event {@event_count} got {reply}")
  rest.cut(' ').0.to_int() else panic("no count in {reply}")
}

// Publishes until an event has fewer than `copies` subscribers, which shows that one was dropped to
// make room. Returns how many events that took.
fn Publisher.fill_memory(edit self, copies: Int, record: fn(Int) -> Text) -> Int {
  var count = 1
  while @publish(record(count - 1)) == copies { count += 1 }
  count
}

// The broker takes a moment to notice that subscribers have gone.
fn Publisher.wait_until_alone(edit self) {
  for _ in 0..1000 {
    if @publish(`{"anyone":true}`) == 0 { return }
    _ = tasks.sleep(20ms)
  }

  panic("the broker didn't recover when its subscribers left")
}

// Each client also gets a filter that shows a publisher whether it's still there.
fn subscribe_with_probes(port: net.Port, count: Int, filter: fn(Int) -> Text) -> List<Client> {
  var clients = subscribe_many(port, count, filter)
  for edit client in clients {
    client.ask("subscribe probe anyone = true", "ok subscribed probe ")
  }

  clients
}

// Each of forty subscribers is sent every fortieth of these.
fn large_in_turn(at: Int) -> Text { large(at % 40) }

// Reads these events, and returns false if the subscriber is reset before the last.
fn catch_up(edit subscriber: Client, numbers: [Int], record: fn(Int) -> Text) -> Bool {
  for number in numbers {
    line = subscriber.next_unless_reset() else return false
    if line != "event {number} f {record(number)}" {
      panic("expected event {number}, and got {line.first_bytes(100)}")
    }
  }

  true
}

// Those that caught up have to be just those that still have their filters. Dropping a few of the
// forty makes enough room.
fn Publisher.check_kept(edit self, count: Int) {
  kept = @publish(`{"anyone":true}`)
  if kept != count or not (30 <= kept < 40) { panic("{count} caught up, and {kept} were kept") }
}

// Forty subscribers stop reading, and each is sent events of its own. Those that stay lose none.
fn check_catching_up(port: net.Port, edit publisher: Publisher, room: Int) {
  var subscribers = subscribe_with_probes(port, 40, i => "k = {i}"), caught_up = 0
  first = publisher.event_count + 1
  numbers = List.filled_by(publisher.fill_memory(1, large_in_turn), at => first + at)
  for i in 0..40 {
    own = numbers.filter(number => (number - first) % 40 == i)
    caught_up += Int(catch_up(edit subscribers[i], own, number => large_in_turn(number - first)))
  }

  publisher.check_kept(caught_up)
  check_room(port, room, "once the subscribers had caught up")
}

// Small events make long queues, whose memory has to come back while their clients stay connected.
fn check_long_queues(port: net.Port, edit publisher: Publisher, room: Int) {
  var subscribers = subscribe_with_probes(port, 40, _ => "a = 1"), caught_up = 0
  first = publisher.event_count + 1
  numbers = List.filled_by(publisher.fill_memory(40, _ => `{"a":1}`), at => first + at)
  for edit subscriber in subscribers {
    caught_up += Int(catch_up(edit subscriber, numbers, _ => `{"a":1}`))
  }

  publisher.check_kept(caught_up)
  check_room(port, room, "once the long queues were empty")
}

// These queues are equally long, so one event makes them all double their memory. With some
// numbers of subscribers, that comes just before memory is short, and there has to be room for it.
fn check_doubling(port: net.Port, edit publisher: Publisher, count: Int) {
  _subscribers = subscribe_with_probes(port, count, _ => "k = 0")

  // The first events are large, to fill the sockets.
  _ = publisher.fill_memory(count, at => if at < 40 { large(0) } else { `{"k":0}` })
  var newcomer = Client(port)
  newcomer.ask("unsubscribe f", "error no_such_filter ")
}

// One filter stays while many like it come and go. It mustn't keep their memory.
fn check_survivors(port: net.Port, room: Int) {
  values = List.filled_by(1000, i => "{i}").join(",")
  var keeper = Client(port), crowd = [Client(port), Client(port)]
  for field in ["a", "b", "c"] {
    keeper.ask("subscribe {field} {field} in ({values})", "ok subscribed ")
    for i in 0..150 {
      crowd[i % 2].ask("subscribe f{i} {field} in ({values})", "ok subscribed ")
    }

    for i in 0..150 { crowd[i % 2].ask("unsubscribe f{i}", "ok unsubscribed ") }
  }

  check_room(port, room, "once all but three filters had been removed")
}

fn fill_and_leave(port: net.Port, edit publisher: Publisher) {
  _subscribers = subscribe_with_probes(port, 40, i => "k = {i}")
  _ = publisher.fill_memory(1, large_in_turn)
}

// Each of these filters adds to a thousand tables, which are equally large and so double together.
fn check_tables_doubling(port: net.Port) {
  values = List.filled_by(1000, i => "{i}").join(",")
  var clients = connect_many(port, 10)
  until_full(limit: 1000, i => try_subscribe(edit clients[i % 10], "f{i}", "a in ({values})"))
}

// These filters take far more memory than quota, so a few clients can add all that there's room
// for.
fn check_greedy_clients(port: net.Port) {
  values = List.filled_by(1000, i => "{i}").join(",")
  var greedy = connect_many(port, 5), publisher = Client(port)
  until_full(limit: 500, i => {
    try_subscribe(edit greedy[i % 5], "f{i}", "{i.zero_pad(256)} not in ({values})")
  })

  publisher.ask("publish \{}", "ok published ")
}

// These take the most memory to read. They're answered however little is left.
fn check_costly_commands(port: net.Port) {
  members = List.filled_by(7500, i => "\"{i.to_radix(36)}\":1").join(",")
  values = List.filled_by(1000, i => "{i}").join(",")
  records: List<Text> = ["\{{members}}", "\{\"a\":[{"1,".repeat(32_000)}1]}"]
  var publisher = Publisher { client: Client(port) }, count = 0
  _subscribers = subscribe_with_probes(port, 40, i => "k = {i}")
  while publisher.publish(large_in_turn(count)) == 1 {
    for record in records { _ = publisher.publish(record) }
    count += 1
  }

  // Filters then take the place of the subscribers, until there's nobody left to drop.
  until_full(limit: 100, i => {
    has_room = try_subscribe(edit publisher.client, "f{i}", "{i.zero_pad(256)} not in ({values})")
    for record in records { _ = publisher.publish(record) }
    has_room
  })
}

// With nobody behind there's nobody to drop, so a filter is refused. There's room for an event.
fn check_nobody_behind(port: net.Port) {
  var clients = List<Client>()
  count = until_full(i => {
    if i % 10_000 == 0 { clients.push(Client(port)) }
    try_subscribe(edit clients[i / 10_000], "f{(i % 10_000).zero_pad(4)}", "a = 1")
  })

  var publisher = Client(port)
  publisher.ask(`publish {"a":1}`, "ok published event=1 subscribers={count.ceil_div(10_000)} ")
  for i in 0..clients.size {
    names = List.filled_by(min(count - i * 10_000, 10_000), at => "f{at.zero_pad(4)}")
    if not names.is_empty() {
      _ = clients[i].check_next("event 1 {names.join(",")} \{\"a\":1}")
    }

    clients[i].ask("unsubscribe nothing", "error no_such_filter ")
  }
}

// In 32 MB there's room for 64 connections. Turning one away doesn't harm them.
fn check_no_room_to_connect(port: net.Port) {
  var subscribers = subscribe_many(port, 64, _ => "a = 1"), extra = Client(port)
  extra.ask("subscribe f a = 1", "error full the broker has no room for this connection")
  extra.check_closed()

  subscribers[0].stop_sending()
  subscribers[0].check_closed()
  var newcomer = Client(port)
  newcomer.ask(`publish {"a":1}`, "ok published event=1 subscribers=63 ")
  for edit subscriber in subscribers[1..] { _ = subscriber.check_next("event 1 f ") }
}

// A client that has been sent its error gives up its place, though it keeps its socket open.
fn check_place_is_given_up(port: net.Port) {
  var subscribers = subscribe_many(port, 64, _ => "a = 1"), extra = Client(port)
  extra.ask("subscribe f a = 1", "error full the broker has no room for this connection")

  subscribers[0].ask("ping", "error bad_command ")
  subscribers[0].check_closed()
  _ = tasks.sleep(1s)
  var newcomer = Client(port)
  newcomer.ask(`publish {"a":1}`, "ok published event=1 subscribers=63 comparisons=1")
  for edit subscriber in subscribers[1..] { _ = subscriber.check_next(`event 1 f {"a":1}`) }
}

fn main() {
  with_memory("32M", check_no_room_to_connect)
  with_memory("32M", check_place_is_given_up)
  with_memory("32M", check_costly_commands)
  with_memory("64M", check_nobody_behind)
  with_memory("128M", check_greedy_clients)
  with_memory("80M", check_tables_doubling)
  with_memory("64M", port => {
    var publisher = Publisher { client: Client(port) }

    // 70% of the memory is 45 MB, and a filter takes at least 50 KB.
    room = measure_room(port)
    if not (200 <= room <= 940) { panic("there was room for {room} filters") }
    check_room(port, room, "once the filters had been removed")

    check_catching_up(port, edit publisher, room)
    publisher.wait_until_alone()

    check_long_queues(port, edit publisher, room)
    publisher.wait_until_alone()

    for count in 40..80 by 4 {
      check_doubling(port, edit publisher, count)
      publisher.wait_until_alone()
    }

    fill_and_leave(port, edit publisher)
    publisher.wait_until_alone()

    // Up to 2 MB comes back a moment after their filters have gone.
    _ = tasks.sleep(3s)
    check_room(port, room, "once the subscribers had left")

    check_survivors(port, room)
  })
}
