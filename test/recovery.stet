// Checks that one broker gets its memory back each time that subscribers catch up or leave, or
// filters are removed.
import net
import tasks
import ./helpers/harness { Client, with_memory }
import ./helpers/publisher { Publisher, large_in_turn, subscribe_with_probes }
import ./helpers/records { large }
import ./helpers/room { check_room, measure_room }

// Reads these events, and returns false if the subscriber is reset before the last.
fn catch_up(edit subscriber: Client, numbers: [Int], record: fn(Int) -> Text) -> Bool {
  for number in numbers {
    line = subscriber.next_unless_reset() else return false
    if line != "event {number} f {record(number)}" {
      panic("expected event {number}, and got {line.first_bytes(100)}")
    }
  }

  true
}

// Those that caught up have to be just those that still have their filters. Dropping a few of the
// forty makes enough room.
fn check_kept(edit publisher: Publisher, count: Int) {
  kept = publisher.publish(`{"anyone":true}`)
  if kept != count or not (30 <= kept < 40) { panic("{count} caught up, and {kept} were kept") }
}

// Forty subscribers stop reading, and each is sent events of its own. Those that stay lose none.
fn check_catching_up(port: net.Port, edit publisher: Publisher, room: Int) {
  var subscribers = subscribe_with_probes(port, 40, i => "k = {i}"), caught_up = 0
  first = publisher.event_count + 1
  numbers = List.filled_by(publisher.fill_memory(1, large_in_turn), at => first + at)
  for i in 0..40 {
    own = numbers.filter(number => (number - first) % 40 == i)
    caught_up += Int(catch_up(edit subscribers[i], own, number => large_in_turn(number - first)))
  }

  check_kept(edit publisher, caught_up)
  check_room(port, room, "once the subscribers had caught up")
}

// Small events make long queues, whose memory has to come back while their clients stay connected.
fn check_long_queues(port: net.Port, edit publisher: Publisher, room: Int) {
  var subscribers = subscribe_with_probes(port, 40, _ => "a = 1"), caught_up = 0
  first = publisher.event_count + 1
  numbers = List.filled_by(publisher.fill_memory(40, _ => `{"a":1}`), at => first + at)
  for edit subscriber in subscribers {
    caught_up += Int(catch_up(edit subscriber, numbers, _ => `{"a":1}`))
  }

  check_kept(edit publisher, caught_up)
  check_room(port, room, "once the long queues were empty")
}

// These queues are equally long, so one event makes them all double their memory. With some
// numbers of subscribers, that comes just before memory is short, and there has to be room for it.
fn check_doubling(port: net.Port, edit publisher: Publisher, count: Int) {
  _subscribers = subscribe_with_probes(port, count, _ => "k = 0")

  // The first events are large, to fill the sockets.
  _ = publisher.fill_memory(count, at => if at < 40 { large(0) } else { `{"k":0}` })
  var newcomer = Client(port)
  newcomer.ask("unsubscribe f", "error no_such_filter ")
}

// One filter stays while many like it come and go. It mustn't keep their memory.
fn check_survivors(port: net.Port, room: Int) {
  values = List.filled_by(1000, i => "{i}").join(",")
  var keeper = Client(port), crowd = [Client(port), Client(port)]
  for field in ["a", "b", "c"] {
    keeper.ask("subscribe {field} {field} in ({values})", "ok subscribed ")
    for i in 0..150 {
      crowd[i % 2].ask("subscribe f{i} {field} in ({values})", "ok subscribed ")
    }

    for i in 0..150 { crowd[i % 2].ask("unsubscribe f{i}", "ok unsubscribed ") }
  }

  check_room(port, room, "once all but three filters had been removed")
}

fn fill_and_leave(port: net.Port, edit publisher: Publisher) {
  _subscribers = subscribe_with_probes(port, 40, i => "k = {i}")
  _ = publisher.fill_memory(1, large_in_turn)
}

fn main() {
  with_memory("64M", port => {
    var publisher = Publisher(port)

    // 70% of the memory is 45 MB, and a filter takes at least 50 KB.
    room = measure_room(port)
    if not (200 <= room <= 940) { panic("there was room for {room} filters") }
    check_room(port, room, "once the filters had been removed")

    check_catching_up(port, edit publisher, room)
    publisher.wait_until_alone()

    check_long_queues(port, edit publisher, room)
    publisher.wait_until_alone()

    for count in 40..80 by 4 {
      check_doubling(port, edit publisher, count)
      publisher.wait_until_alone()
    }

    fill_and_leave(port, edit publisher)
    publisher.wait_until_alone()

    // Up to 2 MB comes back a moment after their filters have gone.
    _ = tasks.sleep(3s)
    check_room(port, room, "once the subscribers had left")

    check_survivors(port, room)
  })
}
