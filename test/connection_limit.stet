// Runs the built broker with as many connections as there's room for.
import net
import tasks
import ./helpers/harness { Client, with_memory }
import ./helpers/subscribing { subscribe_many }

// In 32 MB there's room for 64 connections. Turning one away doesn't harm them.
fn check_no_room_to_connect(port: net.Port) {
  var subscribers = subscribe_many(port, 64, _ => "a = 1"), extra = Client(port)
  extra.ask("subscribe f a = 1", "error full the broker has no room for this connection")
  extra.check_closed()

  subscribers[0].stop_sending()
  subscribers[0].check_closed()
  var newcomer = Client(port)
  newcomer.ask(`publish {"a":1}`, "ok published event=1 subscribers=63 ")
  for edit subscriber in subscribers[1..] { _ = subscriber.check_next("event 1 f ") }
}

// A client that has been sent its error gives up its place, though it keeps its socket open.
fn check_place_is_given_up(port: net.Port) {
  var subscribers = subscribe_many(port, 64, _ => "a = 1"), extra = Client(port)
  extra.ask("subscribe f a = 1", "error full the broker has no room for this connection")

  subscribers[0].ask("ping", "error bad_command ")
  subscribers[0].check_closed()
  _ = tasks.sleep(1s)
  var newcomer = Client(port)
  newcomer.ask(`publish {"a":1}`, "ok published event=1 subscribers=63 comparisons=1")
  for edit subscriber in subscribers[1..] { _ = subscriber.check_next(`event 1 f {"a":1}`) }
}

fn main() {
  with_memory("32M", check_no_room_to_connect)
  with_memory("32M", check_place_is_given_up)
}
