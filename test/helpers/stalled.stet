// Queues large events in the built broker, for subscribers that have stopped reading.
import net
import ./harness { Client }
import ./records { large }
import ./subscribing { subscribe_many }

// Events go round subscribers that have stopped reading, which are returned. Every command has to
// be accepted, and a subscriber that keeps up has to get every event.
pub fn publish_to_stalled(port: net.Port, count: Int, events: Int, first: Int = 1) -> List<Client> {
  stalled = subscribe_many(port, count, key => "k = {key}")
  var reader = Client(port), publisher = Client(port)
  reader.ask("subscribe f k >= 0", "ok subscribed ")
  for at in 0..events {
    publisher.ask("publish {large(at % count)}", "ok published event={first + at} ")
    _ = reader.check_next("event {first + at} f {large(at % count)}")
    if at % 100 == 99 { publisher.ask("subscribe p other = 1", "ok ") }
  }

  stalled
}
