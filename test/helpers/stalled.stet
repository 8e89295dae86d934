// Queues large events in the built broker, for subscribers that have stopped reading.
import net
import ./harness { Client, connect_many }
import ./records { large }

// Events go round subscribers that have stopped reading, which are returned. Every command has to
// be accepted, and a subscriber that keeps up has to get every event.
pub fn publish_to_stalled(port: net.Port, count: Int, events: Int, first: Int = 1) -> List<Client> {
  var stalled = connect_many(port, count), reader = Client(port), publisher = Client(port)
  for key in 0..count { stalled[key].ask("subscribe f k = {key}", "ok subscribed ") }
  reader.ask("subscribe f k >= 0", "ok subscribed ")
  for at in 0..events {
    publisher.ask("publish {large(at % count)}", "ok published event={first + at} ")
    _ = reader.check_next("event {first + at} f {large(at % count)}")
    if at % 100 == 99 { publisher.ask("subscribe p other = 1", "ok ") }
  }

  stalled
}
