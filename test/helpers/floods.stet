// Floods the built broker with commands from clients that don't read the replies.
import net
import tasks
import ./harness { Client, connect_many, flood, with_memory }
import ./records { padding }
import ./stalled { publish_to_stalled }

// Whatever they send, and however much stalled subscribers hold already, a client that keeps up has
// its costliest commands accepted, both while they send and afterward.
fn check_flood(port: net.Port, line: Str, queued_events: Int) {
  members = List.filled_by(7000, i => "\"{i.to_radix(36)}_\":1").join(",")
  _stalled = publish_to_stalled(port, 4, queued_events)
  senders = connect_many(port, 100)
  _ = tasks.all(
    () => flood(senders, line),
    () => {
      var client = Client(port)
      for _ in 0..100 {
        client.ask("publish \{{members}}", "ok published ")
        client.ask("subscribe a x = \"{padding}\"", "ok ")
        if tasks.sleep(20ms) is not :woke { return }
      }
    },
  )

  var latecomer = Client(port)
  latecomer.ask("publish \{{members}}", "ok published ")
}

pub fn check_floods(line: Str) {
  for queued_events in [0, 400, 750] {
    Log.line("{line}, after {queued_events} events")
    with_memory("64M", port => check_flood(port, line, queued_events))
  }
}
