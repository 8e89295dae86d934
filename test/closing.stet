// Runs the built broker with publishers that close without reading their replies.
import net
import tasks
import ./harness { Client, with_broker }

fn publish_lines(first: Int, last: Int) -> Text {
  List.filled_by(last - first + 1, at => "publish \{\"a\":{first + at}}\n").join("")
}

fn write_and_close(port: net.Port, text: Str) {
  socket = net.connect("127.0.0.1", port)
  socket.add(text)
}

// Just the first `count` events have to be published.
fn check_batch(text: Str, count: Int) {
  with_broker([], port => {
    var subscriber = Client(port)
    subscriber.ask("subscribe s a >= 1", "ok subscribed s ")
    write_and_close(port, text)
    for number in 1..=count {
      _ = subscriber.check_next("event {number} s \{\"a\":{number}}")
    }

    _ = tasks.sleep(200ms)
    subscriber.ask("unsubscribe s", "ok unsubscribed s after={count}")
  })
}

fn main() {
  check_batch(publish_lines(1, 1000), 1000)
  check_batch(publish_lines(1, 1000) + `publish {"a":1001}`, 1000)
  check_batch(publish_lines(1, 500) + "ping\n" + publish_lines(501, 1000), 500)
}
