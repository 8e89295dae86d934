// Runs the built broker with clients that close without reading, or close only their sending side.
import net
import random
import tasks
import ./helpers/harness { Client, connect_many, flood, with_broker, with_memory }
import ./helpers/records { large }
import ./helpers/room { fill_with_filters }

fn publish_lines(first: Int, last: Int) -> Text {
  List.filled_by(last - first + 1, at => "publish \{\"a\":{first + at}}\n").join("")
}

fn write_and_close(port: net.Port, text: Str) {
  socket = net.connect("127.0.0.1", port)
  socket.add(text)
}

// Just the first `count` events have to be published.
fn check_batch(text: Str, count: Int) {
  with_broker([], port => {
    var subscriber = Client(port)
    subscriber.ask("subscribe s a >= 1", "ok subscribed s ")
    write_and_close(port, text)
    for number in 1..=count {
      _ = subscriber.check_next("event {number} s \{\"a\":{number}}")
    }

    _ = tasks.sleep(200ms)
    subscriber.ask("unsubscribe s", "ok unsubscribed s after={count}")
  })
}

// Closing with unread input resets the connection. This client is behind by then, so its lines
// have only been read ahead.
fn check_behind(port: net.Port) {
  var subscriber = Client(port), publisher = Client(port), closer = Client(port)
  subscriber.ask("subscribe s a >= 1", "ok subscribed s ")
  closer.ask("subscribe f k = 1", "ok subscribed f ")
  for _ in 0..100 { publisher.ask("publish {large(1)}", "ok published ") }
  closer.send(publish_lines(1, 50_000))
  _ = tasks.sleep(2s)
  closer.close()
  for a in 1..=50_000 { _ = subscriber.check_next("event {100 + a} s \{\"a\":{a}}") }
  subscriber.ask("unsubscribe s", "ok unsubscribed s after=50100")
}

// Ten clients at once each write a batch and close. With a reply unread, that's a reset.
fn check_drawn_batches(port: net.Port, seed: Int) {
  var rng = random.new(seed), subscriber = Client(port), closers = connect_many(port, 10)
  sizes = closers.map(_ => rng.below(1000))
  subscriber.ask("subscribe s a >= 1", "ok subscribed s ")
  for edit closer in closers {
    closer.ask("subscribe f a >= 1", "ok subscribed f ")
    if rng.below(2) == 0 { closer.send("unsubscribe f") }
  }

  _ = tasks.sleep(20ms)
  for i in 0..10 {
    closers[i].send(publish_lines(1000 * i + 1, 1000 * i + sizes[i]))
    closers[i].close()
  }

  var counts = List.filled(10, 0)
  for number in 1..=sizes.sum() {
    line = subscriber.check_next("event {number} s ")
    a = (line.cut(':').1 else "").trim_suffix("}").to_int() else panic("got {line}")
    counts[a / 1000] += 1
    if a % 1000 != counts[a / 1000] { panic("seed {seed}: {line} is out of order") }
  }

  subscriber.ask("unsubscribe s", "ok unsubscribed s after={sizes.sum()}")
}

// Clients that are behind close. Until it's carried out, their input takes the memory that filters
// have left. That mustn't get anyone else's command refused.
fn check_flood_then_close(port: net.Port) {
  senders = connect_many(port, 100)
  var client = Client(port)
  _owners = fill_with_filters(port)
  flood(senders, "publish \{}")
  for sender in senders { sender.close() }
  for _ in 0..200 { client.ask("publish {large(0)}", "ok published ") }
}

// A client that closes its sending side still gets its replies, and then its filters go.
fn check_half_close(port: net.Port) {
  var client = Client(port), publisher = Client(port)
  client.send("subscribe f last = true")
  client.stop_sending()
  _ = client.check_next("ok subscribed f ")
  client.check_closed()
  publisher.ask(`publish {"last":true}`, "ok published event=1 subscribers=0 ")
}

// It also gets the events that were queued for it, which are more than its socket can hold.
fn check_half_close_when_behind(port: net.Port) {
  var client = Client(port), publisher = Client(port)
  client.ask("subscribe f k = 1", "ok subscribed f ")
  record = large(1)
  for number in 1..=250 {
    publisher.ask("publish {record}", "ok published event={number} subscribers=1 ")
  }

  client.stop_sending()
  for number in 1..=250 { _ = client.check_next("event {number} f {record}") }
  client.check_closed()
}

fn main() {
  with_broker([], check_half_close)
  with_broker([], check_half_close_when_behind)
  with_memory("64M", check_flood_then_close)
  for seed in 0..30 { with_broker([], port => check_drawn_batches(port, seed)) }
  with_broker([], check_behind)
  check_batch(publish_lines(1, 1000), 1000)
  check_batch(publish_lines(1, 1000) + `publish {"a":1001}`, 1000)
  check_batch(publish_lines(1, 500) + "ping\n" + publish_lines(501, 1000), 500)
}
