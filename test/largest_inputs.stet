// Runs the built broker with the most that one connection can subscribe, and the longest record.
import net
import ./helpers/harness { Client, with_broker }
import ./helpers/records { padded }

// One connection reaches all three limits, and the longest record matches all of its filters.
fn check_largest_inputs(port: net.Port) {
  var client = Client(port)
  names = List.filled_by(10_000, i => i.zero_pad(64))
  values = List.filled_by(1000, i => "1{i.zero_pad(20 + i % 2)}")
  widest = "k not in ({values.join(",")})"
  wide = List.filled(90, widest) + ["k not in ({values[..91].join(",")})"]
  for i, name in names {
    client.ask("subscribe {name} {wide.get(i) else "k = -1"}", "ok ")
  }

  over = "error over_quota a connection"
  client.ask("subscribe more k = -1", "{over} can have 10000 filters")
  client.ask("subscribe {names[9999]} {widest}", "{over}'s filters can have 2097152 bytes")
  client.ask("subscribe {names[9999]} k in (1, 2)", "{over}'s filters can have 100000 values")

  record = padded(-1, 65_513)
  client.ask("publish {record}", "event 1 {names.join(",")} {record}")
  _ = client.check_next("ok published event=1 subscribers=1 ")
  client.ask("publish  {record}", "error too_long ")
}

fn main() { with_broker([], check_largest_inputs) }
