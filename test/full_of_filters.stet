// Adds filters to the built broker until one gets `full`, and checks that it still does its work.
import net
import ./helpers/harness { Client, connect_many, with_memory }
import ./helpers/publisher { Publisher, large_in_turn, subscribe_with_probes }
import ./helpers/subscribing { try_subscribe, until_full }

// Each of these filters adds to a thousand tables, which are equally large and so double together.
fn check_tables_doubling(port: net.Port) {
  values = List.filled_by(1000, i => "{i}").join(",")
  var clients = connect_many(port, 10)
  until_full(limit: 1000, i => try_subscribe(edit clients[i % 10], "f{i}", "a in ({values})"))
}

// These filters take far more memory than quota, so a few clients can add all that there's room
// for.
fn check_greedy_clients(port: net.Port) {
  values = List.filled_by(1000, i => "{i}").join(",")
  var greedy = connect_many(port, 5), publisher = Client(port)
  until_full(limit: 500, i => {
    try_subscribe(edit greedy[i % 5], "f{i}", "{i.zero_pad(256)} not in ({values})")
  })

  publisher.ask("publish \{}", "ok published ")
}

// These take the most memory to read. They're answered however little is left.
fn check_costly_commands(port: net.Port) {
  members = List.filled_by(7500, i => "\"{i.to_radix(36)}\":1").join(",")
  values = List.filled_by(1000, i => "{i}").join(",")
  records: List<Text> = ["\{{members}}", "\{\"a\":[{"1,".repeat(32_000)}1]}"]
  var publisher = Publisher(port), count = 0
  _subscribers = subscribe_with_probes(port, 40, i => "k = {i}")
  while publisher.publish(large_in_turn(count)) == 1 {
    for record in records { _ = publisher.publish(record) }
    count += 1
  }

  // Filters then take the place of the subscribers, until there's nobody left to drop.
  until_full(limit: 100, i => {
    has_room = try_subscribe(edit publisher.client, "f{i}", "{i.zero_pad(256)} not in ({values})")
    for record in records { _ = publisher.publish(record) }
    has_room
  })
}

// With nobody behind there's nobody to drop, so a filter is refused. There's room for an event.
fn check_nobody_behind(port: net.Port) {
  var clients = List<Client>()
  count = until_full(i => {
    if i % 10_000 == 0 { clients.push(Client(port)) }
    try_subscribe(edit clients[i / 10_000], "f{(i % 10_000).zero_pad(4)}", "a = 1")
  })

  var publisher = Client(port)
  publisher.ask(`publish {"a":1}`, "ok published event=1 subscribers={count.ceil_div(10_000)} ")
  for i in 0..clients.size {
    names = List.filled_by(min(count - i * 10_000, 10_000), at => "f{at.zero_pad(4)}")
    if not names.is_empty() {
      _ = clients[i].check_next("event 1 {names.join(",")} \{\"a\":1}")
    }

    clients[i].ask("unsubscribe nothing", "error no_such_filter ")
  }
}

fn main() {
  with_memory("32M", check_costly_commands)
  with_memory("64M", check_nobody_behind)
  with_memory("128M", check_greedy_clients)
  with_memory("80M", check_tables_doubling)
}
