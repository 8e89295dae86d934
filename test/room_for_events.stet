// Fills the built broker with filters, and checks that large events are still accepted afterward.
import net
import random
import tasks
import ./helpers/harness { Client, connect_many, with_memory }
import ./helpers/records { large, padded }
import ./helpers/subscribing { subscribe_many, try_subscribe, until_full }

// Subscribes large filters until one is refused, and returns their clients.
fn fill(port: net.Port) -> List<Client> {
  var owners = List<Client>()
  until_full(count => {
    if count % 50 == 0 { owners.push(Client(port)) }
    texts = List.filled_by(1000, i => "\"{(1000 * count + i).zero_pad(36)}\"")
    try_subscribe(edit owners[count / 50], "f{count}", "p{count} in ({texts.join(",")})")
  })

  owners
}

// Four clients each publish `count` events at once, and every subscriber reads them all.
fn burst(port: net.Port, edit subscribers: [Client], count: Int, record: Str) {
  var publishers = connect_many(port, 4)
  check_connected(edit publishers)
  for edit publisher in publishers {
    publisher.send(List.filled(count, "publish {record}").join("\n"))
  }

  for edit publisher in publishers {
    for _ in 0..count { _ = publisher.check_next("ok published ") }
  }

  for edit subscriber in subscribers {
    for _ in 0..4 * count { _ = subscriber.check_next("event ") }
  }
}

fn check_connected(edit clients: [Client]) {
  for edit client in clients { client.ask("unsubscribe nothing", "error no_such_filter ") }
}

fn leave(take client: Client) {
  client.stop_sending()
  client.check_closed()
}

fn check_after_small_burst(port: net.Port) {
  var subscribers = subscribe_many(port, 220, _ => "k = 1"), owners = fill(port)
  var publisher = Client(port)
  line = "publish {padded(0, 60_000)}"
  publisher.ask(line, "ok published event=1 ")
  burst(port, edit subscribers, 64, `{"k":1}`)
  _ = tasks.sleep(2s)
  publisher.ask(line, "ok published event=258 ")
  check_connected(edit subscribers)
  check_connected(edit owners)
}

// Something that clients do, after which nothing is waiting.
type Step = short_burst | long_burst | large_burst | stall | join | leave

// Filters take every last byte that they're allowed. After each step, the longest event has to be
// accepted at once. Up to `spare` clients come and go, or only come.
fn check_after_any_steps(port: net.Port, spare: Int, seed: Int) {
  var rng = random.new(seed), publisher = Client(port)
  var stalled = subscribe_many(port, 4, key => "k = {key + 2}")
  var subscribers = subscribe_many(port, spare * (seed % 3) / 2, _ => "k = 1"), owners = fill(port)
  until_full(i => try_subscribe(edit publisher, "g{i}", "z = \"{i.zero_pad(150)}\""))

  longest = "publish {padded(0, 65_514)}"
  var guests = List<Client>(), steps = List<Step>()
  for _ in 0..10 {
    step = Step.all[rng.below(Step.all.size)]
    steps.push(step)
    match step {
      :short_burst => burst(port, edit subscribers, 1 + rng.below(64), `{"k":1}`)
      :long_burst => burst(port, edit subscribers, 65 + rng.below(200), `{"k":1}`)
      :large_burst => burst(port, edit subscribers, 1, padded(1, rng.below(15_000)))
      :stall => {
        for at in 0..600 {
          publisher.ask("publish {large(at % 4 + 2)}", "ok published ")
        }

        stalled.clear()
      }
      :join => {
        guests.append(connect_many(port, spare - subscribers.size - guests.size))
        for edit guest in guests { guest.ask("publish {padded(0, 10)}", "ok published ") }
      }
      :leave => while guests.pop() is some(guest) { leave(guest) }
    }

    publisher.send(longest)
    reply = publisher.check_next("")
    if not reply.starts_with("ok published ") { panic("seed {seed}: after {steps}, got {reply}") }
  }

  check_connected(edit subscribers)
  check_connected(edit owners)
}

fn main() {
  with_memory("128M", check_after_small_burst)

  // There's room for two connections for each megabyte.
  for seed in 0..6 {
    with_memory("32M", port => check_after_any_steps(port, 40, seed))
    with_memory("256M", port => check_after_any_steps(port, 480, seed))
  }
}
