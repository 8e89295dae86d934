// Runs the built broker with as many `is missing` as a connection can have.
import net
import ./helpers/harness { Client, with_broker }

// Short names leave room in the quota for 100,000 of them.
fn field(number: Int) -> Text { number.to_radix(36) }

fn all_missing(first: Int, count: Int) -> Text {
  List.filled_by(count, i => "{field(first + i)} is missing").join(" and ")
}

// The longest record rules out just the filters whose fields it has.
fn check_largest_inputs(port: net.Port) {
  var client = Client(port)
  names = List.filled_by(10_000, i => i.zero_pad(64))
  for i, name in names {
    client.ask("subscribe {name} {all_missing(10 * i, 10)}", "ok subscribed ")
  }

  client.ask(
    "subscribe {names[0]} {all_missing(0, 11)}",
    "error over_quota a connection's filters can have 100000 values",
  )

  client.ask("publish \{}", "event 1 {names.join(",")} \{}")
  _ = client.check_next("ok published event=1 subscribers=1 comparisons=0")

  record = "\{{List.filled_by(7790, i => "\"{field(10 * i + i % 10)}\":0").join(",")}}"
  client.ask("publish {record}", "event 2 {names[7790..].join(",")} {record}")
  _ = client.check_next("ok published event=2 subscribers=1 comparisons=0")
}

// Each event lacks all of these filters' paths but the last.
fn cpu_for_events(width: Int) -> Int {
  usage = with_broker([], port => {
    var subscriber = Client(port), publisher = Client(port)
    for i in 0..100 {
      subscriber.ask(
        "subscribe f{i} {all_missing(width * i, width)} and owner is missing",
        "ok subscribed ",
      )
    }

    for batch in 0..200 {
      for _ in 0..100 { publisher.send(`publish {"owner":1}`) }
      for at in 1..=100 {
        _ = publisher.check_next("ok published event={100 * batch + at} subscribers=0 ")
      }
    }
  })

  usage.cpu_ms
}

// The work for an event doesn't depend on how many paths it lacks.
fn check_event_cost() {
  narrow = cpu_for_events(1)
  wide = cpu_for_events(999)
  if wide > 2 * narrow + 1500 {
    panic("events took {wide} ms beside wide filters, and {narrow} ms beside narrow ones")
  }
}

fn main() {
  with_broker([], check_largest_inputs)
  check_event_cost()
}
