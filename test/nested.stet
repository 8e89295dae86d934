// Runs the built broker on the nested records and filters that take the most time and memory.
import net
import tasks
import ./helpers/harness { Client, with_memory }
import ./helpers/records { large }
import ./helpers/shapes { Operator, Shape, check_growth, check_recovery }
import ./helpers/subscribing { subscribe_many, try_subscribe, until_full }

fn ask_promptly(edit client: Client, line: Str, reply_start: Str) {
  start = Clock.monotonic()
  client.ask(line, reply_start)
  taken = Clock.monotonic() - start
  if taken > 1s { panic("{line.first_bytes(40)} took {taken}") }
}

fn joined(count: Int, separator: Str, part: fn(Int) -> Text) -> Text {
  List.filled_by(count, i => part(i)).join(separator)
}

fn check_long_list_and_long_name(port: net.Port) {
  var subscriber = Client(port), publisher = Client(port)
  for i in 0..10_000 {
    ask_promptly(edit subscriber, "subscribe f{i} n[] > {i}", "ok subscribed ")
  }

  list = "\{\"n\":[{joined(10_000, ",", i => "{i}")}]}"
  names = List.filled_by(9999, i => "f{i}").sorted().join(",")
  ask_promptly(
    edit publisher,
    "publish {list}",
    "ok published event=1 subscribers=1 comparisons=10000",
  )
  _ = subscriber.check_next("event 1 {names} {list}")

  named = "\{\"{"x".repeat(30_000)}\":\{{joined(3000, ",", i => "\"k{i}\":1")}},\"n\":[6]}"
  ask_promptly(
    edit publisher,
    "publish {named}",
    "ok published event=2 subscribers=1 comparisons=7",
  )
  _ = subscriber.check_next("event 2 f0,f1,f2,f3,f4,f5 {named}")
}

// A record that about fills a line, and filters on all that's in it.
data Costly { record: Text, filters: List<Text> }

fn costly_cases() -> List<Costly> {
  long = "x".repeat(250)
  most_items = Costly {
    record: "\{\"{long}\":[{"1,".repeat(32_600)}2]}",
    filters: ["{long}[] in (1, 2) and {long}[] != 3"],
  }

  most_values = Costly {
    record: "\{\"a\":[{joined(12_700, ",", i => "{i}")}]}",
    filters: List.filled(50, "a[] in ({joined(999, ",", i => "{i}")})"),
  }

  longest_paths = Costly {
    record: "\{\"{long}\":\{{joined(7200, ",", i => "\"{i}\":1")}}}",
    filters: List.filled_by(36, f => joined(200, " and ", i => "{long}.{200 * f + i} = 1")),
  }

  ladder = "{"[1,2,".repeat(14)}[1{"]".repeat(15)}"
  most_paths = Costly {
    record: "\{{joined(690, ",", i => "\"{i}\":{ladder}")}}",
    filters: List.filled_by(690, f => joined(15, " and ", i => "{f}{"[]".repeat(i + 1)} = 1")),
  }

  most_missing = Costly {
    record: most_paths.record,
    filters: most_paths.filters.map(filter => filter.replace("= 1", "is missing")),
  }

  [most_items, most_values, longest_paths, most_paths, most_missing]
}

// No record has a `z`, so the subscriber has nothing to read.
fn Costly.subscribe(self, port: net.Port) -> Client {
  var client = Client(port)
  for i, filter in @filters {
    ask_promptly(edit client, "subscribe f{i} z = 1 and {filter}", "ok ")
  }

  client
}

// Other filters, with the most steps that one can have, take all the memory that's left.
fn Costly.check_when_full(self, port: net.Port) {
  var subscriber = @subscribe(port), publisher = Client(port), count = 0
  for width in [1000, 10] {
    until_full(_ => {
      count += 1
      filter = joined(width, " and ", i => "{count}_{i}{".a".repeat(15)} = 1")
      try_subscribe(edit publisher, "f{count}", filter)
    })
  }

  for number in 1..=3 {
    ask_promptly(edit publisher, "publish {@record}", "ok published event={number} subscribers=0 ")
  }

  subscriber.ask("unsubscribe f0", "ok unsubscribed ")
}

// Subscribers that don't read take more and more memory, until one has to be dropped.
fn Costly.check_when_others_stall(self, port: net.Port) {
  var subscriber = @subscribe(port), publisher = Client(port)
  _stalled = subscribe_many(port, 3, i => "k = {i}")
  for count in 0..10_000 {
    publisher.send("publish {large(count % 3)}")
    if publisher.check_next("ok published ").contains(" subscribers=0 ") {
      return subscriber.ask("unsubscribe f0", "ok unsubscribed ")
    }

    if count % 4 == 0 { publisher.ask("publish {@record}", "ok published ") }
  }

  panic("memory was never short")
}

// One client sends the record as fast as it can, while another asks for small things.
fn Costly.check_others_are_served(self, port: net.Port) {
  var other = @subscribe(port)
  _ = tasks.all(
    () => for _ in 0..20 {
      _ = tasks.sleep(20ms)
      ask_promptly(edit other, "publish \{}", "ok published ")
    },
    () => {
      var publisher = Client(port)
      for _ in 0..200 { publisher.send("publish {@record}") }
      for _ in 0..200 { _ = publisher.check_next("ok published ") }
    },
  )
}

// Of all the filters that fit one connection's quota, these were found to take the most memory.
fn check_heaviest_filters() {
  usage = with_memory("256M", port => {
    var client = Client(port)
    for f in 0..10_000 {
      filter = joined(10, " and ", i => "{10 * f + i}.member=\"a\"")
      client.ask("subscribe {f.zero_pad(64)} {filter}", "ok subscribed ")
    }
  })

  if usage.peak is some(bytes) and bytes > 90 << 20 {
    panic("one connection's filters took {bytes >> 20} MB, and README.md says roughly 80")
  }
}

fn main() {
  with_memory("64M", check_long_list_and_long_name)
  for costly in costly_cases() {
    with_memory("32M", port => costly.check_when_full(port))
    with_memory("32M", port => costly.check_when_others_stall(port))
    with_memory("64M", port => costly.check_others_are_served(port))
  }

  check_heaviest_filters()
  for width in [1, 100] {
    for operator in [Operator.equal, :missing] {
      shape = Shape { operator, difference: :field, width, depth: 15 }
      check_growth(shape, "32M", 32)
      check_recovery(shape)
    }
  }
}
