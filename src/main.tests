// The helpers that the tests in scenes/ share. Those run the real main on a simulated network and
// clock.
import net
import tasks
import server/listener
import server/scenarios { checkpoint, close, send_sigterm, wait, write_bytes }
import ./model { FlatFilter, FlatRecord, Model, Name, Who }
import ./nested_samples { Sampler }

pub fn with_server(scenario: fn()) {
  scenarios.run(main, settings: ["--listen", "127.0.0.1:8090"], scenario)
}

// Sends a line on the named connection, which stays open, and returns the lines that then arrive.
pub fn send(client: Str, line: Str) -> List<Text> { exchange(client, "{line}\n") }

pub fn receive(client: Str) -> List<Text> { exchange(client, "") }

pub fn exchange(client: Str, text: Str) -> List<Text> {
  write_bytes(client, text, 1s).bytes().utf8_lossy().lines().map(line => copy line)
}

// Opens a connection whose reads and writes the test makes for itself.
pub fn connect() -> net.Conn {
  net.connect("127.0.0.1", 8090) catch _ { panic("the broker isn't listening") }
}

// A record with one number to match on, and `size` bytes of padding.
pub fn padded(field: Str, number: Int, size: Size) -> Text {
  "\{\"{field}\":{number},\"padding\":\"{"x".repeat(size)}\"}"
}

pub fn published(number: Int, subscribers: Int, comparisons: Int) -> Text {
  "ok published event={number} subscribers={subscribers} comparisons={comparisons}"
}

test "events are numbered, and a refused one takes no number" with scenarios {
  with_server(() => {
    expect send("ann", `publish {"amount":600}`) == [published(1, 0, 0)]
    expect send("bob", "publish [600]") == ["error bad_record expected a JSON object"]
    expect send("bob", "\r\n  publish  \{}\r") == [published(2, 0, 0)]
  })
}

test "a line can have 64 KiB" with scenarios {
  with_server(() => {
    longest = "publish {padded("a", 1, 65_508)}"
    expect longest.size == 65_536
    expect send("ann", longest) == [published(1, 0, 0)]
    expect send("ann", " {longest}") == ["error too_long a line can have 65536 bytes"]
  })
}

test "an event goes to the subscribers whose filters it matches" with scenarios {
  with_server(() => {
    filter = `amount > 500 and region in ("eu", "uk", "us")`
    expect send("ann", "subscribe big {filter}") == ["ok subscribed big after=0"]
    expect send("bob", "subscribe big amount > 500") == ["ok subscribed big after=0"]

    expect send("shop", `publish {"amount":600,"region":"uk"}`) == [published(1, 2, 2)]
    expect send("shop", `publish {"amount":600}`) == [published(2, 1, 1)]
    expect send("shop", `publish {"amount":"600","region":"uk"}`) == [published(3, 0, 1)]
    expect receive("ann") == [`event 1 big {"amount":600,"region":"uk"}`]
    expect receive("bob")
      == [`event 1 big {"amount":600,"region":"uk"}`, `event 2 big {"amount":600}`]
  })
}

test "a client gets one copy, which names its filters that matched" with scenarios {
  with_server(() => {
    _ = send("ann", "subscribe z a = 1\nsubscribe y a > 0\nsubscribe x a < 0")
    expect send("ann", `publish {"a":1}`) == [`event 1 y,z {"a":1}`, published(1, 1, 3)]
  })
}

test "a refused filter isn't subscribed, and the connection stays open" with scenarios {
  with_server(() => {
    expect send("ann", "subscribe f b = 1 and a > 5 and a < 3")
      == [`error contradiction no value of "a" could match`]
    expect send("ann", `subscribe f a > "5"`)
      == ["error bad_filter at column 5, only numbers have an order"]
    for name in ["", "f,g", "f".repeat(65)] {
      expect send("ann", "subscribe {name}")[0].starts_with("error bad_name ")
    }

    expect send("ann", `publish {"a":6,"b":1}`) == [published(1, 0, 0)]
  })
}

test "a client's filters go when it does, and other clients' stay" with scenarios {
  with_server(() => {
    _ = send("ann", "subscribe f a = 1\nsubscribe g b = 1")
    _ = send("bob", "subscribe f a = 1")
    close("ann")
    wait(1s)
    expect send("shop", `publish {"a":1,"b":1}`) == [published(1, 1, 1)]
    expect receive("bob") == [`event 1 f {"a":1,"b":1}`]
  })
}

test "subscribers see the same order when publishers send at once" with scenarios {
  with_server(() => {
    for name in ["ann", "bob"] { _ = send(name, "subscribe f from >= 0") }
    replies = simulate(only: [], () => {
      tasks.map_index(3, i => send("shop-{i}", "publish \{\"from\":{i}}"))
    })

    expected = List.filled_by(3, at => {
      from = replies.find([published(at + 1, 2, 1)]) else panic("a number was skipped")
      "event {at + 1} f \{\"from\":{from}}"
    })

    expect receive("ann") == expected and receive("bob") == expected
  })
}

test "a client can unsubscribe its own filters, and nobody else's" with scenarios {
  with_server(() => {
    _ = send("ann", "subscribe f a = 1\nsubscribe g a = 1")
    expect send("bob", "unsubscribe f")
      == ["error no_such_filter this connection has no filter named f"]
    _ = send("shop", `publish {"a":1}`)
    expect send("ann", "unsubscribe f") == [`event 1 f,g {"a":1}`, "ok unsubscribed f after=1"]
    _ = send("shop", `publish {"a":1}`)
    expect receive("ann") == [`event 2 g {"a":1}`]
  })
}

test "the old filter stays if its replacement is refused" with scenarios {
  with_server(() => {
    _ = send("ann", "subscribe f a = 1")
    expect send("ann", "subscribe f a = 2 and a = 3")[0].starts_with("error contradiction ")
    expect send("ann", "subscribe f a =")[0].starts_with("error bad_filter ")
    expect send("ann", `publish {"a":1}`) == [`event 1 f {"a":1}`, published(1, 1, 1)]
  })
}

// A record, and whether it matches a filter before and after that's replaced.
data Probe { record: Str, matches_old: Bool, matches_new: Bool }

// Ann replaces her filter while two publishers for each probe send it.
fn check_replacement(old_filter: Str, new_filter: Str, probes: [Probe]) {
  event_count = 2 * probes.size
  ann = probes.size  // Her task is in the middle of the publishers'.
  with_server(() => {
    _ = send("ann", "subscribe f {old_filter}")
    replies = simulate(only: [], () => tasks.map_index(event_count + 1, i => {
      if i == ann { return send("ann", "subscribe f {new_filter}") }
      send("shop-{i}", "publish {probes[i % probes.size].record}")
    }))

    lines = replies[ann] + receive("ann")
    reply = lines.first_where(line => line.starts_with("ok replaced f ")) else panic("no reply")
    after = reply.trim_prefix("ok replaced f after=").to_int() else panic("no number")

    var expected = List<Text>()
    for number in 0..=event_count {
      if replies.find_where(it => it[0].starts_with("ok published event={number} ")) is some(i) {
        probe = probes[i % probes.size]
        is_match = if number <= after { probe.matches_old } else { probe.matches_new }
        if is_match { expected.push("event {number} f {probe.record}") }
      }

      if number == after { expected.push(reply) }
    }

    expect lines == expected
  })
}

// The last record would match a mixture of the two filters.
test "a filter that's replaced while events arrive changes between two of them" with scenarios {
  check_replacement("a <= 2 and b <= 2", "a >= 2 and b >= 2", [
    Probe { record: `{"a":1,"b":1}`, matches_old: true, matches_new: false },
    Probe { record: `{"a":2,"b":2}`, matches_old: true, matches_new: true },
    Probe { record: `{"a":3,"b":3}`, matches_old: false, matches_new: true },
    Probe { record: `{"a":1,"b":3}`, matches_old: false, matches_new: false },
  ])
}

test "a filter that becomes `is missing` while events arrive changes between two of them"
    with scenarios {
  check_replacement("a = 1", "a is missing", [
    Probe { record: `{"a":1}`, matches_old: true, matches_new: false },
    Probe { record: `{}`, matches_old: false, matches_new: true },
  ])
}

// How many events of 40 KB a client has left unread. With more than one, it's behind.
pub type Backlog = Int where 0 <= it <= 4

test "a filter that's over its connection's quota is refused, and the old one stays"
    with scenarios {
  large = "b = \"{"x".repeat(60_000)}\""
  with_server(() => {
    _ = send("ann", "subscribe f a = 1")
    for i in 0..34 {
      expect send("ann", "subscribe g{i} {large}") == ["ok subscribed g{i} after=0"]
    }

    expect send("ann", "subscribe f {large}")
      == ["error over_quota a connection's filters can have 2097152 bytes in all"]
    expect send("bob", "subscribe f {large}") == ["ok subscribed f after=0"]
    expect send("ann", `publish {"a":1}`) == [`event 1 f {"a":1}`, published(1, 1, 1)]
  })
}

test "a connection's filters can have 100,000 values, counted as they're written" with scenarios {
  values = List.filled_by(1000, i => "{i}")
  over = "error over_quota a connection's filters can have 100000 values in all"
  with_server(() => {
    for i in 0..100 {
      expect send("ann", "subscribe f{i} {i.zero_pad(256)} not in ({values.join(", ")})")
        == ["ok subscribed f{i} after=0"]
    }

    expect send("ann", "subscribe one a = 1") == [over]
    expect send("ann", "subscribe f0 {"0".repeat(256)} not in ({values[..999].join(", ")})")
      == ["ok replaced f0 after=0"]
    expect send("ann", "subscribe one a = 1") == ["ok subscribed one after=0"]
    expect send("ann", "subscribe one a in (2, 2)") == [over]
    expect send("ann", "subscribe one a > 1 and a < 5") == [over]
    expect send("ann", "subscribe one a > 5 and a < 1")
      == [`error contradiction no value of "a" could match`]
    expect send("ann", `publish {"a":1}`) == [`event 1 one {"a":1}`, published(1, 1, 1)]
    expect send("ann", "unsubscribe f1") == ["ok unsubscribed f1 after=1"]
    expect send("ann", "subscribe one a in (2, 2)") == ["ok replaced one after=1"]
  })
}

test "every command in a burst is answered in order, up to a line that's too long" with scenarios {
  with_server(() => {
    _ = send("ann", "subscribe f a = 1")
    replies = send("shop", "publish \{\"a\":1}\n".repeat(200) + "x".repeat(65_537))
    expect replies
      == List.filled_by(200, i => published(i + 1, 1, 1))
        + ["error too_long a line can have 65536 bytes"]
    expect receive("ann") == List.filled_by(200, i => "event {i + 1} f \{\"a\":1}")
  })
}

test "a client can send megabytes of commands before it reads any reply" with scenarios {
  stops_sending = each(false, true)
  with_server(() => {
    socket = connect()
    var shop = listener.wrap_outgoing(socket.id(), 10m)
    expect Net.write(socket, "publish {padded("a", 1, 688)}\n".repeat(4000)) is :sent
    if stops_sending { Net.shutdown(socket) }
    wait(10s)
    for number in 1..=4000 { expect shop.read_line(100) == published(number, 0, 0).bytes }
    if stops_sending { expect shop.read_line(100) fails :closed }
  })
}

test "a filter that's removed while events arrive ends between two of them" with scenarios {
  with_server(() => {
    _ = send("ann", "subscribe f a = 1")
    replies = simulate(only: [], () => tasks.map_index(5, i => {
      if i == 2 { send("ann", "unsubscribe f") } else { send("shop-{i}", `publish {"a":1}`) }
    }))

    after = replies.count(lines => lines[0].contains(" subscribers=1 "))
    events = List.filled_by(after, i => "event {i + 1} f \{\"a\":1}")
    expect replies[2] + receive("ann") == events + ["ok unsubscribed f after={after}"]
  })
}

test "a name can have 64 bytes, and a line has to be UTF-8" with scenarios {
  with_server(() => {
    name = "aZ09._-x".repeat(8)
    expect send("ann", "subscribe {name} a = 1") == ["ok subscribed {name} after=0"]
    reply = write_bytes("ann", concat(["subscribe f a = \"", [0xff], "\"\n"]), 1s)
    expect reply.bytes() == "error bad_command a line has to be UTF-8\n"
    expect reply.is_closed()
  })
}

// Each filter is a name and its conditions.
pub fn subscribe_all(filters: [Str]) {
  for filter in filters {
    expect send("ann", "subscribe {filter}")[0].starts_with("ok subscribed ")
  }
}

// Publishes the record. Returns the names in Ann's copy, if she gets one, and the comparisons.
pub fn route(record: Str) -> (Text, Int) {
  [reply] = send("shop", "publish {record}") else panic("expected one reply")
  [number, subscribers, comparisons] =
    reply.words().filter_map(word => word.cut('=').1?.to_int()) else panic("got {reply}")
  lines = receive("ann")
  expect lines.size == subscribers
  line = lines.first() else return ("", comparisons)
  names = line.words().get(2) else panic("got {line}")
  expect line == "event {number} {names} {record}"
  (names, comparisons)
}

test "filters on the same path share their comparisons, however it's spelled" with scenarios {
  order = `{"customer":{"tier":"gold"},"total":{"amount":600}}`
  with_server(() => {
    subscribe_all([`gold customer.tier = "gold" and total.amount > 500`])
    expect route(order) == ("gold", 2)
    expect route(`{"customer":{"tier":"gold"},"total":{"amount":"600"}}`) == ("", 1)
    expect route(`{"customer":[{"tier":"gold"}],"total":null}`) == ("", 0)
    subscribe_all([`same "total"."amount" > 500`])
    expect route(order) == ("gold,same", 2)
  })
}

test "paths that only look alike are kept apart" with scenarios {
  with_server(() => {
    subscribe_all(["p a.b = 1", `q "a.b" = 1`, "r a[] = 1", `s "a[]" = 1`])
    subscribe_all(["t a = 1", "u a[][] = 1", "v a.0 = 1"])
    expect route(`{"a":{"b":1}}`) == ("p", 1)
    expect route(`{"a.b":1}`) == ("q", 1)
    expect route(`{"a":[1,1.0]}`) == ("r", 1)
    expect route(`{"a[]":1}`) == ("s", 1)
    expect route(`{"a":1}`) == ("t", 1)
    expect route(`{"a":[[1]]}`) == ("u", 1)
    expect route(`{"a":{"0":1}}`) == ("v", 1)
  })
}

test "items that satisfy one condition don't make up for another" with scenarios {
  with_server(() => {
    subscribe_all([
      `both tags[] = "a" and tags[] = "b"`,
      `paid tags[] in ("a", "b") and paid = true`,
    ])
    expect route(`{"tags":["a","b","a"]}`) == ("both", 2)
    expect route(`{"tags":["a","a"],"paid":true}`) == ("paid", 2)
    expect route(`{"tags":["b","a"],"paid":true}`) == ("both,paid", 3)
  })
}

test "`not in` needs a list to have values, and all of them to pass" with scenarios {
  with_server(() => {
    subscribe_all([`clean tags[] not in ("spam", "test")`])
    expect route(`{"tags":["a","b"]}`) == ("clean", 2)
    expect route(`{"tags":["a",null,{}]}`) == ("clean", 2)
    expect route(`{"tags":["a","spam"]}`) == ("", 2)
    expect route(`{"tags":["a",1]}`) == ("", 2)
    expect route(`{"tags":[]}`) == ("", 0)
    expect route(`{"tags":[null]}`) == ("", 0)
    expect route(`{"tags":"a"}`) == ("", 0)
  })
}

test "different items may satisfy a filter's conditions" with scenarios {
  with_server(() => {
    subscribe_all([`bulk items[].sku = "A" and items[].qty > 5`, "huge items[].qty > 100"])
    subscribe_all(["vast items[].qty > 1000", "few items[].qty < 2"])
    expect route(`{"items":[{"sku":"A","qty":1},{"sku":"B","qty":9},{"qty":"500"}]}`)
      == ("bulk,few", 5)
  })
}

test "a contradiction names the path or the place that's at fault" with scenarios {
  refused = [
    ("a.b > 5 and a.b < 1", `"a"."b"`),
    ("a[] = 1 and a[] != 1", `"a"[]`),
    (`a[] > 1 and a[] != "x"`, `"a"[]`),
    ("a = 1 and a.b = 1", `"a"`),
    ("a[] = 1 and a.b = 1", `"a"`),
    ("a.b[] = 1 and a.b != 2", `"a"."b"`),
  ]
  with_server(() => {
    for (filter, path) in refused {
      expect send("ann", "subscribe f {filter}")
        == ["error contradiction no value of {path} could match"]
    }

    subscribe_all(["f a[] > 5 and a[] < 1", `g a[] = 1 and a[] = "x"`])
    subscribe_all(["h a[] != 1 and a[].b = 1", "i a[].b = 1 and a[].b.c = 1"])
  })
}

test "a bad path leaves the old filter, which skips nested numbers that are too large"
    with scenarios {
  name = "x".repeat(128)
  with_server(() => {
    subscribe_all(["big n[] > 5"])
    bad: List<Text> = [
      "a[0]",
      "a.",
      "a..b",
      "a .b",
      "a[ ]",
      "a[]b",
      "[]",
      "a{".b[]".repeat(8)}",
      "{name}.{name}x",
    ]
    for path in bad {
      expect send("ann", "subscribe big {path} = 1")[0].starts_with("error bad_filter ")
    }

    subscribe_all(["deep a[]{".b[]".repeat(7)} = 1", "long {name}.{name} = 1"])
    expect route(`{"n":[1e2000]}`) == ("", 0)
    expect route(`{"n":[1e2000,6]}`) == ("big", 1)
    expect send("shop", `publish {"n":1e2000}`)[0].starts_with("error bad_record ")
  })
}

test "a field is missing unless it has a value, and that takes no comparison" with scenarios {
  with_server(() => {
    subscribe_all(["loose amount > 500 and owner is missing"])
    expect send("shop", `publish {"amount":600}`) == [published(1, 1, 1)]
    expect receive("ann") == [`event 1 loose {"amount":600}`]
    expect route(`{"amount":600,"owner":null}`) == ("loose", 1)
    expect route(`{"amount":400}`) == ("", 1)
    for owner in [`"ops"`, `""`, "0", "false"] {
      expect route("\{\"amount\":600,\"owner\":{owner}}") == ("", 1)
    }
  })
}

test "`is missing` takes the lists that `!=` passes over" with scenarios {
  with_server(() => {
    subscribe_all([
      `clean kind = "order" and tags[] != "test"`,
      `bare kind = "order" and tags[] is missing`,
    ])
    expect route(`{"kind":"order","tags":["gift"]}`) == ("clean", 2)
    expect route(`{"kind":"order","tags":["gift","test"]}`) == ("", 2)
    expect route(`{"kind":"order","tags":[]}`) == ("bare", 1)
    expect route(`{"kind":"order","tags":[null]}`) == ("bare", 1)
    expect route(`{"kind":"order"}`) == ("bare", 1)

    // README.md warns of tags that aren't a list of texts.
    expect route(`{"kind":"order","tags":["gift",7]}`) == ("", 2)
    expect route(`{"kind":"order","tags":"test"}`) == ("bare", 1)
  })
}

test "one value in any item is enough to fail `is missing`" with scenarios {
  with_server(() => {
    subscribe_all(["unpriced k = 1 and items[].price is missing"])
    expect route(`{"k":1,"items":[{"sku":"A"},{"price":null}]}`) == ("unpriced", 1)
    expect route(`{"k":1,"items":[{"price":1e2000}]}`) == ("unpriced", 1)
    expect route(`{"k":1,"items":[{"sku":"A"},{"price":0}]}`) == ("", 1)
  })
}

test "an object is missing, and so is a member of a text" with scenarios {
  with_server(() => {
    subscribe_all(["p k = 1 and coupon is missing", "q k = 1 and coupon.code is missing"])
    expect route(`{"k":1,"coupon":{"code":"X"}}`) == ("p", 1)
    expect route(`{"k":1,"coupon":"X"}`) == ("q", 1)
    expect route(`{"k":1,"coupon":{}}`) == ("p,q", 1)
  })
}

test "`is` and `missing` can be fields, and no other wording is accepted" with scenarios {
  bad = [
    "a is", "a missing", "a ismissing", "a is MISSING", "a is not missing", "a is null",
    "a is missing 1",
  ]
  with_server(() => {
    subscribe_all(["w missing = 1 and is is missing"])
    for filter in bad {
      expect send("ann", "subscribe w {filter}")[0].starts_with("error bad_filter ")
    }

    expect route(`{"missing":1}`) == ("w", 1)
    expect route(`{"missing":1,"is":2}`) == ("", 1)
  })
}

test "`is missing` counts toward a filter's values and a connection's" with scenarios {
  values = List.filled_by(999, i => "{i + 1}").join(", ")
  with_server(() => {
    expect send("ann", "subscribe f k in ({values}, 1000) and a is missing")[0]
      .starts_with("error bad_filter ")
    for i in 0..100 { subscribe_all(["f{i} k in ({values}) and a is missing"]) }
    for filter in ["k = 1", "k is missing"] {
      expect send("ann", "subscribe more {filter}")
        == ["error over_quota a connection's filters can have 100000 values in all"]
    }
  })
}

test "a filter of nothing but `is missing` matches until it's replaced or removed" with scenarios {
  with_server(() => {
    subscribe_all(["f a is missing", "g a is missing and b.c is missing and a is missing"])
    expect route(`{}`) == ("f,g", 0)
    expect route(`{"b":{"c":0}}`) == ("f", 0)
    expect route(`{"a":0,"b":{"c":0}}`) == ("", 0)
    expect send("ann", "subscribe f a = 0") == ["ok replaced f after=3"]
    expect route(`{}`) == ("g", 0)
    expect route(`{"a":0}`) == ("f", 1)
    expect send("ann", "unsubscribe f") == ["ok unsubscribed f after=5"]
    expect route(`{"a":0}`) == ("", 0)
    close("ann")
    wait(1s)
    expect send("shop", `publish {}`) == [published(7, 0, 0)]
  })
}

type Action =
  | subscribe(Who, Name, FlatFilter)
  | unsubscribe(Who, Name)
  | publish(Who, [FlatRecord; 4])
  | leave(Who)

type Actions = List<Action> where it.size <= 24

// Uses up this many of the client's values, on a field that no record has.
fn use_values(client: Str, count: Int) {
  lines = List.filled_by(count.ceil_div(1000), i => {
    "subscribe z{i} z in ({"true,".repeat(min(count - 1000 * i, 1000) - 1)}true)\n"
  })

  replies = exchange(client, lines.join(""))
  expect replies.count(line => line.starts_with("ok subscribed ")) == lines.size
}

// Before its first subscribe, each connection uses up all but `spare_values` of its quota.
fn compare_with_model(actions: [Action], spare_values: Int) {
  with_server(() => {
    var plain = Model.new(spare_values), prepared = Set<Who>()
    for action in actions {
      match action {
        :subscribe(who, name, flat) => {
          filter = flat.filter()
          if prepared.add(who) { use_values(who.name, 100_000 - spare_values) }
          plain.subscribe(who, name, filter)
          expect send(who.name, "subscribe {name.name} {filter.source()}") == plain.read(who)
        }
        :unsubscribe(who, name) => {
          plain.unsubscribe(who, name)
          expect send(who.name, "unsubscribe {name.name}") == plain.read(who)
        }
        :publish(who, flat) => {
          records = flat.map(record => record.node())
          for record in records { plain.publish(who, record) }
          burst = records.map(record => "publish {record.json()}").join("\n")
          expect send(who.name, burst) == plain.read(who)
        }
        :leave(who) => {
          expect receive(who.name) == plain.read(who)
          plain.leave(who)
          prepared.swap_remove(who)
          close(who.name)
          wait(100ms)
        }
      }
    }

    for who in Who.all { expect receive(who.name) == plain.read(who) }
  })
}

test "clients are sent the same lines as a plain broker would send" (actions: Actions)
    with scenarios {
  compare_with_model(actions, 100_000)
}

type FewValues = Int where 0 <= it <= 8

test "clients near their quota of values are refused just what a plain broker would refuse" (
  actions: Actions,
  spare_values: FewValues,
) with scenarios {
  set_time_limit(120s)
  compare_with_model(actions, spare_values)
}

// Each filter is followed by a record that was built to match it, if any could.
test "nested filters and records get the same lines as a plain broker would send" (seed: u32)
    with scenarios {
  with_server(() => {
    var plain = Model.new(100_000), sampler = Sampler(seed)
    for round in 0..12 {
      (who, name, filter) = (Who.all[round % 2], Name.all[round / 2 % 2], sampler.filter())
      plain.subscribe(who, name, filter)
      expect send(who.name, "subscribe {name.name} {filter.source()}") == plain.read(who)

      var records = [filter.best_record()] + List.filled_by(6, _ => sampler.record())
      expect records.any(record => filter.matches(record)) == filter.matches(records[0])
      for record in records { plain.publish(who, record) }
      burst = records.map(record => "publish {record.json()}").join("\n")
      expect send(who.name, burst) == plain.read(who)
    }
  })
}
