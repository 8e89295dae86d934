// The helpers that the tests in scenes/ share. Those run the real main on a simulated network and
// clock.
import net
import tasks
import server/scenarios { checkpoint, close, send_sigterm, wait, write_bytes }
import ./model { FlatFilter, FlatRecord, Model, Name, Who }
import ./nested_samples { Sampler }

pub fn with_server(scenario: fn()) {
  scenarios.run(main, settings: ["--listen", "127.0.0.1:8090"], scenario)
}

// Sends a line on the named connection, which stays open, and returns the lines that then arrive.
pub fn send(client: Str, line: Str) -> List<Text> { exchange(client, "{line}\n") }

pub fn receive(client: Str) -> List<Text> { exchange(client, "") }

pub fn exchange(client: Str, text: Str) -> List<Text> {
  write_bytes(client, text, 1s).bytes().utf8_lossy().lines().map(line => copy line)
}

// Opens a connection whose reads and writes the test makes for itself.
pub fn connect() -> net.Conn {
  net.connect("127.0.0.1", 8090) catch _ { panic("the broker isn't listening") }
}

// A record with one number to match on, and `size` bytes of padding.
pub fn padded(field: Str, number: Int, size: Size) -> Text {
  "\{\"{field}\":{number},\"padding\":\"{"x".repeat(size)}\"}"
}

pub fn published(number: Int, subscribers: Int, comparisons: Int) -> Text {
  "ok published event={number} subscribers={subscribers} comparisons={comparisons}"
}

// How many events of 40 KB a client has left unread. With more than one, it's behind.
pub type Backlog = Int where 0 <= it <= 4

// Each filter is a name and its conditions.
pub fn subscribe_all(filters: [Str]) {
  for filter in filters {
    expect send("ann", "subscribe {filter}")[0].starts_with("ok subscribed ")
  }
}

// Publishes the record. Returns the names in Ann's copy, if she gets one, and the comparisons.
pub fn route(record: Str) -> (Text, Int) {
  [reply] = send("shop", "publish {record}") else panic("expected one reply")
  [number, subscribers, comparisons] =
    reply.words().filter_map(word => word.cut('=').1?.to_int()) else panic("got {reply}")
  lines = receive("ann")
  expect lines.size == subscribers
  line = lines.first() else return ("", comparisons)
  names = line.words().get(2) else panic("got {line}")
  expect line == "event {number} {names} {record}"
  (names, comparisons)
}

test "filters on the same path share their comparisons, however it's spelled" with scenarios {
  order = `{"customer":{"tier":"gold"},"total":{"amount":600}}`
  with_server(() => {
    subscribe_all([`gold customer.tier = "gold" and total.amount > 500`])
    expect route(order) == ("gold", 2)
    expect route(`{"customer":{"tier":"gold"},"total":{"amount":"600"}}`) == ("", 1)
    expect route(`{"customer":[{"tier":"gold"}],"total":null}`) == ("", 0)
    subscribe_all([`same "total"."amount" > 500`])
    expect route(order) == ("gold,same", 2)
  })
}

test "paths that only look alike are kept apart" with scenarios {
  with_server(() => {
    subscribe_all(["p a.b = 1", `q "a.b" = 1`, "r a[] = 1", `s "a[]" = 1`])
    subscribe_all(["t a = 1", "u a[][] = 1", "v a.0 = 1"])
    expect route(`{"a":{"b":1}}`) == ("p", 1)
    expect route(`{"a.b":1}`) == ("q", 1)
    expect route(`{"a":[1,1.0]}`) == ("r", 1)
    expect route(`{"a[]":1}`) == ("s", 1)
    expect route(`{"a":1}`) == ("t", 1)
    expect route(`{"a":[[1]]}`) == ("u", 1)
    expect route(`{"a":{"0":1}}`) == ("v", 1)
  })
}

test "items that satisfy one condition don't make up for another" with scenarios {
  with_server(() => {
    subscribe_all([
      `both tags[] = "a" and tags[] = "b"`,
      `paid tags[] in ("a", "b") and paid = true`,
    ])
    expect route(`{"tags":["a","b","a"]}`) == ("both", 2)
    expect route(`{"tags":["a","a"],"paid":true}`) == ("paid", 2)
    expect route(`{"tags":["b","a"],"paid":true}`) == ("both,paid", 3)
  })
}

test "`not in` needs a list to have values, and all of them to pass" with scenarios {
  with_server(() => {
    subscribe_all([`clean tags[] not in ("spam", "test")`])
    expect route(`{"tags":["a","b"]}`) == ("clean", 2)
    expect route(`{"tags":["a",null,{}]}`) == ("clean", 2)
    expect route(`{"tags":["a","spam"]}`) == ("", 2)
    expect route(`{"tags":["a",1]}`) == ("", 2)
    expect route(`{"tags":[]}`) == ("", 0)
    expect route(`{"tags":[null]}`) == ("", 0)
    expect route(`{"tags":"a"}`) == ("", 0)
  })
}

test "different items may satisfy a filter's conditions" with scenarios {
  with_server(() => {
    subscribe_all([`bulk items[].sku = "A" and items[].qty > 5`, "huge items[].qty > 100"])
    subscribe_all(["vast items[].qty > 1000", "few items[].qty < 2"])
    expect route(`{"items":[{"sku":"A","qty":1},{"sku":"B","qty":9},{"qty":"500"}]}`)
      == ("bulk,few", 5)
  })
}

test "a contradiction names the path or the place that's at fault" with scenarios {
  refused = [
    ("a.b > 5 and a.b < 1", `"a"."b"`),
    ("a[] = 1 and a[] != 1", `"a"[]`),
    (`a[] > 1 and a[] != "x"`, `"a"[]`),
    ("a = 1 and a.b = 1", `"a"`),
    ("a[] = 1 and a.b = 1", `"a"`),
    ("a.b[] = 1 and a.b != 2", `"a"."b"`),
  ]
  with_server(() => {
    for (filter, path) in refused {
      expect send("ann", "subscribe f {filter}")
        == ["error contradiction no value of {path} could match"]
    }

    subscribe_all(["f a[] > 5 and a[] < 1", `g a[] = 1 and a[] = "x"`])
    subscribe_all(["h a[] != 1 and a[].b = 1", "i a[].b = 1 and a[].b.c = 1"])
  })
}

test "a bad path leaves the old filter, which skips nested numbers that are too large"
    with scenarios {
  name = "x".repeat(128)
  with_server(() => {
    subscribe_all(["big n[] > 5"])
    bad: List<Text> = [
      "a[0]",
      "a.",
      "a..b",
      "a .b",
      "a[ ]",
      "a[]b",
      "[]",
      "a{".b[]".repeat(8)}",
      "{name}.{name}x",
    ]
    for path in bad {
      expect send("ann", "subscribe big {path} = 1")[0].starts_with("error bad_filter ")
    }

    subscribe_all(["deep a[]{".b[]".repeat(7)} = 1", "long {name}.{name} = 1"])
    expect route(`{"n":[1e2000]}`) == ("", 0)
    expect route(`{"n":[1e2000,6]}`) == ("big", 1)
    expect send("shop", `publish {"n":1e2000}`)[0].starts_with("error bad_record ")
  })
}

test "a field is missing unless it has a value, and that takes no comparison" with scenarios {
  with_server(() => {
    subscribe_all(["loose amount > 500 and owner is missing"])
    expect send("shop", `publish {"amount":600}`) == [published(1, 1, 1)]
    expect receive("ann") == [`event 1 loose {"amount":600}`]
    expect route(`{"amount":600,"owner":null}`) == ("loose", 1)
    expect route(`{"amount":400}`) == ("", 1)
    for owner in [`"ops"`, `""`, "0", "false"] {
      expect route("\{\"amount\":600,\"owner\":{owner}}") == ("", 1)
    }
  })
}

test "`is missing` takes the lists that `!=` passes over" with scenarios {
  with_server(() => {
    subscribe_all([
      `clean kind = "order" and tags[] != "test"`,
      `bare kind = "order" and tags[] is missing`,
    ])
    expect route(`{"kind":"order","tags":["gift"]}`) == ("clean", 2)
    expect route(`{"kind":"order","tags":["gift","test"]}`) == ("", 2)
    expect route(`{"kind":"order","tags":[]}`) == ("bare", 1)
    expect route(`{"kind":"order","tags":[null]}`) == ("bare", 1)
    expect route(`{"kind":"order"}`) == ("bare", 1)

    // README.md warns of tags that aren't a list of texts.
    expect route(`{"kind":"order","tags":["gift",7]}`) == ("", 2)
    expect route(`{"kind":"order","tags":"test"}`) == ("bare", 1)
  })
}

test "one value in any item is enough to fail `is missing`" with scenarios {
  with_server(() => {
    subscribe_all(["unpriced k = 1 and items[].price is missing"])
    expect route(`{"k":1,"items":[{"sku":"A"},{"price":null}]}`) == ("unpriced", 1)
    expect route(`{"k":1,"items":[{"price":1e2000}]}`) == ("unpriced", 1)
    expect route(`{"k":1,"items":[{"sku":"A"},{"price":0}]}`) == ("", 1)
  })
}

test "an object is missing, and so is a member of a text" with scenarios {
  with_server(() => {
    subscribe_all(["p k = 1 and coupon is missing", "q k = 1 and coupon.code is missing"])
    expect route(`{"k":1,"coupon":{"code":"X"}}`) == ("p", 1)
    expect route(`{"k":1,"coupon":"X"}`) == ("q", 1)
    expect route(`{"k":1,"coupon":{}}`) == ("p,q", 1)
  })
}

test "`is` and `missing` can be fields, and no other wording is accepted" with scenarios {
  bad = [
    "a is", "a missing", "a ismissing", "a is MISSING", "a is not missing", "a is null",
    "a is missing 1",
  ]
  with_server(() => {
    subscribe_all(["w missing = 1 and is is missing"])
    for filter in bad {
      expect send("ann", "subscribe w {filter}")[0].starts_with("error bad_filter ")
    }

    expect route(`{"missing":1}`) == ("w", 1)
    expect route(`{"missing":1,"is":2}`) == ("", 1)
  })
}

test "a filter of nothing but `is missing` matches until it's replaced or removed" with scenarios {
  with_server(() => {
    subscribe_all(["f a is missing", "g a is missing and b.c is missing and a is missing"])
    expect route(`{}`) == ("f,g", 0)
    expect route(`{"b":{"c":0}}`) == ("f", 0)
    expect route(`{"a":0,"b":{"c":0}}`) == ("", 0)
    expect send("ann", "subscribe f a = 0") == ["ok replaced f after=3"]
    expect route(`{}`) == ("g", 0)
    expect route(`{"a":0}`) == ("f", 1)
    expect send("ann", "unsubscribe f") == ["ok unsubscribed f after=5"]
    expect route(`{"a":0}`) == ("", 0)
    close("ann")
    wait(1s)
    expect send("shop", `publish {}`) == [published(7, 0, 0)]
  })
}

type Action =
  | subscribe(Who, Name, FlatFilter)
  | unsubscribe(Who, Name)
  | publish(Who, [FlatRecord; 4])
  | leave(Who)

type Actions = List<Action> where it.size <= 24

// Uses up this many of the client's values, on a field that no record has.
fn use_values(client: Str, count: Int) {
  lines = List.filled_by(count.ceil_div(1000), i => {
    "subscribe z{i} z in ({"true,".repeat(min(count - 1000 * i, 1000) - 1)}true)\n"
  })

  replies = exchange(client, lines.join(""))
  expect replies.count(line => line.starts_with("ok subscribed ")) == lines.size
}

// Before its first subscribe, each connection uses up all but `spare_values` of its quota.
fn compare_with_model(actions: [Action], spare_values: Int) {
  with_server(() => {
    var plain = Model.new(spare_values), prepared = Set<Who>()
    for action in actions {
      match action {
        :subscribe(who, name, flat) => {
          filter = flat.filter()
          if prepared.add(who) { use_values(who.name, 100_000 - spare_values) }
          plain.subscribe(who, name, filter)
          expect send(who.name, "subscribe {name.name} {filter.source()}") == plain.read(who)
        }
        :unsubscribe(who, name) => {
          plain.unsubscribe(who, name)
          expect send(who.name, "unsubscribe {name.name}") == plain.read(who)
        }
        :publish(who, flat) => {
          records = flat.map(record => record.node())
          for record in records { plain.publish(who, record) }
          burst = records.map(record => "publish {record.json()}").join("\n")
          expect send(who.name, burst) == plain.read(who)
        }
        :leave(who) => {
          expect receive(who.name) == plain.read(who)
          plain.leave(who)
          prepared.swap_remove(who)
          close(who.name)
          wait(100ms)
        }
      }
    }

    for who in Who.all { expect receive(who.name) == plain.read(who) }
  })
}

test "clients are sent the same lines as a plain broker would send" (actions: Actions)
    with scenarios {
  compare_with_model(actions, 100_000)
}

type FewValues = Int where 0 <= it <= 8

test "clients near their quota of values are refused just what a plain broker would refuse" (
  actions: Actions,
  spare_values: FewValues,
) with scenarios {
  set_time_limit(120s)
  compare_with_model(actions, spare_values)
}

// Each filter is followed by a record that was built to match it, if any could.
test "nested filters and records get the same lines as a plain broker would send" (seed: u32)
    with scenarios {
  with_server(() => {
    var plain = Model.new(100_000), sampler = Sampler(seed)
    for round in 0..12 {
      (who, name, filter) = (Who.all[round % 2], Name.all[round / 2 % 2], sampler.filter())
      plain.subscribe(who, name, filter)
      expect send(who.name, "subscribe {name.name} {filter.source()}") == plain.read(who)

      var records = [filter.best_record()] + List.filled_by(6, _ => sampler.record())
      expect records.any(record => filter.matches(record)) == filter.matches(records[0])
      for record in records { plain.publish(who, record) }
      burst = records.map(record => "publish {record.json()}").join("\n")
      expect send(who.name, burst) == plain.read(who)
    }
  })
}
