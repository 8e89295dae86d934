// The limits on one connection's filters.
import server/scenarios
import ../main { published, send, subscribe_all, with_server }

test "a filter that's over its connection's quota is refused, and the old one stays"
    with scenarios {
  large = "b = \"{"x".repeat(60_000)}\""
  with_server(() => {
    _ = send("ann", "subscribe f a = 1")
    for i in 0..34 {
      expect send("ann", "subscribe g{i} {large}") == ["ok subscribed g{i} after=0"]
    }

    expect send("ann", "subscribe f {large}")
      == ["error over_quota a connection's filters can have 2097152 bytes in all"]
    expect send("bob", "subscribe f {large}") == ["ok subscribed f after=0"]
    expect send("ann", `publish {"a":1}`) == [`event 1 f {"a":1}`, published(1, 1, 1)]
  })
}

test "a connection's filters can have 100,000 values, counted as they're written" with scenarios {
  values = List.filled_by(1000, i => "{i}")
  over = "error over_quota a connection's filters can have 100000 values in all"
  with_server(() => {
    for i in 0..100 {
      expect send("ann", "subscribe f{i} {i.zero_pad(256)} not in ({values.join(", ")})")
        == ["ok subscribed f{i} after=0"]
    }

    expect send("ann", "subscribe one a = 1") == [over]
    expect send("ann", "subscribe f0 {"0".repeat(256)} not in ({values[..999].join(", ")})")
      == ["ok replaced f0 after=0"]
    expect send("ann", "subscribe one a = 1") == ["ok subscribed one after=0"]
    expect send("ann", "subscribe one a in (2, 2)") == [over]
    expect send("ann", "subscribe one a > 1 and a < 5") == [over]
    expect send("ann", "subscribe one a > 5 and a < 1")
      == [`error contradiction no value of "a" could match`]
    expect send("ann", `publish {"a":1}`) == [`event 1 one {"a":1}`, published(1, 1, 1)]
    expect send("ann", "unsubscribe f1") == ["ok unsubscribed f1 after=1"]
    expect send("ann", "subscribe one a in (2, 2)") == ["ok replaced one after=1"]
  })
}

test "`is missing` counts toward a filter's values and a connection's" with scenarios {
  values = List.filled_by(999, i => "{i + 1}").join(", ")
  with_server(() => {
    expect send("ann", "subscribe f k in ({values}, 1000) and a is missing")[0]
      .starts_with("error bad_filter ")
    for i in 0..100 { subscribe_all(["f{i} k in ({values}) and a is missing"]) }
    for filter in ["k = 1", "k is missing"] {
      expect send("ann", "subscribe more {filter}")
        == ["error over_quota a connection's filters can have 100000 values in all"]
    }
  })
}
