// Subscribing and unsubscribing, and who gets each event.
import server/scenarios { close, wait }
import ../main { published, receive, route, send, subscribe_all, with_server }

test "an event goes to the subscribers whose filters it matches" with scenarios {
  with_server(() => {
    filter = `amount > 500 and region in ("eu", "uk", "us")`
    expect send("ann", "subscribe big {filter}") == ["ok subscribed big after=0"]
    expect send("bob", "subscribe big amount > 500") == ["ok subscribed big after=0"]

    expect send("shop", `publish {"amount":600,"region":"uk"}`) == [published(1, 2, 2)]
    expect send("shop", `publish {"amount":600}`) == [published(2, 1, 1)]
    expect send("shop", `publish {"amount":"600","region":"uk"}`) == [published(3, 0, 1)]
    expect receive("ann") == [`event 1 big {"amount":600,"region":"uk"}`]
    expect receive("bob")
      == [`event 1 big {"amount":600,"region":"uk"}`, `event 2 big {"amount":600}`]
  })
}

test "a client gets one copy, which names its filters that matched" with scenarios {
  with_server(() => {
    _ = send("ann", "subscribe z a = 1\nsubscribe y a > 0\nsubscribe x a < 0")
    expect send("ann", `publish {"a":1}`) == [`event 1 y,z {"a":1}`, published(1, 1, 3)]
  })
}

test "a refused filter isn't subscribed, and the connection stays open" with scenarios {
  with_server(() => {
    expect send("ann", "subscribe f b = 1 and a > 5 and a < 3")
      == [`error contradiction no value of "a" could match`]
    expect send("ann", `subscribe f a > "5"`)
      == ["error bad_filter at column 5, only numbers have an order"]
    for name in ["", "f,g", "f".repeat(65)] {
      expect send("ann", "subscribe {name}")[0].starts_with("error bad_name ")
    }

    expect send("ann", `publish {"a":6,"b":1}`) == [published(1, 0, 0)]
  })
}

test "the old filter stays if its replacement is refused" with scenarios {
  with_server(() => {
    _ = send("ann", "subscribe f a = 1")
    expect send("ann", "subscribe f a = 2 and a = 3")[0].starts_with("error contradiction ")
    expect send("ann", "subscribe f a =")[0].starts_with("error bad_filter ")
    expect send("ann", `publish {"a":1}`) == [`event 1 f {"a":1}`, published(1, 1, 1)]
  })
}

test "a client can unsubscribe its own filters, and nobody else's" with scenarios {
  with_server(() => {
    _ = send("ann", "subscribe f a = 1\nsubscribe g a = 1")
    expect send("bob", "unsubscribe f")
      == ["error no_such_filter this connection has no filter named f"]
    _ = send("shop", `publish {"a":1}`)
    expect send("ann", "unsubscribe f") == [`event 1 f,g {"a":1}`, "ok unsubscribed f after=1"]
    _ = send("shop", `publish {"a":1}`)
    expect receive("ann") == [`event 2 g {"a":1}`]
  })
}

test "a client's filters go when it does, and other clients' stay" with scenarios {
  with_server(() => {
    _ = send("ann", "subscribe f a = 1\nsubscribe g b = 1")
    _ = send("bob", "subscribe f a = 1")
    close("ann")
    wait(1s)
    expect send("shop", `publish {"a":1,"b":1}`) == [published(1, 1, 1)]
    expect receive("bob") == [`event 1 f {"a":1,"b":1}`]
  })
}

test "a copy's names are in the order of their bytes" with scenarios {
  with_server(() => {
    for name in ["f9", "f10", "a", "_x", "B", "7", ".x", "-x"] { subscribe_all(["{name} k = 1"]) }
    expect send("shop", `publish {"k":1}`) == [published(1, 1, 1)]
    expect receive("ann") == [`event 1 -x,.x,7,B,_x,a,f10,f9 {"k":1}`]
  })
}

test "a copy keeps its numbers as written, and only the escapes that JSON needs" with scenarios {
  line_separator = "\u{2028}"
  with_server(() => {
    subscribe_all(["f k = 1"])
    _ = send("shop", `publish { "k" : 1.0, "t" : "caf\u00e9 \/ \u2028 \n", "n": 1E+2 }`)
    expect receive("ann") == [`event 1 f {"k":1.0,"t":"café / ` + line_separator + ` \n","n":1E+2}`]
  })
}

test "filters share a bound however it's spelled, and it goes with the last of them"
    with scenarios {
  with_server(() => {
    subscribe_all(["p a > 5", "q a > 5.0", "r a > 50e-1", "s a >= 5"])
    expect route(`{"a":6}`) == ("p,q,r,s", 2)
    expect route(`{"a":5}`) == ("s", 2)
    expect route(`{"a":4}`) == ("", 1)
    expect send("ann", "unsubscribe s") == ["ok unsubscribed s after=3"]
    expect route(`{"a":6}`) == ("p,q,r", 1)
  })
}
