// The condition `is missing`.
import server/scenarios { close, wait }
import ../main { published, receive, route, send, subscribe_all, with_server }

test "a field is missing unless it has a value, and that takes no comparison" with scenarios {
  with_server(() => {
    subscribe_all(["loose amount > 500 and owner is missing"])
    expect send("shop", `publish {"amount":600}`) == [published(1, 1, 1)]
    expect receive("ann") == [`event 1 loose {"amount":600}`]
    expect route(`{"amount":600,"owner":null}`) == ("loose", 1)
    expect route(`{"amount":400}`) == ("", 1)
    for owner in [`"ops"`, `""`, "0", "false"] {
      expect route("\{\"amount\":600,\"owner\":{owner}}") == ("", 1)
    }
  })
}

test "`is missing` takes the lists that `!=` passes over" with scenarios {
  with_server(() => {
    subscribe_all([
      `clean kind = "order" and tags[] != "test"`,
      `bare kind = "order" and tags[] is missing`,
    ])
    expect route(`{"kind":"order","tags":["gift"]}`) == ("clean", 2)
    expect route(`{"kind":"order","tags":["gift","test"]}`) == ("", 2)
    expect route(`{"kind":"order","tags":[]}`) == ("bare", 1)
    expect route(`{"kind":"order","tags":[null]}`) == ("bare", 1)
    expect route(`{"kind":"order"}`) == ("bare", 1)

    // README.md warns of tags that aren't a list of texts.
    expect route(`{"kind":"order","tags":["gift",7]}`) == ("", 2)
    expect route(`{"kind":"order","tags":"test"}`) == ("bare", 1)
  })
}

test "one value in any item is enough to fail `is missing`" with scenarios {
  with_server(() => {
    subscribe_all(["unpriced k = 1 and items[].price is missing"])
    expect route(`{"k":1,"items":[{"sku":"A"},{"price":null}]}`) == ("unpriced", 1)
    expect route(`{"k":1,"items":[{"price":1e2000}]}`) == ("unpriced", 1)
    expect route(`{"k":1,"items":[{"sku":"A"},{"price":0}]}`) == ("", 1)
  })
}

test "an object is missing, and so is a member of a text" with scenarios {
  with_server(() => {
    subscribe_all(["p k = 1 and coupon is missing", "q k = 1 and coupon.code is missing"])
    expect route(`{"k":1,"coupon":{"code":"X"}}`) == ("p", 1)
    expect route(`{"k":1,"coupon":"X"}`) == ("q", 1)
    expect route(`{"k":1,"coupon":{}}`) == ("p,q", 1)
  })
}

test "`is` and `missing` can be fields, and no other wording is accepted" with scenarios {
  bad = [
    "a is", "a missing", "a ismissing", "a is MISSING", "a is not missing", "a is null",
    "a is missing 1",
  ]
  with_server(() => {
    subscribe_all(["w missing = 1 and is is missing"])
    for filter in bad {
      expect send("ann", "subscribe w {filter}")[0].starts_with("error bad_filter ")
    }

    expect route(`{"missing":1}`) == ("w", 1)
    expect route(`{"missing":1,"is":2}`) == ("", 1)
  })
}

test "a filter of nothing but `is missing` matches until it's replaced or removed" with scenarios {
  with_server(() => {
    subscribe_all(["f a is missing", "g a is missing and b.c is missing and a is missing"])
    expect route(`{}`) == ("f,g", 0)
    expect route(`{"b":{"c":0}}`) == ("f", 0)
    expect route(`{"a":0,"b":{"c":0}}`) == ("", 0)
    expect send("ann", "subscribe f a = 0") == ["ok replaced f after=3"]
    expect route(`{}`) == ("g", 0)
    expect route(`{"a":0}`) == ("f", 1)
    expect send("ann", "unsubscribe f") == ["ok unsubscribed f after=5"]
    expect route(`{"a":0}`) == ("", 0)
    close("ann")
    wait(1s)
    expect send("shop", `publish {}`) == [published(7, 0, 0)]
  })
}
