// Conditions on what is inside objects and lists.
import server/scenarios
import ../main { route, send, subscribe_all, with_server }

test "filters on the same path share their comparisons, however it's spelled" with scenarios {
  order = `{"customer":{"tier":"gold"},"total":{"amount":600}}`
  with_server(() => {
    subscribe_all([`gold customer.tier = "gold" and total.amount > 500`])
    expect route(order) == ("gold", 2)
    expect route(`{"customer":{"tier":"gold"},"total":{"amount":"600"}}`) == ("", 1)
    expect route(`{"customer":[{"tier":"gold"}],"total":null}`) == ("", 0)
    subscribe_all([`same "total"."amount" > 500`])
    expect route(order) == ("gold,same", 2)
  })
}

test "paths that only look alike are kept apart" with scenarios {
  with_server(() => {
    subscribe_all(["p a.b = 1", `q "a.b" = 1`, "r a[] = 1", `s "a[]" = 1`])
    subscribe_all(["t a = 1", "u a[][] = 1", "v a.0 = 1"])
    expect route(`{"a":{"b":1}}`) == ("p", 1)
    expect route(`{"a.b":1}`) == ("q", 1)
    expect route(`{"a":[1,1.0]}`) == ("r", 1)
    expect route(`{"a[]":1}`) == ("s", 1)
    expect route(`{"a":1}`) == ("t", 1)
    expect route(`{"a":[[1]]}`) == ("u", 1)
    expect route(`{"a":{"0":1}}`) == ("v", 1)
  })
}

test "a number in a path names a member, and not a position" with scenarios {
  with_server(() => {
    subscribe_all(["z items.0.qty > 5", "m items.0.qty is missing"])
    expect route(`{"items":[{"qty":9}]}`) == ("m", 0)
    expect route(`{"items":{"0":{"qty":9}}}`) == ("z", 1)
  })
}

test "items that satisfy one condition don't make up for another" with scenarios {
  with_server(() => {
    subscribe_all([
      `both tags[] = "a" and tags[] = "b"`,
      `paid tags[] in ("a", "b") and paid = true`,
    ])
    expect route(`{"tags":["a","b","a"]}`) == ("both", 2)
    expect route(`{"tags":["a","a"],"paid":true}`) == ("paid", 2)
    expect route(`{"tags":["b","a"],"paid":true}`) == ("both,paid", 3)
  })
}

test "`not in` needs a list to have values, and all of them to pass" with scenarios {
  with_server(() => {
    subscribe_all([`clean tags[] not in ("spam", "test")`])
    expect route(`{"tags":["a","b"]}`) == ("clean", 2)
    expect route(`{"tags":["a",null,{}]}`) == ("clean", 2)
    expect route(`{"tags":["a","spam"]}`) == ("", 2)
    expect route(`{"tags":["a",1]}`) == ("", 2)
    expect route(`{"tags":[]}`) == ("", 0)
    expect route(`{"tags":[null]}`) == ("", 0)
    expect route(`{"tags":"a"}`) == ("", 0)
  })
}

test "different items may satisfy a filter's conditions" with scenarios {
  with_server(() => {
    subscribe_all([`bulk items[].sku = "A" and items[].qty > 5`, "huge items[].qty > 100"])
    subscribe_all(["vast items[].qty > 1000", "few items[].qty < 2"])
    expect route(`{"items":[{"sku":"A","qty":1},{"sku":"B","qty":9},{"qty":"500"}]}`)
      == ("bulk,few", 5)
  })
}

test "a contradiction names the path or the place that's at fault" with scenarios {
  refused = [
    ("a.b > 5 and a.b < 1", `"a"."b"`),
    ("a[] = 1 and a[] != 1", `"a"[]`),
    (`a[] > 1 and a[] != "x"`, `"a"[]`),
    ("a = 1 and a.b = 1", `"a"`),
    ("a[] = 1 and a.b = 1", `"a"`),
    ("a.b[] = 1 and a.b != 2", `"a"."b"`),
  ]
  with_server(() => {
    for (filter, path) in refused {
      expect send("ann", "subscribe f {filter}")
        == ["error contradiction no value of {path} could match"]
    }

    subscribe_all(["f a[] > 5 and a[] < 1", `g a[] = 1 and a[] = "x"`])
    subscribe_all(["h a[] != 1 and a[].b = 1", "i a[].b = 1 and a[].b.c = 1"])
  })
}

test "a bad path leaves the old filter, which skips nested numbers that are too large"
    with scenarios {
  name = "x".repeat(128)
  with_server(() => {
    subscribe_all(["big n[] > 5"])
    bad: List<Text> = [
      "a[0]",
      "a.",
      "a..b",
      "a .b",
      "a[ ]",
      "a[]b",
      "[]",
      "a{".b[]".repeat(8)}",
      "{name}.{name}x",
    ]
    for path in bad {
      expect send("ann", "subscribe big {path} = 1")[0].starts_with("error bad_filter ")
    }

    subscribe_all(["deep a[]{".b[]".repeat(7)} = 1", "long {name}.{name} = 1"])
    expect route(`{"n":[1e2000]}`) == ("", 0)
    expect route(`{"n":[1e2000,6]}`) == ("big", 1)
    expect send("shop", `publish {"n":1e2000}`)[0].starts_with("error bad_record ")
  })
}
