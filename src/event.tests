import ./filter { Condition, Filter }
import ./index { FilterId }
import ./samples { index_with }

test "a record is passed on without its white space, and with its numbers as written" {
  expect parse("\{ \"a\" :\r1.50, \"b\": [1e2, null] }").record == `{"a":1.50,"b":[1e2,null]}`
}

test "a record is one JSON object, which names each field once" {
  source = each("", "[]", "5", `{"a":1`, `{"a":1} {}`, `{"a":1,"a":2}`, `{"a":NaN}`)
  expect parse(source) fails Refusal { code: :bad_record, .. }
}

test "a field keeps the type that it was sent with" {
  index = index_with("amount = 1 and code = 1 and paid = 1 and note = 1")
  found = parse(`{"amount":600,"code":"600","paid":true,"note":"true"}`).path_values(index)
  expect found[Path("amount")] is [:number(rank)] and rank == number.parse("600")
  expect found[Path("code")] == [:text("600")]
  expect found[Path("paid")] == [:boolean(true)]
  expect found[Path("note")] == [:text("true")]
}

test "a null, a list and an object count as missing" {
  index = index_with("a = 1 and b = 1 and c = 1")
  expect parse(`{"a":null,"b":[1],"c":{"d":1}}`).path_values(index).is_empty()
}

test "only the fields that a filter is on are kept" {
  index = index_with("a = 1 and b = 1")
  found = parse(`{"b":2,"c":3}`).path_values(index)
  expect found.size == 1 and found.has(Path("b"))
}

test "a record is refused if one of its numbers would have to be rounded" {
  expect parse(`{"a\n":1e1000}`) fails Refusal {
    code: :bad_record,
    detail: `"a\n" has to be a number of at most 34 digits, with an exponent from -999 to 999`,
  }
}

test "a refusal is one line, whatever the record holds" {
  source = each(`{"a\n":1,"a\n":2}`, `{"a\r\n":tru}`, "\{\"a\r\":1}", "\{\"a\":\r")
  _ = parse(source) catch refusal {
    expect refusal.detail.bytes.all(byte => byte >= ' ')
    return
  }

  expect false
}

test "a record can be 100 levels deep" {
  expect parse("\{\"a\":{"[".repeat(99)}{"]".repeat(99)}}") succeeds
  expect parse("\{\"a\":{"[".repeat(100)}{"]".repeat(100)}}") fails Refusal {
    code: :bad_record,
    ..,
  }
}

test "a field can't be repeated by spelling it another way" {
  source = each(`{"a":1,"\u0061":2}`, `{"\ud800":1,"\udc00":2}`, `{"a":null,"a":1}`)
  expect parse(source) fails Refusal { code: :bad_record, .. }
}

test "a record that's passed on is one line, and has the fields that were matched" (text: Str) {
  quoted = json.quote(text)
  event = parse("\{{quoted}:\r\n{quoted}}")
  expect event.record.bytes.all(byte => byte >= ' ')
  var index = Index.new()
  condition = Condition { path: Path(text), test: :above(0) }
  index.put(FilterId { client: 0, name: "f" }, Filter { compared: [condition] })
  expect event.path_values(index)[Path(text)] == [:text(text)]
  expect parse(event.record).path_values(index) == event.path_values(index)
}

test "a field's number is refused just when it can't be read, whatever its length" {
  run = "9".repeat(each(1..=36))
  digits = each("", "-") + each(run, "0.{run}", "1.{run}", "{run}e990", "{run}E990")
  is_accepted = (parse("\{\"a\":{digits}}").record.size > 0) catch _ { false }
  expect is_accepted == (number.parse(digits) is not none)
}
