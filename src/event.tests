test "a record is passed on without its white space, and with its numbers as written" {
  expect parse("\{ \"a\" :\r1.50, \"b\": [1e2, null] }").record == `{"a":1.50,"b":[1e2,null]}`
}

test "a record is one JSON object, which names each field once" {
  source = each("", "[]", "5", `{"a":1`, `{"a":1} {}`, `{"a":1,"a":2}`, `{"a":NaN}`)
  expect parse(source) fails Refusal { code: :bad_record, .. }
}
