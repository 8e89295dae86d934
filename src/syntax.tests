import ./event
import ./samples { index_with }

fn matches(source: Str, record: Str) -> Bool {
  parse(source).filter.matches(event.parse(record).path_values(index_with(source)))
}

fn error_in(source: Str) -> Text {
  _ = parse(source) catch refusal {
    expect refusal.code == :bad_filter
    return refusal.detail
  }

  "accepted"
}

test "a record has to satisfy every condition" {
  source = `amount > 500 and region in ("eu", "uk", "us")`
  expect matches(source, `{"amount":500.01,"region":"uk","other":1}`)
  expect not matches(source, `{"amount":500,"region":"uk"}`)
  expect not matches(source, `{"amount":600,"region":"UK"}`)
}

fn matches_around_5(source: Str) -> List<Bool> {
  ["4.999", "5.0", "5.001"].map(amount => matches(source, "\{\"a\":{amount}}"))
}

test "each operator treats its own value and its neighbors rightly" {
  expect matches_around_5("a = 5") == [false, true, false]
  expect matches_around_5("a != 5") == [true, false, true]
  expect matches_around_5("a < 5") == [true, false, false]
  expect matches_around_5("a <= 5") == [true, true, false]
  expect matches_around_5("a > 5") == [false, false, true]
  expect matches_around_5("a>=5") == [false, true, true]
  expect matches_around_5("a in (5, 5001e-3, 5)") == [false, true, true]
  expect matches_around_5("a not in(5,4.999)") == [false, false, true]
}

test "neither a missing field nor a value of another type satisfies a comparison" {
  source = each("a = 5", "a != 6", "a < 6", "a <= 6", "a > 4", "a >= 4", "a in (5)", "a not in (6)")
  expect matches(source, `{"a":5}`)
  expect not matches(source, each(`{}`, `{"A":5}`, `{"a":null}`, `{"a":"5"}`, `{"a":true}`))
}

test "texts and booleans are only equal or unequal to their own kind" {
  expect matches(`a = "5" and b = true and c != false`, `{"a":"5","b":true,"c":true}`)
  expect not matches(`a = "5"`, each(`{"a":5}`, `{"a":"5.0"}`))
  expect not matches(each(`a != "x"`, "a = true", "a != false"), `{"a":1}`)
}

test "names and texts are quoted as in JSON" {
  expect matches(`"ship to" = "a \"b\" and \\"`, `{"ship to":"a \"b\" and \\"}`)
  expect matches(`"" = "\u00e9"`, `{"":"é"}`)
  expect matches("and = 1 and not not in (2) and in in (3)", `{"and":1,"not":1,"in":3}`)
}

test "a mistake is reported with its column" {
  expect error_in("") == "at column 1, expected a field's name"
  expect error_in("a = 1 and") == "at column 10, expected a field's name"
  expect error_in("a = 1 or b = 2") == "at column 7, expected `and`"
  expect error_in("a-b = 1") == "at column 2, expected =, !=, <, <=, >, >=, `in` or `not in`"
  expect error_in("a not (1)") == "at column 7, expected `in`"
  expect error_in(`a > "500"`) == "at column 5, only numbers have an order"
  expect error_in("a <= true") == "at column 6, only numbers have an order"
  expect error_in(`a = "\q"`) == "at column 5, isn't a JSON string"
  expect error_in("a = 5x").starts_with("at column 5, expected a number of at most 34 digits")
  expect error_in(each("a = eu", "a = null", "a = truer")).starts_with("at column 5, expected a n")
  expect error_in(each("a in ()", "a in (1,)", "a in (1", `a = "x`, `a = "x\`)) != "accepted"
}

test "a filter can have 1000 values, and a field's name 256 bytes" {
  values = List.filled_by(1000, i => "{i}").join(",")
  expect parse("a not in ({values})").filter.compared.size == 1000
  expect error_in("b = 1 and a in ({values})").ends_with("a filter can have 1000 values")
  expect error_in("{"a".repeat(256)} = 1") == "accepted"
  expect error_in("{"a".repeat(257)} = 1") == "at column 1, a field's name can have 256 bytes"
}

test "a damaged filter is read or refused in one line" (at: u8, inserted: Str, cut: u8) {
  source = `a >= -1.5e3 and "b\"c" not in ("x", true) and d != 2`
  start = Int(at) % source.size
  end = min(start + Int(cut) % 4, source.size)
  expect error_in("{source[..start]}{inserted}{source[end..]}").bytes.all(byte => byte >= ' ')
}

test "texts are compared byte for byte, and half a surrogate pair is U+FFFD on both sides" {
  expect not matches(`a = "\u00e9"`, `{"a":"e\u0301"}`)
  expect matches(`a = "\ud83d\ude00"`, `{"a":"😀"}`)
  expect matches("a = {each(`"\ud800"`, `"\ufffd"`)}", each(`{"a":"\udc00"}`, `{"a":"\ufffd"}`))
}

test "neither a filter nor a record rounds its numbers" {
  nearly_one = "0.{"9".repeat(34)}"
  expect matches("a < 1", "\{\"a\":{nearly_one}}") and matches("a > {nearly_one}", `{"a":1}`)
  expect not matches("a = 9007199254740993", `{"a":9007199254740992}`)
  expect matches("a > 0 and b > 1e998", `{"a":1e-999,"b":1e999}`)
  expect error_in("a > {nearly_one}9") != "accepted"
}

test "a dot goes to an object's member, and reaches nothing in anything else" {
  source = each("a.b = 1", `"a".b = 1`, `a."\u0062"=1`, "a.b != 2")
  expect matches(source, `{"b":2,"a":{"a":{"b":2},"b":1,"c":2}}`)
  expect not matches(
    source,
    each(`{"a":1}`, `{"a.b":1}`, `{"ab":1}`, `{"a":[{"b":1}]}`, `{"a":{"b":[1]}}`, `{"a":null}`),
  )
}

test "a name in a path can be empty, a number or a keyword" {
  expect matches(
    `""."" = 1 and a.0 = 2 and in.not in (3)`,
    `{"":{"":1},"a":{"0":2},"in":{"not":3}}`,
  )
  expect not matches(`a."" = 1`, `{"a":1}`) and not matches("a.0 = 1", `{"a":[1]}`)
}

test "a nested number that's beyond the limits is missing" {
  expect not matches(each("a.b > 1", "a.b != 1"), `{"a":{"b":1e2000}}`)
}

test "each dot is between two names, with no spaces" {
  expect error_in(each("a. = 1", "a..b = 1", "a. b = 1", `a. "b" = 1`))
    == "at column 3, expected a field's name"
  expect error_in(each("a .b = 1", ".a = 1", `"a""b" = 1`)) != "accepted"
}

test "a path can have 16 steps, and 256 bytes of names" {
  too_long = "at column 1, a path can have 16 steps, and 256 bytes of names"
  name = "\"{`\u0001`.repeat(16)}\""
  longest = List.filled(16, name).join(".")
  expect matches("{longest} = 1", "{"\{{name}:".repeat(16)}1{"}".repeat(16)}")
  expect error_in("a{".a".repeat(16)} = 1") == too_long
  expect error_in("{"a".repeat(128)}.\"{"é".repeat(64)}\" = 1") == "accepted"
  expect error_in("{"a".repeat(129)}.\"{"é".repeat(64)}\" = 1") == too_long
}

test "`[]` goes to every item of a list, and reaches nothing in anything else" {
  expect matches("a[].b[][] = 1", `{"a":[1,{"b":[[2]]},{"b":[[],3,[4,1]]}]}`)
  expect not matches(
    each("a[] = 1", "a[] != 2"),
    each(`{"a":1}`, `{"a":[]}`, `{"a":[[1]]}`, `{"a":{"":1}}`, `{"a":{"[]":1}}`, `{"a[]":1}`),
  )
}

test "`!=` needs every value, and other conditions need one" {
  record = `{"a":[3,null,1e2000,{},["x"],7]}`
  expect matches(
    each("a[] != 5", "a[]not in (1, 2)", "a[] > 6 and a[] < 4", "a[]in (7, 8)"),
    record,
  )
  expect not matches(each("a[] != 7", "a[] not in (1, 3)", "a[] > 7", "a[] < 3", "a[] = 5"), record)
  expect not matches(each("a[] != 5", `a[] != "x"`), `{"a":[3,"y"]}`)
}

test "each `[]` is a step, and holds nothing" {
  expect matches("a{"[]".repeat(15)} = 1", "\{\"a\":{"[".repeat(15)}1{"]".repeat(15)}}")
  expect error_in("a{"[]".repeat(16)} = 1").starts_with("at column 1, a path can have 16 steps")
  expect error_in(each("a [] = 1", "a[] [] = 1", "a[] .b = 1", "a.[] = 1", "a[ = 1")) != "accepted"
}

test "a path is quoted in a way that reads back the same" {
  path = parse(`items[][]."a.\"b[]\n".""[].0 = 1`).filter.compared[0].path
  expect path.quoted() == `"items"[][]."a.\"b[]\n".""[]."0"`
  expect parse("{path.quoted()} = 1").filter.compared[0].path == path
}

test "`is missing` is two words, spaced as `not in` is" {
  source = each(
    "a[] is missing",
    "a[]is missing",
    "a[] \t is \t missing ",
    `"b"is missing and a[]is missing`,
  )
  expect matches(source, `{"a":1}`) and not matches(source, `{"a":[1]}`)
  expect error_in(each("a is null", "a is not missing", `a is "missing"`, "a is missingand b = 1"))
    == "at column 6, expected `missing`"
  expect error_in(each("a IS missing", "ais missing", "is missing", "a = missing")) != "accepted"
}

test "each `is missing` that's written counts as a value" {
  most = List.filled(1000, "a is missing").join(" and ")
  expect parse(most).value_count == 1000
  expect error_in("{most} and {each("a is missing", "b = 1")}")
    .ends_with("a filter can have 1000 values")
}

test "a value at the end of the longest path isn't missing" {
  name = "x".repeat(16)
  source = "{List.filled(16, name).join(".")} is missing"
  leaf = each("0", "null")
  expect matches(source, "{"\{\"{name}\":".repeat(16)}{leaf}{"}".repeat(16)}") == (leaf == "null")
}
