import ./samples { SmallTest }
import ./syntax

fn contradicted(source: Str) -> Text? { find(syntax.parse(source).filter)?.quoted() }

test "a filter that no value could satisfy is found out" {
  source = each(
    "a > 5 and a < 3",
    "a > 5 and a <= 5",
    "a >= 5 and a <= 5 and a != 5.0",
    "a = 1 and a = 2",
    "a in (1, 2) and a not in (2, 1)",
    "a in (1, 2) and a in (2, 3) and a in (1, 3)",
    "a in (1, 9) and a > 1 and a < 9",
    "a != true and a != false",
    `a = "600" and a > 500`,
    `a != "x" and a != 1`,
    "a > 9.999999999999999999999999999999999e999",
    "a < -9.999999999999999999999999999999999e999",
  )
  expect contradicted(source) == `"a"`
}

test "a filter that leaves one value is accepted" {
  source = each(
    "a >= 5 and a <= 5",
    "a > 5 and a < 6",
    "a in (1, 2) and a != 1",
    `a in (1, "x") and a != "y"`,
    "a != true and a != true",
    `a not in ("", "+", "++")`,
    "a != -9.999999999999999999999999999999999e999",
    "a > 5 and b < 3",
  )
  expect contradicted(source) is none
}

test "the field that's named is the one at fault" {
  expect contradicted("a > 1 and b = 1 and a < 9 and b = 2") == `"b"`
}

test "trying candidates agrees with trying every value" (first: SmallTest, rest: [SmallTest?; 4]) {
  tests = ([first] + rest.filter_map(test => test)).map(test => test.real())

  // These go one past the samples' values, and those further out would pass the same tests.
  var values: List<Value> = [:boolean(false), :boolean(true)]
  for n in -3..=3 { values.extend([:number(n), :text("{n}")]) }
  expect can_pass(tests) == values.any(value => tests.all(test => test.accepts(value)))
}

test "a list's items can differ, but each has to pass every `!=`" {
  accepted = each(
    "a[] > 5 and a[] < 1",
    `a[] = 1 and a[] = "x"`,
    "a[].b = 1 and a[].b = 2",
    "a[] in (1, 2) and a[] in (2, 3) and a[] != 2",
    "a[] >= 5 and a[] <= 5 and a[] != 5",
    "a[] = 1 and a[][] != 1",
  )
  expect contradicted(accepted) is none

  refused = each(
    "a[] = 1 and a[] != 1",
    `a[] > 1 and a[] != "x"`,
    `a[] != 1 and a[] != "x"`,
    "a[] not in (true, false)",
    `a[] = 3 and a[] in (1, "x") and a[] != 1`,
    "a[] = 1 and a[] > 9.999999999999999999999999999999999e999",
  )
  expect contradicted(refused) == `"a"[]`
}

test "trying candidates agrees with trying the fullest list" (
  first: SmallTest,
  rest: [SmallTest?; 4],
) {
  tests = ([first] + rest.filter_map(test => test)).map(test => test.real())
  var values: List<Value> = [:boolean(false), :boolean(true)]
  for n in -3..=3 { values.extend([:number(n), :text("{n}")]) }
  for test in tests {
    if test is :not_equal(_) { values.retain(value => test.accepts(value)) }
  }

  expect can_pass_apart(tests) == tests.all(test => test.holds(values))
}

test "a place can't be two of a value, an object and a list" {
  place = each(`"a"`, `""`, `"a"."b"`, `"a".""`)
  (one, other) = each(("", ".x"), ("", "[]"), (".x.y", "[][]"), (`.""`, ""), ("[].x", ".x"))
  expect contradicted("{place}{one} = 1 and z.z = 1 and {place}{other} != 2") == place
}

test "places that differ, or are inside a list, can be different things" {
  source = each(
    "a = 1 and ab.c = 1",
    "a.b = 1 and a.bc[] = 1 and a.c.b = 1",
    `a = 1 and "a.b" = 1 and "a[]" = 1`,
    "a[] != 1 and a[].b = 1 and a[][] = 1",
    "a.b[].c = 1 and a.b[].c.d = 1 and a.b[].c[] = 1",
  )
  expect contradicted(source) is none
}

test "a path can't be both missing and compared" {
  path = each(`"a"`, `"a"."b"`, `"a"[]`, `"a"[]."b"`)
  comparison = each("= 1", "!= 1", "> 1", "<= 1", "in (1, 2)", "not in (1, 2)")
  expect contradicted("z is missing and {path} is missing and {path} {comparison}") == path
  expect contradicted("{path} {comparison} and z = 1 and {path} is missing") == path
}

test "`is missing` asks for no shape, so it clashes with no other path" {
  paths = ["a", "a.b", "a.b.c", "a[]", "a[].b", "a[][]"]
  (one, other) = (each(paths), each(paths))
  expect contradicted("{one} is missing and {other} is missing") is none
  expect (contradicted("{one} is missing and {other} = 1") is none) == (one != other)
}
