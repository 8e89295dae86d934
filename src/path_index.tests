import ./samples { SmallTest, SmallValue, SmallValues }

// Indexes each test as the only condition of the filter in its own slot.
fn index_of(tests: [Test]) -> PathIndex {
  var index = PathIndex.new()
  for slot, test in tests { index.add_test(test, ConditionId { slot, position: 0 }) }
  index
}

// Returns the slots of the tests that hold for the values, and the number of comparisons.
fn look_up(tests: [Test], values: [Value]) -> (List<Size>, Int) {
  var tally = Tally.new(List.filled(tests.size, u16(1)))
  comparisons = index_of(tests).count_satisfied(values, edit tally)
  (tally.matched.sorted(), comparisons)
}

test "the index finds the tests that a value passes" (small: [SmallTest], value: SmallValue) {
  tests = small.map(test => test.real())
  passed =
    List.filled_by(tests.size, slot => slot).filter(slot => tests[slot].accepts(value.real()))
  expect look_up(tests, [value.real()]).0 == passed
}

test "a comparison that many filters share is made once" {
  (slots, comparisons) = look_up(List.filled(1000, Test.above(500)), [:number(600)])
  expect slots.size == 1000 and comparisons == 1
}

test "one lookup settles any number of equalities" {
  tests = List.filled_by(1000, i => Test.one_of(Set.of([Value.text("{i}"), Value.number(i)])))
  expect look_up(tests, [:text("7")]) == ([7], 1)
  expect look_up(tests, [:text("none")]) == ([], 1)
}

test "bounds are tried up to the first that fails, and only on a number" {
  expect look_up(List.filled_by(1000, i => Test.above(i)), [:number(3)]) == ([0, 1, 2], 4)
  expect look_up(List.filled_by(1000, i => Test.below(i)), [:number(997)]) == ([998, 999], 3)
  expect look_up(List.filled_by(1000, i => Test.above(i)), [:text("3")]) == ([], 0)
}

test "a comparison goes with its last user" (test: SmallTest) {
  var index = index_of([test.real(), test.real()])
  for slot in 0..2 {
    expect not index.is_empty()
    index.remove_test(test.real(), ConditionId { slot, position: 0 })
  }

  expect index.is_empty()
}

test "the index finds the tests that hold for several values" (
  small: [SmallTest],
  items: SmallValues,
) {
  tests = small.map(test => test.real())
  values = items.real()
  held = List.filled_by(tests.size, slot => slot).filter(slot => tests[slot].holds(values))
  expect look_up(tests, values).0 == held
  expect look_up(tests, values.reversed() + values) == look_up(tests, values)
}

test "each distinct value takes a lookup, and other comparisons are made once" {
  values: List<Value> = [:number(3), :number(1), :number(3), :number(2)]
  expect look_up([:one_of(Set.of(values))], values) == ([0], 3)
  expect look_up([:not_equal(:number(2)), :not_equal(:number(4))], values) == ([1], 2)
  expect look_up(List.filled_by(1000, i => Test.above(i)), values) == ([0, 1, 2], 4)
  expect look_up(List.filled_by(4, i => Test.below(i)), values) == ([2, 3], 3)
}
