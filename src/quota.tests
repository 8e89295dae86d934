fn cost(size: Size, value_count: Size = 1) -> Cost { Cost { size, value_count } }

test "a client at its limit of filters can replace one, or remove one to add another" {
  var quota = Quota.new()
  for i in 0..10_000 { expect not quota.charge("f{i}", cost(5)) }
  expect quota.charge("more", cost(5)) fails Refusal { code: :over_quota, .. }
  expect quota.charge("f0", cost(6))
  expect quota.release("f1") and not quota.release("f1")
  expect not quota.charge("more", cost(5))
}

test "a replaced filter's bytes don't count against its replacement" {
  var quota = Quota.new()
  _ = quota.charge("a", cost(1 << 20))
  _ = quota.charge("b", cost(1 << 20))
  expect quota.charge("c", cost(1)) fails Refusal { code: :over_quota, .. }
  expect quota.charge("b", cost((1 << 20) + 1)) fails Refusal { code: :over_quota, .. }
  expect quota.charge("b", cost((1 << 20) - 1))
  expect not quota.charge("c", cost(1))
}

fn refusal_of(edit quota: Quota, name: Str, asked: Cost) -> Text {
  _ = quota.charge(name, asked) catch refusal { return refusal.detail }
  "accepted"
}

test "the limits on filters and on bytes come before the one on values" {
  var quota = Quota.new()
  for i in 0..10_000 { _ = quota.charge("f{i}", cost(200, 10)) }
  expect refusal_of(edit quota, "more", cost(1 << 20, 11)).ends_with(" 10000 filters")
  expect refusal_of(edit quota, "f0", cost(1 << 20, 11)).ends_with(" 2097152 bytes in all")
  expect refusal_of(edit quota, "f0", cost(200, 11)).ends_with(" 100000 values in all")
  expect refusal_of(edit quota, "f0", cost(200, 10)) == "accepted"
}
