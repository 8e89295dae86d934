test "a client at its limit of filters can replace one, or remove one to add another" {
  var quota = Quota.new()
  for i in 0..10_000 { expect not quota.reserve("f{i}", 5) }
  expect quota.reserve("more", 5) fails Refusal { code: :over_quota, .. }
  expect quota.reserve("f0", 6)
  expect quota.release("f1") and not quota.release("f1")
  expect not quota.reserve("more", 5)
}

test "a replaced filter's bytes don't count against its replacement" {
  var quota = Quota.new()
  _ = quota.reserve("a", 1 << 20)
  _ = quota.reserve("b", 1 << 20)
  expect quota.reserve("c", 1) fails Refusal { code: :over_quota, .. }
  expect quota.reserve("b", (1 << 20) + 1) fails Refusal { code: :over_quota, .. }
  expect quota.reserve("b", (1 << 20) - 1)
  expect not quota.reserve("c", 1)
}
