const large_record = "x".repeat(1 << 20)

fn Outbox.offer_large(edit self, number: Size) -> Bool {
  @offer(number, ["f"], Frozen.of(copy large_record))
}

test "messages leave in the order that they came" {
  var outbox = Outbox.new()
  expect outbox.offer(7, ["b", "a"], Frozen.of("\{}"))
  outbox.reply("ok\n")
  expect outbox.take_batch() == Batch { text: "event 7 a,b \{}\nok\n", count: 2 }
  expect outbox.take_batch().count == 0
}

test "a client that keeps up can be sent any amount" {
  var outbox = Outbox.new()
  for number in 1..=40 {
    expect outbox.offer_large(number)
    expect outbox.take_batch().count == 1
  }

  expect outbox.backlog == 0
}

test "after one event is missed, no more are queued even when there's room" {
  var outbox = Outbox.new()
  for number in 1..=16 { expect outbox.offer_large(number) }
  expect not outbox.offer_large(17)
  for _ in 1..=16 { expect outbox.take_batch().count == 1 }
  expect not outbox.offer_large(18)
  expect outbox.first_missed == 17 and outbox.messages.is_empty()
}
