// The figures here are the ones that NOTES.md gives.
const load = Load { messages: 1000, filters: 10, input: 5000 }

test "a command needs room for its line, and then for the messages and the filters" {
  expect reserve_for(:line(100), load) == 100 * 32
  expect reserve_for(:event, load) == 1000 * 64 + 10 * 128
}

test "a filter needs an event's room, its tables', a margin and every connection's" {
  var growth = Growth.new()
  growth.add_table(:filter, 10)
  growth.add_table(:value, 3)
  connections = options.effective_max_connections() * (16 << 10)
  expect reserve_for(:filter(growth), load)
    == reserve_for(:event, load) + 10 * 128 + 3 * 128 + (5 << 20) + connections
}

test "unhandled input counts as at least 64 KiB, and twice over" {
  expect [0, 1, 70_000].map(size => input_memory(size)) == [0, 64 << 10, 70_000]
  expect input_reserve(load) == 10_000
}
