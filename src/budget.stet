// The memory budget: when memory counts as short, and how much a client counts as holding.
//
// Filters and outboxes are shared state, which the listener's limits don't cover. So before a step
// that takes memory, `has_room` adds what the step could need to what's in use, and the total has
// to stay under 70% of the limit. A command gets `full` if it doesn't, and nobody is left to drop.
import server/config
import ./connection_limits { options }
import ./filter { max_filter_name_size }

// To read a command, this much memory has to be free for each byte of its line.
const memory_per_line_byte = 32

// Roughly what a queued message takes, besides its text.
const message_overhead = 64

// Roughly what the name of a filter that matched takes, besides its text.
const name_overhead = 64

// The runtime counts about 8 KB for each connection, and more once it has been busy. Most of that
// is kept for the next one when it ends.
const connection_overhead = 16 << 10

// Subscribing stops this many bytes before publishing would, so that filters alone can't stop
// events. It covers reading the longest event (2 MiB), the filter's own memory (1 MiB), and what
// the runtime still counts for a moment after it has been freed (2 MiB).
const filter_margin = 5 << 20

// The listener reads up to this much at once, and keeps the room while any of it is unhandled.
const read_size = 64 << 10

// Roughly the bytes that an entry takes in each of the index's tables.
pub table Entry | bytes: Size {
  filter        | 128  // In the tables of filters and their slots.
  compared_path | 384
  value         | 128  // One that an `=`, an `in` or a `!=` names.
  condition     | 32   // In the set of those that make one comparison.
  missing_path  | 128
  slot          | 24  // In a set of filters that have an `is missing`.
  outer_name    | 64
}

// The most that the index could grow by at once. A table that's full doubles, and one filter can do
// that to every table that it's added to.
pub type Growth { bytes: Int = 0 }

pub fn Growth.new() -> Growth { Growth {} }

// Allows for the doubling of a table that now has `count` entries.
pub fn Growth.add_table(edit self, entry: Entry, count: Size) {
  @bytes = @bytes.saturating_add(Int(count).saturating_mul(entry.bytes))
}

// What the broker holds for all of its clients. `input` is the sum of their `input_memory`.
pub data Load { messages: Size, filters: Size, input: Int }

// What the memory is wanted for. If there's no room for `:nothing`, there's none for any command.
pub type Need = nothing | read_ahead | line(size: Size) | event | filter(Growth)

pub fn has_room(need: Need, load: Load) -> Bool {
  config.has_memory_for_growth(reserve_for(need, load).saturating_add(input_reserve(load)))
}

fn reserve_for(need: Need, load: Load) -> Int {
  match need {
    :nothing => 0

    // Reading ahead leaves as much again free, so that it doesn't itself make memory short.
    :read_ahead => input_reserve(load)
    :line(size) => size * memory_per_line_byte
    :event => event_reserve(load)
    :filter(growth) => growth.bytes
      .saturating_add(filter_margin)
      .saturating_add(event_reserve(load))
      .saturating_add(connections_reserve())
  }
}

// The runtime doesn't count the input that connections hold. A buffer can be twice that size.
fn input_reserve(load: Load) -> Int { load.input.saturating_mul(2) }

// An event could double every queue that's full, and queue the name of every filter.
fn event_reserve(load: Load) -> Int {
  names = Int(load.filters).saturating_mul(name_overhead + max_filter_name_size)
  names.saturating_add(load.messages * message_overhead)
}

// Filters leave room for as many connections as there could be, which would otherwise take the room
// that's kept for events.
fn connections_reserve() -> Int {
  options.effective_max_connections().saturating_mul(connection_overhead)
}

// What a client counts as holding in its queue. A record that's shared counts in full.
pub fn queue_memory(line_bytes: Int, messages: Size) -> i128 {
  i128(line_bytes) + messages * message_overhead
}

// What a client counts as holding in input, with this many bytes of it unhandled.
pub fn input_memory(unhandled: Size) -> Size {
  if unhandled == 0 { 0 } else { max(unhandled, read_size) }
}
