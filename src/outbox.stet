// What one client has yet to be sent. Replies and events share a queue, so the client sees them in
// the order that they happened.
import ./budget

// Output is taken in pieces of about this many bytes.
const batch_size = 64 << 10

// A client with this many bytes of lines waiting is sent no more events.
const max_backlog = 16 << 20

// One client's copy of an event. Its names are kept as they'll be sent, since a list of them would
// take many times the memory of its line.
pub type Delivery {
  pub readonly number: Size,
  pub readonly names: ProofOnly<List<Text>>,  // The client's filters that matched.
  pub readonly record: Frozen<Text>,          // All copies share this.
  head: Text,                                 // The line, up to the record.
}
  claim @head == "event {@number} {@names.sorted().join(",")} "

pub type Message = reply(Text) | event(Delivery)

pub type Outbox {
  pub readonly messages: Deque<Message> = Deque(),
  pub readonly backlog: Int = 0,            // The bytes in the messages' lines.
  pub readonly first_missed: Size? = none,  // The first event for which there was no room.
  longest: Size = 0,                        // The most messages since the queue was last shrunk.
}
  claim @backlog == size_of_lines(@messages.items())

// The lines of `count` messages.
pub data Batch { text: Text, count: Size }

pub fn Outbox.new() -> Outbox {
  claim result.messages.is_empty() and result.has_room()

  Outbox {}
}

// Replies need no limit, since a client's next line isn't read until they've been sent.
pub fn Outbox.reply(edit self, take line: Text) {
  claim @messages.items() == (old @messages).items() + [:reply(old line)]
  claim @first_missed == old @first_missed

  @push(:reply(line))
}

// By README.md, a client is only too slow once 16 MiB of lines is waiting for it.
pub spec fn Outbox.has_room(self) -> Bool {
  @first_missed is none and size_of_lines(@messages.items()) < 16 * 1024 * 1024
}

spec fn size_of_lines(messages: [Message]) -> Int { messages.sum(message => line_of(message).size) }

// Returns whether the event was queued. Once one has been missed so are all the rest, so that what
// the client does receive has no gaps.
pub fn Outbox.offer(edit self, number: Size, names: [Text], record: Frozen<Text>) -> Bool {
  claim result == (old self).has_room()
  claim if result {
    @messages.items().last() is some(:event(delivery))
      and @messages.items() == (old @messages).items() + [:event(delivery)]
      and delivery.number == number
      and delivery.names == names
      and delivery.record.value == record.value
      and @first_missed is none
  }

  claim if not result {
    identical(@messages, old @messages) and @first_missed == ((old @first_missed) else number)
  }

  if @first_missed is none and @backlog >= max_backlog { @first_missed = number }
  if @first_missed is not none { return false }
  head = "event {number} {names.sorted().join(",")} "
  @push(:event(Delivery { number, names: proof_only(names), record, head }))
  true
}

// Roughly the memory that the messages take.
pub fn Outbox.memory(self) -> i128 { budget.queue_memory(@backlog, @messages.size) }

fn Outbox.push(edit self, take message: Message) {
  @backlog = @backlog.checked_add(message.line_size()) else panic("an outbox is held in memory")
  @messages.push_back(message)
  @longest = max(@longest, @messages.size)
}

// True if the batch is the lines of the oldest messages, and the rest are left. It has to have at
// least one, if there were any.
pub spec fn is_taken(batch: Batch, before: Outbox, after: Outbox) -> Bool {
  batch.count <= before.messages.size
    and (batch.count > 0 or before.messages.is_empty())
    and batch.text == before.messages.items()[..batch.count].flat_map(message => line_of(message))
    and after.messages.items() == before.messages.items()[batch.count..]
    and after.first_missed == before.first_missed
}

// A message as the protocol spells it.
spec fn line_of(message: Message) -> [u8] {
  match message {
    :reply(line) => line
    :event(it) => "event {it.number} {it.names.sorted().join(",")} {it.record.value}\n"
  }
}

pub fn Outbox.take_batch(edit self) -> Batch {
  claim is_taken(result, old self, self)

  var batch = Batch { text: "", count: 0 }
  while batch.text.size < batch_size and @messages.pop_front() is some(message) {
    @backlog -= message.line_size()
    message.write_line(edit batch.text)
    batch.count += 1
  }

  // Even a short queue gives its memory back, or many could keep the broker short of it for good.
  if @messages.size <= @longest / 4 {
    @messages.shrink_to_fit()
    @longest = @messages.size
  }

  batch
}

fn Message.line_size(self) -> Int {
  claim result == line_of(self).size

  match self {
    :reply(line) => line.size
    :event(it) => it.head.size + it.record.value.size + 1
  }
}

fn Message.write_line(self, edit text: Text) {
  claim text == old text + line_of(self)

  match self {
    :reply(line) => text.add(line)
    :event(it) => text.add("{it.head}{it.record.value}\n")
  }
}
