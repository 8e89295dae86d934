// What one client has yet to be sent. Replies and events share a queue, so the client sees them in
// the order that they happened.

// Output is taken in pieces of about this many bytes.
const batch_size = 64 << 10

// One client's copy of an event. `names` are its filters that matched. All copies share the record.
pub data Delivery { number: Size, names: List<Text>, record: Frozen<Text> }

pub type Message = reply(Text) | event(Delivery)

pub type Outbox { pub readonly messages: Deque<Message> = Deque() }

// The lines of `count` messages.
pub data Batch { text: Text, count: Size }

pub fn Outbox.new() -> Outbox { Outbox {} }

pub fn Outbox.push(edit self, take message: Message) { @messages.push_back(message) }

// Removes the oldest messages. It takes at least one, if there are any.
pub fn Outbox.take_batch(edit self) -> Batch {
  var batch = Batch { text: "", count: 0 }
  while batch.text.size < batch_size and @messages.pop_front() is some(message) {
    message.write_line(edit batch.text)
    batch.count += 1
  }

  batch
}

fn Message.write_line(self, edit text: Text) {
  match self {
    :reply(line) => text.add(line)
    :event(it) => text.add("event {it.number} {it.names.sorted().join(",")} {it.record.value}\n")
  }
}
