// The state that all connections share. It's edited in place, and each call of `Hub` runs to its
// end before the next begins.
import tasks
import ./budget { Growth, Load }
import ./contradiction { ConsistentFilter, is_consistent }
import ./event { Event }
import ./index { ClientId, FilterId, Index }
import ./outbox { Batch, Message, Outbox, is_taken }
import ./quota { Cost, Quota }
import ./refusal { Refusal }
import ./value { PathValues }

const output_added = tasks.Notify.new()
const client_dropped = tasks.Notify.new()

pub shared port Hub = Broker {
  join,
  leave,
  subscribe,
  unsubscribe,
  unsubscribe_all,
  publish,
  reply,
  has_filters,
  waiting_count,
  first_missed,
  mark_ending,
  is_ending,
  load,
  growth_for,
  take_output,
  fall_behind,
  catch_up,
  release_input,
  make_room,
  is_dropped,
}

type Client {
  quota: Quota = Quota.new(),
  outbox: Outbox = Outbox.new(),
  stuck_size: Size = 0,  // The size of the batch that its connection won't take, if there is one.
  // The most input that it has had waiting while behind, until that's handled.
  input_size: Size = 0,
  is_marked_ending: Bool = false,
}

fn Client.is_behind(self) -> Bool { @stuck_size > 0 }

// The memory that the client would give back by reading.
fn Client.held(self) -> i128 { @outbox.memory() + @stuck_size + @input_size }

pub type Broker {
  clients: Map<ClientId, Client> = Map(),
  index: Index = Index.new(),
  next_client: ClientId = 0,
  event_count: Size = 0,
  queued: Size = 0,  // The number of messages in all of the outboxes.
  input_total: Int = 0,
  dropped: Set<ClientId> = Set(),  // Those dropped to make room, until their connections end.
}
  claim @queued == queued_count(@clients)
  claim @input_total == input_count(@clients)
  // The index has the filters of the clients that are connected, and no others.
  claim every id: FilterId {
    @index.filters.has(id)
      == (@clients.get(id.client) is some(client) and client.quota.costs.has(id.name))
  }
  claim every id: FilterId {
    if @index.filters.get(id) is some(filter) { is_consistent(filter) }
  }
  claim every id, _ in @clients { id < @next_client }
  // A client's queued events are in order, with none twice and none that's yet to be published. So
  // a reply that's queued now is behind its events up to `event_count`, and ahead of the rest.
  claim every _, client in @clients { is_in_order(client.outbox.messages.items(), @event_count) }
  // Whatever is called, a client's messages stay queued, in order, until it takes them, leaves or
  // is dropped.
  claim every method except [take_output, leave, make_room] {
    every id, before in old @clients {
      @clients.get(id) is some(after)
        and before.outbox.messages.items().is_prefix_of(after.outbox.messages.items())
    }
  }
  // Nothing that anyone else does can make a client count as behind, and so liable to be dropped.
  claim every method except [fall_behind] {
    every id, after in @clients {
      if after.is_behind() {
        (old @clients).get(id) is some(before) and before.is_behind()
      }
    }
  }
  // A quota is only used up by subscribing.
  claim every method except [subscribe, unsubscribe, unsubscribe_all] {
    every id, before in old @clients {
      if @clients.get(id) is some(after) { identical(after.quota, before.quota) }
    }
  }
  // Only publishing numbers an event or marks a client, and no mark is ever cleared or moved.
  claim every method except [publish] {
    @event_count == old @event_count and every id, before in old @clients {
      if @clients.get(id) is some(after) { after.outbox.first_missed == before.outbox.first_missed }
    }
  }
  claim every method {
    every id, before in old @clients {
      if @clients.get(id) is some(after) and before.outbox.first_missed is not none {
        after.outbox.first_missed == before.outbox.first_missed
      }
    }
  }

// What a publisher is told about its event.
pub data Receipt { number: Size, subscribers: Size, comparisons: Int }

pub fn Broker.new() -> Broker { Broker {} }

// This is woken when a message is queued for the client.
pub fn output_signal(id: ClientId) -> tasks.Notify { output_added.derive(id) }

// This is woken when the client is dropped to make room.
pub fn drop_signal(id: ClientId) -> tasks.Notify { client_dropped.derive(id) }

pub fn Broker.join(edit self) -> ClientId {
  claim not (old @clients).has(result)
  claim @clients.get(result) is some(client)
    and client.outbox.messages.is_empty()
    and client.outbox.has_room()
    and client.quota.costs.is_empty()
  claim identical(@index, old @index) and @has_same_clients_except(old self, result)

  id = @next_client
  @next_client += 1
  @clients[id] = Client {}
  id
}

// A connection's cleanup runs again if it's interrupted, so a client may leave twice.
pub fn Broker.leave(edit self, id: ClientId) {
  claim not @clients.has(id) and @has_same_clients_except(old self, id)
  claim @has_removed_filters(old self, id)

  @dropped.swap_remove(id)
  if not @clients.has(id) { return }
  @unsubscribe_all(id)
  @release_input(id)
  @queued -= @waiting_count(id)
  @clients.swap_remove(id)
}

// No more events are queued for the client after this. It gets no reply.
pub fn Broker.unsubscribe_all(edit self, id: ClientId) {
  claim @has_removed_filters(old self, id) and @has_same_clients_except(old self, id)
  claim (old @clients).get(id) is some(before)
    and @clients.get(id) is some(after)
    and identical(after.outbox, before.outbox)

  edit client = @clients.get(id) else not_connected()
  removed = replace(edit client.quota, Quota.new())
  for name, _ in removed.costs {
    invariant every filter: FilterId {
      if filter.client == id {
        @index.filters.has(filter) == _rest.has(filter.name)
      } else {
        identical(@index.filters.get(filter), (old @index).filters.get(filter))
      }
    }

    @index.remove(FilterId { client: id, name })
  }
}

// The reply is queued in the same step as the change. So the events ahead of it in the outbox were
// matched before the change, and those behind it after.
pub fn Broker.subscribe(
  edit self,
  id: ClientId,
  name: Str,
  take checked: ConsistentFilter,
  cost: Cost,
) fails Refusal {
  // A filter is accepted exactly when it's within the client's quota, and is charged at its cost.
  claim (old @clients).get(id) is some(client) and succeeds == client.quota.allows(name, cost)
  claim if succeeds { @has_charged(old self, id, name, cost) }

  // One call replaces the whole filter, or changes nothing. No other filter is touched.
  claim if succeeds {
    identical(@index.filters.get(FilterId { client: id, name }), some((old checked).filter))
  }

  claim if fails { identical(self, old self) }
  claim every other: FilterId {
    other == FilterId { client: id, name } or @has_same_filter(old self, other)
  }

  claim if succeeds {
    if (old @index).filters.has(FilterId { client: id, name }) {
      @has_replied(old self, id, "ok replaced {name} after={@event_count}\n")
    } else {
      @has_replied(old self, id, "ok subscribed {name} after={@event_count}\n")
    }
  }

  edit client = @clients.get(id) else not_connected()
  outcome = if client.quota.charge(name, cost) { "replaced" } else { "subscribed" }
  @index.put(FilterId { client: id, name }, checked.into_filter())
  client.outbox.reply("ok {outcome} {name} after={@event_count}\n")
  @queued += 1
}

pub fn Broker.unsubscribe(edit self, id: ClientId, name: Str) fails Refusal {
  claim succeeds == (old @index).filters.has(FilterId { client: id, name })
  claim not @index.filters.has(FilterId { client: id, name })
  claim @has_charged(old self, id, name, none)
  claim if fails { identical(self, old self) }
  claim every other: FilterId {
    other == FilterId { client: id, name } or @has_same_filter(old self, other)
  }

  claim if succeeds {
    @has_replied(old self, id, "ok unsubscribed {name} after={@event_count}\n")
  }

  edit client = @clients.get(id) else not_connected()
  if not client.quota.release(name) {
    fail Refusal { code: :no_such_filter, detail: "this connection has no filter named {name}" }
  }

  @index.remove(FilterId { client: id, name })
  client.outbox.reply("ok unsubscribed {name} after={@event_count}\n")
  @queued += 1
}

// Numbers the event, from 1, and queues one copy for each client with a filter that it matches.
pub fn Broker.publish(edit self, event: Event) -> Receipt {
  spec values = event.path_values(old @index)
  claim result.number == @event_count and @event_count == old @event_count + 1
  claim identical(@index, old @index)
  claim every id, before in old @clients {
    @clients.get(id) is some(after)
      and is_served(@index, id, event, values, @event_count, before.outbox, after.outbox)
  }

  // Each client got one copy or none, so this is the number that got one.
  claim result.subscribers == queued_count(@clients) - queued_count(old @clients)
  claim result.comparisons == @index.tests_for(values)

  @event_count += 1
  found = @index.find(event.path_values(@index))
  record = Frozen.of(event.record)
  var subscribers: Size = 0
  recipients = names_by_client(found.matches)
  for id, names in recipients {
    invariant identical(@index, old @index)
      and @event_count == old @event_count + 1
      and @next_client == old @next_client
    invariant @input_total == input_count(@clients)
    invariant @queued == queued_count(@clients) and @queued == old @queued + subscribers
    invariant every other: ClientId { @clients.has(other) == (old @clients).has(other) }
    invariant every other, before in old @clients {
      @clients.get(other) is some(after)
        and identical(after.quota, before.quota)
        and if recipients.has(other) and not _rest.has(other) {
          is_served(@index, other, event, values, @event_count, before.outbox, after.outbox)
        } else {
          identical(after.outbox, before.outbox)
        }
    }

    edit client = @clients.get(id) else not_connected()
    if client.outbox.offer(@event_count, names, record) {
      subscribers += 1
      @queued += 1
    }

    output_signal(id).wake_all()
  }

  Receipt { number: @event_count, subscribers, comparisons: found.comparisons }
}

// What publishing an event has to do to a client's outbox. It's written without the index's help,
// by checking each of the client's filters against the event's values.
spec fn is_served(
  index: Index,
  client: ClientId,
  event: Event,
  values: PathValues,
  number: Size,
  before: Outbox,
  after: Outbox,
) -> Bool {
  if not any name: Text { is_match(index, client, name, values) } {
    return identical(after, before)
  }

  // A client with no room is marked to be disconnected.
  if not before.has_room() {
    return identical(after.messages, before.messages)
      and after.first_missed == (before.first_missed else number)
  }

  after.messages.items().last() is some(:event(delivery))
    and after.messages.items() == before.messages.items() + [:event(delivery)]
    and after.first_missed is none
    and delivery.number == number
    and delivery.record.value == event.record
    and delivery.names.all_distinct(name => name)
    and every name: Text {
      delivery.names.has(name) == is_match(index, client, name, values)
    }
}

spec fn queued_count(clients: Map<ClientId, Client>) -> Int {
  clients.entry_list().sum(entry => entry.value.outbox.messages.size)
}

spec fn input_count(clients: Map<ClientId, Client>) -> Int {
  clients.entry_list().sum(entry => entry.value.input_size)
}

// True if the events' numbers rise, and none is past `last`.
spec fn is_in_order(messages: [Message], last: Int) -> Bool {
  every j, message in messages {
    if message is :event(later) {
      later.number <= last and every i in 0..j {
        if messages[i] is :event(earlier) { earlier.number < later.number }
      }
    }
  }
}

spec fn is_match(index: Index, client: ClientId, name: Text, record: PathValues) -> Bool {
  index.filters.get(FilterId { client, name }) is some(filter) and filter.matches(record)
}

spec fn Broker.has_same_filter(self, other: Broker, id: FilterId) -> Bool {
  identical(@index.filters.get(id), other.index.filters.get(id))
}

// True if this client has no filters, and everyone else's are as they were.
spec fn Broker.has_removed_filters(self, before: Broker, id: ClientId) -> Bool {
  every filter: FilterId {
    if filter.client == id {
      not @index.filters.has(filter)
    } else {
      @has_same_filter(before, filter)
    }
  }
}

// True if every other client is still connected, with the same quota, messages and mark.
spec fn Broker.has_same_clients_except(self, before: Broker, id: ClientId) -> Bool {
  every other: ClientId {
    other == id or identical(@clients.get(other), before.clients.get(other))
  }
}

// True if the client's quota now has `cost` for this name, and is otherwise as it was.
spec fn Broker.has_charged(self, before: Broker, id: ClientId, name: Str, cost: Cost?) -> Bool {
  before.clients.get(id) is some(was)
    and @clients.get(id) is some(now)
    and now.quota.has_changed_only(was.quota, name, cost)
}

// True if this line has been queued behind the client's messages, and nobody else was affected.
spec fn Broker.has_replied(self, before: Broker, id: ClientId, line: [u8]) -> Bool {
  @has_same_clients_except(before, id)
    and before.clients.get(id) is some(was)
    and @clients.get(id) is some(now)
    and now.outbox.messages.items().last() is some(:reply(text))
    and text == line
    and now.outbox.messages.items() == was.outbox.messages.items() + [:reply(text)]
    and now.outbox.first_missed == was.outbox.first_missed
}

fn names_by_client(filters: [FilterId]) -> Map<ClientId, List<Text>> {
  proved require filters.all_distinct(id => id)
  claim every _, names in result { names.all_distinct(name => name) }
  claim every id: FilterId {
    filters.has(id) == (result.get(id.client) is some(names) and names.has(id.name))
  }

  claim every client, names in result {
    names.size > 0 and filters.has(FilterId { client, name: names[0] })
  }

  var names = Map<ClientId, List<Text>>()
  for filter in filters { names.get_or_insert(filter.client, []).push(filter.name) }
  names
}

// Queues a line behind the events that the client has yet to be sent.
pub fn Broker.reply(edit self, id: ClientId, line: Str) {
  claim @has_replied(old self, id, line) and identical(@index, old @index)

  edit client = @clients.get(id) else not_connected()
  client.outbox.reply(line)
  @queued += 1
}

pub fn Broker.has_filters(self, id: ClientId) -> Bool { not @client(id).quota.costs.is_empty() }

pub fn Broker.waiting_count(self, id: ClientId) -> Size { @client(id).outbox.messages.size }

pub fn Broker.first_missed(self, id: ClientId) -> Size? { @client(id).outbox.first_missed }

// Records that the client's connection is ending, and only has its last output to be sent.
pub fn Broker.mark_ending(edit self, id: ClientId) {
  claim identical(@index, old @index) and @has_same_clients_except(old self, id)

  edit client = @clients.get(id) else not_connected()
  client.is_marked_ending = true
}

// A client that has missed an event is ending too, though its session may have yet to notice.
pub fn Broker.is_ending(self, id: ClientId) -> Bool {
  @client(id).is_marked_ending or @first_missed(id) is not none
}

pub fn Broker.load(self) -> Load {
  Load { messages: @queued, filters: @index.filters.size, input: @input_total }
}

pub fn Broker.growth_for(self, checked: ConsistentFilter) -> Growth {
  @index.growth_for(checked.filter)
}

pub fn Broker.take_output(edit self, id: ClientId) -> Batch {
  claim identical(@index, old @index) and @has_same_clients_except(old self, id)
  claim (old @clients).get(id) is some(before)
    and @clients.get(id) is some(after)
    and is_taken(result, before.outbox, after.outbox)

  edit client = @clients.get(id) else not_connected()
  batch = client.outbox.take_batch()
  @queued -= batch.count
  batch
}

// Records that the client's connection won't take a batch of this size. From now until `catch_up`,
// the client may be dropped at any wait, so its task has to ask `is_dropped` after each.
pub fn Broker.fall_behind(edit self, id: ClientId, batch_size: Size, input_size: Size) {
  claim identical(@index, old @index) and @has_same_clients_except(old self, id)

  edit client = @clients.get(id) else not_connected()
  client.stuck_size = batch_size
  if input_size > client.input_size {
    @input_total =
      @input_total.checked_add(input_size - client.input_size) else panic("input is held in memory")
    client.input_size = input_size
  }
}

pub fn Broker.catch_up(edit self, id: ClientId) {
  claim identical(@index, old @index) and @has_same_clients_except(old self, id)
  claim @clients.get(id) is some(client) and not client.is_behind()

  edit client = @clients.get(id) else not_connected()
  client.stuck_size = 0
}

// Call this once all of the client's input has been handled. Its buffer is no smaller until then.
pub fn Broker.release_input(edit self, id: ClientId) {
  claim identical(@index, old @index) and @has_same_clients_except(old self, id)

  edit client = @clients.get(id) else not_connected()
  @input_total -= client.input_size
  client.input_size = 0
}

pub fn Broker.is_dropped(self, id: ClientId) -> Bool { not @clients.has(id) }

// What `make_room` did. After `:too_soon`, other connections need a turn before it can decide.
pub type Relief = dropped(ClientId) | too_soon | nobody_behind

// Of the clients that are behind, drops the one that holds the most memory.
pub fn Broker.make_room(edit self, may_wait: Bool) -> Relief {
  claim match result {
    :dropped(id) => (old @clients).get(id) is some(gone)
      and gone.is_behind()
      and every _, other in old @clients {
        if other.is_behind() { other.held() <= gone.held() }
      }
    :too_soon => may_wait
    :nobody_behind => every _, client in @clients { not client.is_behind() }
  }

  // Everyone who stays keeps their filters and every message.
  claim if result is :dropped(id) {
    @is_dropped(id)
      and @has_same_clients_except(old self, id)
      and @has_removed_filters(old self, id)
  } else {
    identical(self, old self)
  }

  if may_wait and @is_settling() { return :too_soon }
  id = @heaviest_behind() else return :nobody_behind
  @leave(id)
  @dropped.put(id)
  drop_signal(id).wake_all()
  :dropped(id)
}

fn Broker.heaviest_behind(self) -> ClientId? {
  claim if result is some(id) {
    @clients.get(id) is some(found) and found.is_behind() and every _, other in @clients {
      if other.is_behind() { other.held() <= found.held() }
    }
  } else {
    every _, client in @clients { not client.is_behind() }
  }

  var heaviest: ClientId? = none, most: i128 = 0
  for id, client in @clients {
    invariant if heaviest is some(best) {
      @clients.get(best) is some(found) and found.is_behind() and found.held() == most
    }

    invariant every seen, other in @clients {
      if other.is_behind() and not _rest.has(seen) { heaviest is not none and other.held() <= most }
    }

    if client.is_behind() and (heaviest is none or client.held() > most) {
      heaviest = id
      most = client.held()
    }
  }

  heaviest
}

// True if a dropped client's connection has yet to free its memory, or if the most is held by a
// client whose output has yet to be tried. That one is about to take it, or else to fall behind.
fn Broker.is_settling(self) -> Bool {
  most: i128 = if @heaviest_behind() is some(id) { @client(id).held() } else { 0 }
  not @dropped.is_empty() or @clients.any((_, client) => client.outbox.memory() > most)
}

fn Broker.client(self, id: ClientId) -> read Client { @clients.get(id) else not_connected() }

fn not_connected() -> never {
  panic("a client's id is only used from its join until it leaves or is dropped")
}
