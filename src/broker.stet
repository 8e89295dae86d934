// The state that all connections share. It's edited in place, and each call of `Hub` runs to its
// end before the next begins.
import tasks
import ./event { Event }
import ./filter { Filter }
import ./index { ClientId, FilterId, Index }
import ./outbox { Batch, Delivery, Outbox }
import ./quota { Quota }
import ./refusal { Refusal }

const output_added = tasks.Notify.new()

pub shared port Hub = Broker {
  join,
  leave,
  subscribe,
  unsubscribe,
  publish,
  reply,
  has_filters,
  waiting_count,
  first_missed,
  take_output,
}

type Client { quota: Quota = Quota.new(), outbox: Outbox = Outbox.new() }

pub type Broker {
  clients: Map<ClientId, Client> = Map(),
  index: Index = Index.new(),
  next_client: ClientId = 0,
  event_count: Size = 0,
}

// What a publisher is told about its event.
pub data Receipt { number: Size, subscribers: Size, comparisons: Int }

pub fn Broker.new() -> Broker { Broker {} }

// This is woken when a message is queued for the client.
pub fn output_signal(id: ClientId) -> tasks.Notify { output_added.derive(id) }

pub fn Broker.join(edit self) -> ClientId {
  id = @next_client
  @next_client += 1
  @clients[id] = Client {}
  id
}

pub fn Broker.leave(edit self, id: ClientId) {
  client = @clients.swap_remove(id) else not_connected()
  for name, _ in client.quota.sizes { @index.remove(FilterId { client: id, name }) }
}

// The reply is queued in the same step as the change. So the events ahead of it in the outbox were
// matched before the change, and those behind it after.
pub fn Broker.subscribe(edit self, id: ClientId, name: Str, take filter: Filter, size: Size)
    fails Refusal {
  edit client = @clients.get(id) else not_connected()
  outcome = if client.quota.reserve(name, size) { "replaced" } else { "subscribed" }
  @index.put(FilterId { client: id, name }, filter)
  client.outbox.reply("ok {outcome} {name} after={@event_count}\n")
}

pub fn Broker.unsubscribe(edit self, id: ClientId, name: Str) fails Refusal {
  edit client = @clients.get(id) else not_connected()
  if not client.quota.release(name) {
    fail Refusal { code: :no_such_filter, detail: "this connection has no filter named {name}" }
  }

  @index.remove(FilterId { client: id, name })
  client.outbox.reply("ok unsubscribed {name} after={@event_count}\n")
}

// Numbers the event, from 1, and queues one copy for each client with a filter that it matches.
pub fn Broker.publish(edit self, take event: Event) -> Receipt {
  @event_count += 1
  found = @index.find(event.fields)
  record = Frozen.of(take event.record)
  var subscribers: Size = 0
  for id, names in names_by_client(found.matches) {
    edit client = @clients.get(id) else not_connected()
    if client.outbox.offer(Delivery { number: @event_count, names, record }) { subscribers += 1 }
    output_signal(id).wake_all()
  }

  Receipt { number: @event_count, subscribers, comparisons: found.comparisons }
}

fn names_by_client(filters: [FilterId]) -> Map<ClientId, List<Text>> {
  var names = Map<ClientId, List<Text>>()
  for filter in filters { names.get_or_insert(filter.client, []).push(filter.name) }
  names
}

// Queues a line behind the events that the client has yet to be sent.
pub fn Broker.reply(edit self, id: ClientId, line: Str) {
  edit client = @clients.get(id) else not_connected()
  client.outbox.reply(line)
}

pub fn Broker.has_filters(self, id: ClientId) -> Bool { not @client(id).quota.sizes.is_empty() }

pub fn Broker.waiting_count(self, id: ClientId) -> Size { @client(id).outbox.messages.size }

pub fn Broker.first_missed(self, id: ClientId) -> Size? { @client(id).outbox.first_missed }

pub fn Broker.take_output(edit self, id: ClientId) -> Batch {
  edit client = @clients.get(id) else not_connected()
  client.outbox.take_batch()
}

fn Broker.client(self, id: ClientId) -> read Client { @clients.get(id) else not_connected() }

fn not_connected() -> never {
  panic("a client's id is only used between its join and its leave")
}
