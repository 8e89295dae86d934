// Fills the built broker's memory with filters, in each way that they can share the index or not.
import net
import ./harness { Client, with_memory }
import ./room { check_room, measure_room }
import ./subscribing { is_subscribed, until_full }

pub type Operator = equal | unequal | above | below | among | not_among | missing

// What sets a filter's comparisons apart from those of the other filters.
pub type Difference = nothing | value | field

// Each filter makes `width` comparisons, on values that are inside `depth` lists.
pub data Shape { operator: Operator, difference: Difference, width: Int, depth: Size = 0 }

// A list of one value would be the same as `=` or `!=`, and `is missing` has no value to differ in.
pub fn all_shapes() -> List<Shape> {
  Operator.all.flat_map(operator => Difference.all.flat_map(difference => {
    if operator is :missing and difference is :value { return List<Shape>() }
    widths: List<Int> = if operator is :among | :not_among { [100] } else { [1, 100] }
    widths.map(width => Shape { operator, difference, width })
  }))
}

fn Shape.path(self, field: Int) -> Text { "a{field}{"[]".repeat(@depth)}" }

fn Shape.filter(self, number: Int) -> Text {
  field = if @difference is :field { number * @width } else { 0 }
  value = if @difference is :value { number * @width + 1 } else { 1 }
  values = List.filled_by(@width, at => value + at)
  match @operator {
    :equal => @on_many_fields(field, "= ", values)
    :unequal => @on_many_fields(field, "!= ", values)
    :above => @on_many_fields(field, "> -", values)
    :below => @on_many_fields(field, "< ", values)
    :missing => List.filled_by(@width, at => "{@path(field + at)} is missing").join(" and ")
    :among => "{@path(field)} in ({values.map(it => "{it}").join(",")})"
    :not_among => "{@path(field)} not in ({values.map(it => "{it}").join(",")})"
  }
}

fn Shape.on_many_fields(self, first_field: Int, operator: Str, values: [Int]) -> Text {
  List
    .filled_by(values.size, at => "{@path(first_field + at)} {operator}{values[at]}")
    .join(" and ")
}

// This matches the first filter, and all that it can of the rest.
fn Shape.record(self) -> Text {
  if @operator is :missing { return `{"other":1}` }
  members = List.filled_by(@width, at => {
    value = if @operator is :equal | :among { at + 1 } else { 0 }
    "\"a{at}\":{"[".repeat(@depth)}{value}{"]".repeat(@depth)}"
  })

  "\{{members.join(",")}}"
}

// A client, and the names of its filters.
type Owner { client: Client, names: List<Text> = [] }

// Subscribes until that's refused, in batches of about 100 comparisons.
fn fill(port: net.Port, shape: Shape) -> List<Owner> {
  var owners = List<Owner>()
  batch_size = 100 / shape.width
  until_full(batch => {
    first = batch * batch_size
    if first % (10_000 / shape.width) == 0 { owners.push(Owner { client: Client(port) }) }
    owners[owners.size - 1].try_batch(shape, first, batch_size)
  })

  owners
}

// Sends the filters all at once, and returns false if any gets `full`.
fn Owner.try_batch(edit self, shape: Shape, first: Int, count: Int) -> Bool {
  names = List.filled_by(count, at => (first + at).zero_pad(64))
  lines = List.filled_by(count, at => "subscribe {names[at]} {shape.filter(first + at)}")
  @client.send(lines.join("\n"))

  var has_room = true
  for name in names {
    if is_subscribed(edit @client, name) { @names.push(name) } else { has_room = false }
  }

  has_room
}

// Removes the client's newest filters, up to 100 of them.
fn Owner.unsubscribe_some(edit self) {
  names = @names.split_off(max(@names.size - 100, 0))
  @client.send(names.map(name => "unsubscribe {name}").join("\n"))
  for name in names { _ = @client.check_next("ok unsubscribed {name} ") }
}

// Whatever the broker accepts, it has the memory to carry out. So nobody is cut off, and it stays
// within its limit. However many filters it has accepted, there's still room for an event.
pub fn check_growth(shape: Shape, limit: Setting, megabytes: Int) {
  usage = with_memory(limit, port => {
    var owners = fill(port, shape), publisher = Client(port)
    publisher.ask("publish {shape.record()}", "ok published event=1 ")
    _ = owners[0].client.check_next("event 1 {owners[0].names[0]}")
    for edit owner in owners { owner.check_connected() }
  })

  if usage.peak is some(bytes) and bytes > megabytes << 20 {
    panic("with filters of {shape}, a broker of {megabytes} MB used {bytes >> 10} KB")
  }
}

fn Owner.check_connected(edit self) {
  @client.send("unsubscribe nothing")
  if @client.check_next("").starts_with("event 1 ") { _ = @client.check_next("error no_such_") }
}

// The room that's left depends on the filters that are there now, and not on those that have gone.
pub fn check_recovery(shape: Shape) {
  with_memory("32M", port => {
    var keeper = Client(port)
    keeper.ask("subscribe stays {shape.filter(0)}", "ok subscribed ")
    room = measure_room(port)

    var owners = fill(port, shape)
    for edit owner in owners {
      while not owner.names.is_empty() { owner.unsubscribe_some() }
    }

    check_room(port, room, "once filters of {shape} had been removed")
  })
}

// One connection runs out of quota long before the broker runs out of memory.
pub fn check_share(shape: Shape) {
  usage = with_memory("256M", port => {
    var greedy = Client(port), other = Client(port), count = 0
    loop {
      greedy.send("subscribe {count.zero_pad(64)} {shape.filter(count)}")
      reply = greedy.check_next("")
      if reply.starts_with("error over_quota ") { break }
      if not reply.starts_with("ok subscribed ") { panic("{shape}: filter {count} got {reply}") }
      count += 1
    }

    if count * shape.width > 100_000 { panic("{shape}: {count} filters were accepted") }
    other.ask("subscribe f customer = 1", "ok subscribed f ")
  })

  if usage.peak is some(bytes) and bytes > 128 << 20 {
    panic("one connection's filters of {shape} took {bytes >> 20} MB")
  }
}
