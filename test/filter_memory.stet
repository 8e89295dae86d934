// Fills the built broker's memory with filters, in each way that they can share the index or not.
import exec
import net
import ./harness { Client, with_broker }
import ./room { check_room, full, measure_room }

type Operator = equal | unequal | above | below

// What sets a filter's comparisons apart from those of the other filters.
type Difference = nothing | value | field

// Each filter makes `width` comparisons.
data Shape { operator: Operator, difference: Difference, width: Int }

fn all_shapes() -> List<Shape> {
  Operator.all.flat_map(operator => Difference.all.flat_map(difference => {
    [1, 100].map(width => Shape { operator, difference, width })
  }))
}

fn Shape.filter(self, number: Int) -> Text {
  conditions = List.filled_by(@width, at => {
    serial = number * @width + at
    (field, value) = match @difference {
      :nothing => (at, 1)
      :value => (at, serial + 1)
      :field => (serial, 1)
    }

    match @operator {
      :equal => "a{field} = {value}"
      :unequal => "a{field} != {value}"
      :above => "a{field} > -{value}"
      :below => "a{field} < {value}"
    }
  })

  conditions.join(" and ")
}

// A client, and the names of its filters.
type Owner { client: Client, names: List<Text> = [] }

// Subscribes until that's refused. Every reply has to be `ok` or `full`.
fn fill(port: net.Port, shape: Shape) -> List<Owner> {
  var owners = List<Owner>(), count = 0
  loop {
    if count % (10_000 / shape.width) == 0 { owners.push(Owner { client: Client(port) }) }
    edit owner = owners[owners.size - 1]
    names = List.filled_by(100 / shape.width, at => (count + at).zero_pad(64))
    lines = List.filled_by(names.size, at => "subscribe {names[at]} {shape.filter(count + at)}")
    owner.client.send(lines.join("\n"))
    count += names.size

    var is_full = false
    for name in names {
      reply = owner.client.check_next("")
      if reply == full {
        is_full = true
      } else if reply.starts_with("ok subscribed {name} ") {
        owner.names.push(name)
      } else {
        panic("{shape}: filter {name} got {reply}")
      }
    }

    if is_full { return owners }
  }
}

fn Owner.unsubscribe_all(edit self) {
  for names in @names.chunks(100) {
    @client.send(names.map(name => "unsubscribe {name}").join("\n"))
    for name in names { _ = @client.check_next("ok unsubscribed {name} ") }
  }
}

fn with_memory<E>(limit: Setting, check: fn(net.Port) fails E) {
  with_broker([exec.EnvVar { name: "STET_MEMORY", value: limit }], check)
}

// The room that's left depends on the filters that are there now, and not on those that have gone.
fn check_recovery(shape: Shape) {
  with_memory("32M", port => {
    var keeper = Client(port)
    keeper.ask("subscribe stays {shape.filter(0)}", "ok subscribed ")
    room = measure_room(port)

    var owners = fill(port, shape)
    for edit owner in owners { owner.unsubscribe_all() }
    check_room(port, room, "once filters of {shape} had been removed")
  })
}

fn main() {
  for shape in all_shapes() { check_recovery(shape) }
}
