// Runs the built broker on real sockets, with thousands of filters and with the largest inputs.
import net
import random
import ./helpers/harness { Client, with_broker }
import ./helpers/records { large, padded }

const subscriber_count = 100
const filters_each = 200
const event_count = 500

// This is the plain version of the filters that are sent, and shares no code with the broker.
data Wish { floor: Int, regions: [Int; 3], unwanted_shop: Int }
data Sale { amount: Int, region: Int, shop: Int? }

fn Wish.filter(self) -> Text {
  regions = @regions.map(region => "\"r{region}\"").join(", ")
  "amount > {@floor} and region in ({regions}) and shop != {@unwanted_shop}"
}

fn Wish.wants(self, sale: Sale) -> Bool {
  shop = sale.shop else return false
  sale.amount > @floor and @regions.has(sale.region) and shop != @unwanted_shop
}

fn Sale.record(self) -> Text {
  shop = if @shop is some(number) { ",\"shop\":{number}" } else { "" }
  "\{\"amount\":{@amount},\"region\":\"r{@region}\"{shop}}"
}

fn check_many_filters(port: net.Port) {
  var rng = random.new(1), subscribers = List<(Client, List<Wish>)>()
  for _ in 0..subscriber_count {
    var client = Client(port), wishes = List<Wish>()
    for i in 0..filters_each {
      regions = [rng.below(200), rng.below(200), rng.below(200)]
      wish = Wish { floor: rng.below(1000), regions, unwanted_shop: rng.below(5) }
      client.ask("subscribe f{i.zero_pad(3)} {wish.filter()}", "ok subscribed ")
      wishes.push(wish)
    }

    subscribers.push((client, wishes))
  }

  var publisher = Client(port)
  for number in 1..=event_count {
    shop = if number % 10 == 0 { none } else { some(rng.below(5)) }
    sale = Sale { amount: rng.below(1000), region: rng.below(200), shop }
    publisher.send("publish {sale.record()}")

    var copies = 0
    for edit subscriber in subscribers {
      var names = List<Text>()
      for i, wish in subscriber.1 {
        if wish.wants(sale) { names.push("f{i.zero_pad(3)}") }
      }

      if names.is_empty() { continue }
      _ = subscriber.0.check_next("event {number} {names.join(",")} {sale.record()}")
      copies += 1
    }

    // There are 1000 floors and 5 shops, and the regions take one lookup.
    reply = publisher.check_next("ok published event={number} subscribers={copies} ")
    comparisons = (reply.cut_last('=').1 else "").to_int() else panic("no count in {reply}")
    if comparisons > 1006 { panic("the filters didn't share their comparisons: {reply}") }
  }
}

// One connection reaches all three limits, and the longest record matches all of its filters.
fn check_largest_inputs(port: net.Port) {
  var client = Client(port)
  names = List.filled_by(10_000, i => i.zero_pad(64))
  values = List.filled_by(1000, i => "1{i.zero_pad(20 + i % 2)}")
  widest = "k not in ({values.join(",")})"
  wide = List.filled(90, widest) + ["k not in ({values[..91].join(",")})"]
  for i, name in names {
    client.ask("subscribe {name} {wide.get(i) else "k = -1"}", "ok ")
  }

  over = "error over_quota a connection"
  client.ask("subscribe more k = -1", "{over} can have 10000 filters")
  client.ask("subscribe {names[9999]} {widest}", "{over}'s filters can have 2097152 bytes")
  client.ask("subscribe {names[9999]} k in (1, 2)", "{over}'s filters can have 100000 values")

  record = padded(-1, 65_513)
  client.ask("publish {record}", "event {event_count + 1} {names.join(",")} {record}")
  _ = client.check_next("ok published event={event_count + 1} subscribers=1 ")
  client.ask("publish  {record}", "error too_long ")
}

// A client that closes its sending side still gets its replies, and then its filters go.
fn check_half_close(port: net.Port) {
  var client = Client(port), publisher = Client(port)
  client.send("subscribe f last = true")
  client.stop_sending()
  _ = client.check_next("ok subscribed f ")
  client.check_closed()
  publisher.ask(`publish {"last":true}`, "ok published event={event_count + 2} subscribers=0 ")
}

// It also gets the events that were queued for it, which are more than its socket can hold.
fn check_half_close_when_behind(port: net.Port) {
  var client = Client(port), publisher = Client(port)
  client.ask("subscribe f k = 1", "ok subscribed f ")
  record = large(1)
  numbers = List.filled_by(250, at => event_count + 3 + at)
  for number in numbers {
    publisher.ask("publish {record}", "ok published event={number} subscribers=1 ")
  }

  client.stop_sending()
  for number in numbers { _ = client.check_next("event {number} f {record}") }
  client.check_closed()
}

// One client removes many small filters, newest first, while another has a filter of this width.
fn cpu_for_removals(width: Int) -> Int {
  usage = with_broker([], port => {
    var client = Client(port), other = Client(port)
    for i in 0..10_000 { client.ask("subscribe f{i} z = 1", "ok subscribed ") }
    wide = List.filled_by(width, i => "a{i} > 1").join(" and ")
    other.ask("subscribe wide {wide}", "ok subscribed ")
    for i in reverse 0..10_000 { client.ask("unsubscribe f{i}", "ok unsubscribed ") }
  })

  usage.cpu_ms
}

// The work of removing a filter doesn't depend on how large other filters are.
fn check_removal_cost() {
  narrow = cpu_for_removals(1)
  wide = cpu_for_removals(1000)
  if wide > 2 * narrow + 500 {
    panic("removals took {wide} ms beside a wide filter, and {narrow} ms beside a narrow one")
  }
}

fn main() {
  check_removal_cost()
  with_broker([], port => {
    check_many_filters(port)
    check_largest_inputs(port)
    check_half_close(port)
    check_half_close_when_behind(port)
  })
}
