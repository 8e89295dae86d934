// Runs the built broker with thousands of filters, and compares what it sends with a plain version.
import net
import random
import ./helpers/harness { Client, with_broker }

const subscriber_count = 100
const filters_each = 200
const event_count = 500

// This is the plain version of the filters that are sent, and shares no code with the broker.
data Wish { floor: Int, regions: [Int; 3], unwanted_shop: Int }
data Sale { amount: Int, region: Int, shop: Int? }

fn Wish.filter(self) -> Text {
  regions = @regions.map(region => "\"r{region}\"").join(", ")
  "amount > {@floor} and region in ({regions}) and shop != {@unwanted_shop}"
}

fn Wish.wants(self, sale: Sale) -> Bool {
  shop = sale.shop else return false
  sale.amount > @floor and @regions.has(sale.region) and shop != @unwanted_shop
}

fn Sale.record(self) -> Text {
  shop = if @shop is some(number) { ",\"shop\":{number}" } else { "" }
  "\{\"amount\":{@amount},\"region\":\"r{@region}\"{shop}}"
}

fn check_many_filters(port: net.Port) {
  var rng = random.new(1), subscribers = List<(Client, List<Wish>)>()
  for _ in 0..subscriber_count {
    var client = Client(port), wishes = List<Wish>()
    for i in 0..filters_each {
      regions = [rng.below(200), rng.below(200), rng.below(200)]
      wish = Wish { floor: rng.below(1000), regions, unwanted_shop: rng.below(5) }
      client.ask("subscribe f{i.zero_pad(3)} {wish.filter()}", "ok subscribed ")
      wishes.push(wish)
    }

    subscribers.push((client, wishes))
  }

  var publisher = Client(port)
  for number in 1..=event_count {
    shop = if number % 10 == 0 { none } else { some(rng.below(5)) }
    sale = Sale { amount: rng.below(1000), region: rng.below(200), shop }
    publisher.send("publish {sale.record()}")

    var copies = 0
    for edit subscriber in subscribers {
      var names = List<Text>()
      for i, wish in subscriber.1 {
        if wish.wants(sale) { names.push("f{i.zero_pad(3)}") }
      }

      if names.is_empty() { continue }
      _ = subscriber.0.check_next("event {number} {names.join(",")} {sale.record()}")
      copies += 1
    }

    // There are 1000 floors and 5 shops, and the regions take one lookup.
    reply = publisher.check_next("ok published event={number} subscribers={copies} ")
    comparisons = (reply.cut_last('=').1 else "").to_int() else panic("no count in {reply}")
    if comparisons > 1006 { panic("the filters didn't share their comparisons: {reply}") }
  }
}

fn main() { with_broker([], check_many_filters) }
