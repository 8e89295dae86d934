// Checks that the built broker's work to remove a filter doesn't depend on how large others are.
import ./helpers/harness { Client, with_broker }

// One client removes many small filters, newest first, while another has a filter of this width.
fn cpu_for_removals(width: Int) -> Int {
  usage = with_broker([], port => {
    var client = Client(port), other = Client(port)
    for i in 0..10_000 { client.ask("subscribe f{i} z = 1", "ok subscribed ") }
    wide = List.filled_by(width, i => "a{i} > 1").join(" and ")
    other.ask("subscribe wide {wide}", "ok subscribed ")
    for i in reverse 0..10_000 { client.ask("unsubscribe f{i}", "ok unsubscribed ") }
  })

  usage.cpu_ms
}

fn main() {
  narrow = cpu_for_removals(1)
  wide = cpu_for_removals(1000)
  if wide > 2 * narrow + 500 {
    panic("removals took {wide} ms beside a wide filter, and {narrow} ms beside a narrow one")
  }
}
