// Checks that one connection's filters leave room in the built broker for everyone else's.
import net
import ./helpers/harness { Client, with_memory }
import ./helpers/shapes { all_shapes, check_share }

// These filters take far more memory than the bytes that they're written in.
fn check_long_lists(port: net.Port) {
  values = List.filled_by(1000, i => "{i}").join(", ")
  var greedy = Client(port), other = Client(port)
  for i in 0..100 {
    greedy.ask("subscribe f{i} {i.zero_pad(256)} not in ({values})", "ok subscribed f{i} ")
  }

  greedy.ask(
    "subscribe one a = 1",
    "error over_quota a connection's filters can have 100000 values in all",
  )
  for i in 0..1000 {
    other.ask("subscribe f{i} customer = {i}", "ok subscribed f{i} ")
  }
}

fn main() {
  with_memory("256M", check_long_lists)
  for shape in all_shapes() { check_share(shape) }
}
