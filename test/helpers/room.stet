// Measures how much memory a running broker has to spare.
import net
import ./harness { Client, connect_many }
import ./records { padding }

pub const full = "error full the broker is short of memory"

// This many connections run out of memory before they run out of quota.
const filler_count = 24

// Adds large filters until one is refused, removes them again, and returns how many there was room
// for. Unlike events, filters can't hide in the system's socket buffers.
pub fn measure_room(port: net.Port) -> Int {
  var clients = connect_many(port, filler_count), count = 0
  loop {
    edit client = clients[count % filler_count]
    client.send("subscribe f{count} a = \"{count}{padding}\"")
    reply = client.check_next("")
    if reply == full { break }
    if not reply.starts_with("ok subscribed f{count} ") { panic("filter {count} got {reply}") }
    count += 1
  }

  clients[count % filler_count].ask("unsubscribe f{count}", "error no_such_filter ")
  for i in 0..count {
    clients[i % filler_count].ask("unsubscribe f{i}", "ok unsubscribed f{i} ")
  }

  count
}

// A tenth is allowed for the connections that are open, and for memory that's left in pieces.
pub fn check_room(port: net.Port, at_first: Int, when: Str) {
  room = measure_room(port)
  if room * 10 < at_first * 9 {
    panic("{when}, {room} filters fit, where {at_first} did before")
  }
}
