// Measures how much memory a running broker has to spare.
import net
import ./harness { Client, connect_many }
import ./records { padding }
import ./subscribing { try_subscribe, until_full }

// This many connections run out of memory before they run out of quota.
const filler_count = 24

// Adds large filters until one is refused. Returns their clients, and how many were accepted.
pub fn fill_with_filters(port: net.Port) -> (List<Client>, Int) {
  var clients = connect_many(port, filler_count)
  count =
    until_full(i => try_subscribe(edit clients[i % filler_count], "f{i}", "a = \"{i}{padding}\""))
  (clients, count)
}

// Fills memory with filters, removes them again, and returns how many there was room for. Unlike
// events, filters can't hide in the system's socket buffers.
pub fn measure_room(port: net.Port) -> Int {
  var (clients, count) = fill_with_filters(port)
  clients[count % filler_count].ask("unsubscribe f{count}", "error no_such_filter ")
  for i in 0..count {
    clients[i % filler_count].ask("unsubscribe f{i}", "ok unsubscribed f{i} ")
  }

  count
}

// A tenth is allowed for the connections that are open, and for memory that's left in pieces.
pub fn check_room(port: net.Port, at_first: Int, when: Str) {
  room = measure_room(port)
  if room * 10 < at_first * 9 {
    panic("{when}, {room} filters fit, where {at_first} did before")
  }
}
