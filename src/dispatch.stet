// Carries out one command, if there's the memory for it.
import tasks
import server/config
import server/listener
import ./broker { Hub, Receipt }
import ./budget { Need }
import ./command
import ./index { ClientId }
import ./refusal { Refusal }
import ./sending { check_not_dropped, send_waiting }

// A command waits this long for room at most, which leaves it the rest of a second to be carried
// out.
const max_wait_for_room = 750ms

// Runs a command. While memory is too short for it, clients that are behind are dropped.
pub fn run_making_room(edit connection: listener.Connection, client: ClientId, line: [u8]) {
  // A command is only tried again, and a client only dropped, if each try found memory short.
  claim before run_if_room(id, tried) {
    id == client and tried == line and not run_if_room returned true
  }

  claim before Hub.make_room(_) { last run_if_room returned false }
  claim if succeeds { last run_if_room returned true }
  claim if fails Refusal { code: :full, .. } { last Hub.make_room returned :nobody_behind }

  if run_if_room(client, line) { return }

  // This client's own output may be what fills memory. Only sending it shows whether it's behind.
  send_waiting(edit connection, client)
  deadline = Clock.monotonic() + max_wait_for_room
  while not run_if_room(client, line) {
    may_wait = Clock.monotonic() < deadline
    if Hub.make_room(may_wait) is :nobody_behind { fail short_of_memory() }
    if may_wait and tasks.sleep(1ms) is not :woke { fail listener.EndReason.aborted }
    check_not_dropped(client)
    if may_wait { send_waiting(edit connection, client) }
  }
}

// Returns false if memory was too short for the command, which then changed nothing.
fn run_if_room(client: ClientId, line: [u8]) -> Bool fails Refusal {
  run(client, line) catch Refusal { code: :full, .. } { return false }
  true
}

fn run(client: ClientId, line: [u8]) fails Refusal {
  // The broker is given just what the line says, and nothing new while memory is short.
  claim before Hub.publish(event) {
    last command.parse(line) returned :publish(parsed)
      and identical(event, parsed)
      and last config.has_memory_for_growth returned true
  }

  claim before Hub.subscribe(id, name, filter, cost) {
    id == client
      and last command.parse(line) returned parsed
      and identical(parsed, :subscribe(name, filter, cost))
      and last config.has_memory_for_growth returned true
  }

  claim before Hub.unsubscribe(id, name) {
    id == client and last command.parse(line) returned :unsubscribe(parsed) and name == parsed
  }

  // A command that can be read reaches the broker once, unless it adds data while memory is short.
  claim Hub.publish.calls.size + Hub.subscribe.calls.size + Hub.unsubscribe.calls.size
    == Int(command.parse returned _ and not config.has_memory_for_growth returned false)
  claim after command.parse returned :unsubscribe(_) { Hub.unsubscribe called }

  // Reading such a command takes memory too, so a check comes first. No other line is checked.
  claim before command.parse(parsed) {
    not command.adds_data(parsed) or last config.has_memory_for_growth returned true
  }

  claim before config.has_memory_for_growth(_) { command.adds_data(line) }

  // A publisher is told what's in its receipt.
  claim after Hub.publish returned receipt {
    any Hub.reply(id, reply) returned _ { id == client and reply == line_of(receipt) }
  }

  if line.trim().is_empty() { return }
  if command.adds_data(line) { check_room(:line(line.size)) }
  match take command.parse(line) {
    :publish(event) => {
      check_room(:event)
      Receipt { number, subscribers, comparisons } = Hub.publish(event)
      Hub.reply(
        client,
        "ok published event={number} subscribers={subscribers} comparisons={comparisons}\n",
      )
    }
    :subscribe(name, filter, cost) => {
      check_room(:filter(Hub.growth_for(filter)))
      Hub.subscribe(client, name, filter, cost)
    }
    :unsubscribe(name) => Hub.unsubscribe(client, name)
  }
}

spec fn line_of(receipt: Receipt) -> [u8] {
  Receipt { number, subscribers, comparisons } = receipt
  "ok published event={number} subscribers={subscribers} comparisons={comparisons}\n"
}

fn check_room(need: Need) fails Refusal {
  if not budget.has_room(need, Hub.load()) { fail short_of_memory() }
}

fn short_of_memory() -> Refusal {
  Refusal { code: :full, detail: "the broker is short of memory" }
}
