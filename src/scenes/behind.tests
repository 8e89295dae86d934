// Subscribers that fall behind, and who pays when memory is short.
import runtime
import server/scenarios { wait, write_bytes }
import ../main { Backlog, padded, published, send, with_server }

test "a subscriber that falls far behind is told where its events stop" with scenarios {
  record = padded("a", 1, 60_000)
  with_server(() => {
    for name in ["slow", "quick"] { _ = send(name, "subscribe f a = 1") }
    var sent_to_both = 0
    for _ in 0..30 {
      replies = send("quick", "publish {record}\n".repeat(10))
      expect replies.count(line => line.starts_with("event ")) == 10
      sent_to_both += replies.count(line => line.contains(" subscribers=2 "))
    }

    expect 279 <= sent_to_both < 300
    reply = write_bytes("slow", "", 1s)
    events = List.filled_by(sent_to_both, i => "event {i + 1} f {record}\n").join("")
    goodbye = "error too_slow you were sent no events from {sent_to_both + 1} on\n"
    expect reply.bytes() == events + goodbye
    expect reply.is_closed()
  })
}

test "a subscriber that reads nothing for a minute is dropped, and its filters go" with scenarios {
  record = padded("a", 1, 60_000)
  with_server(() => {
    _ = send("slow", "subscribe f a = 1")
    for number in 1..=5 {
      expect send("shop", "publish {record}") == [published(number, 1, 1)]
    }

    wait(50s)
    expect send("shop", `publish {"a":1}`) == [published(6, 1, 1)]
    wait(20s)
    expect send("shop", `publish {"a":1}`) == [published(7, 0, 0)]
    expect write_bytes("slow", "", 1s).is_closed()
  })
}

test "while memory is short a client can still unsubscribe, and what's refused changes nothing"
    with scenarios {
  full = "error full the broker is short of memory"
  with_server(() => {
    _ = send("ann", "subscribe f a = 1\nsubscribe g a = 1")
    runtime.simulate_memory_shortage(true)
    expect send("ann", "publish \{\"a\":1}\nsubscribe f a = 2\nunsubscribe g")
      == [full, full, "ok unsubscribed g after=0"]
    runtime.simulate_memory_shortage(false)
    expect send("ann", `publish {"a":1}`) == [`event 1 f {"a":1}`, published(1, 1, 1)]
  })
}

// Nothing ends this shortage. A simulated connection takes 64 KB, which is one of these events.
test "a command is only refused for memory once all who are behind have gone, and nobody else goes" (
  backlogs: [Backlog; 3],
) with scenarios {
  command = each("publish \{}", "subscribe f a = 1")
  records = List.filled_by(3, i => padded("k", i, 40_000))
  with_server(() => {
    for i, backlog in backlogs {
      _ = send("client-{i}", "subscribe f k = {i}")
      for _ in 0..backlog { _ = send("shop", "publish {records[i]}") }
    }

    runtime.simulate_memory_shortage(true)
    expect send("shop", command) == ["error full the broker is short of memory"]
    runtime.simulate_memory_shortage(false)

    for i, backlog in backlogs {
      first = backlogs[..i].sum(it => Int(it)) + 1
      events = List.filled_by(backlog, at => "event {first + at} f {records[i]}\n").join("")
      reply = write_bytes("client-{i}", "", 1s)
      is_behind = backlog > 1
      expect reply.is_closed() == is_behind
      expect if is_behind {
        events.bytes.starts_with(reply.bytes())
      } else {
        reply.bytes() == events
      }

      expect send("shop", "publish \{\"k\":{i}}")[0].contains(" subscribers={Int(not is_behind)} ")
    }
  })
}
