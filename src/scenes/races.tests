// Clients that act at the same time, in many orders.
import tasks
import server/scenarios
import ../main { published, receive, send, with_server }

test "subscribers see the same order when publishers send at once" with scenarios {
  with_server(() => {
    for name in ["ann", "bob"] { _ = send(name, "subscribe f from >= 0") }
    replies = simulate(only: [], () => {
      tasks.map_index(3, i => send("shop-{i}", "publish \{\"from\":{i}}"))
    })

    expected = List.filled_by(3, at => {
      from = replies.find([published(at + 1, 2, 1)]) else panic("a number was skipped")
      "event {at + 1} f \{\"from\":{from}}"
    })

    expect receive("ann") == expected and receive("bob") == expected
  })
}

// A record, and whether it matches a filter before and after that's replaced.
data Probe { record: Str, matches_old: Bool, matches_new: Bool }

// Ann replaces her filter while two publishers for each probe send it.
fn check_replacement(old_filter: Str, new_filter: Str, probes: [Probe]) {
  event_count = 2 * probes.size
  ann = probes.size  // Her task is in the middle of the publishers'.
  with_server(() => {
    _ = send("ann", "subscribe f {old_filter}")
    replies = simulate(only: [], () => tasks.map_index(event_count + 1, i => {
      if i == ann { return send("ann", "subscribe f {new_filter}") }
      send("shop-{i}", "publish {probes[i % probes.size].record}")
    }))

    lines = replies[ann] + receive("ann")
    reply = lines.first_where(line => line.starts_with("ok replaced f ")) else panic("no reply")
    after = reply.trim_prefix("ok replaced f after=").to_int() else panic("no number")

    var expected = List<Text>()
    for number in 0..=event_count {
      if replies.find_where(it => it[0].starts_with("ok published event={number} ")) is some(i) {
        probe = probes[i % probes.size]
        is_match = if number <= after { probe.matches_old } else { probe.matches_new }
        if is_match { expected.push("event {number} f {probe.record}") }
      }

      if number == after { expected.push(reply) }
    }

    expect lines == expected
  })
}

// The last record would match a mixture of the two filters.
test "a filter that's replaced while events arrive changes between two of them" with scenarios {
  check_replacement("a <= 2 and b <= 2", "a >= 2 and b >= 2", [
    Probe { record: `{"a":1,"b":1}`, matches_old: true, matches_new: false },
    Probe { record: `{"a":2,"b":2}`, matches_old: true, matches_new: true },
    Probe { record: `{"a":3,"b":3}`, matches_old: false, matches_new: true },
    Probe { record: `{"a":1,"b":3}`, matches_old: false, matches_new: false },
  ])
}

test "a filter that becomes `is missing` while events arrive changes between two of them"
    with scenarios {
  check_replacement("a = 1", "a is missing", [
    Probe { record: `{"a":1}`, matches_old: true, matches_new: false },
    Probe { record: `{}`, matches_old: false, matches_new: true },
  ])
}

test "a filter that's removed while events arrive ends between two of them" with scenarios {
  with_server(() => {
    _ = send("ann", "subscribe f a = 1")
    replies = simulate(only: [], () => tasks.map_index(5, i => {
      if i == 2 { send("ann", "unsubscribe f") } else { send("shop-{i}", `publish {"a":1}`) }
    }))

    after = replies.count(lines => lines[0].contains(" subscribers=1 "))
    events = List.filled_by(after, i => "event {i + 1} f \{\"a\":1}")
    expect replies[2] + receive("ann") == events + ["ok unsubscribed f after={after}"]
  })
}
