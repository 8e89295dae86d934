// Generated conversations, compared with the plain broker in model.tests.
import server/scenarios { close, wait }
import ../main { exchange, receive, send, with_server }
import ../model { FlatFilter, FlatRecord, Model, Name, Who }
import ../nested_samples { Sampler }

type Action =
  | subscribe(Who, Name, FlatFilter)
  | unsubscribe(Who, Name)
  | publish(Who, [FlatRecord; 4])
  | leave(Who)

type Actions = List<Action> where it.size <= 24

// Uses up this many of the client's values, on a field that no record has.
fn use_values(client: Str, count: Int) {
  lines = List.filled_by(count.ceil_div(1000), i => {
    "subscribe z{i} z in ({"true,".repeat(min(count - 1000 * i, 1000) - 1)}true)\n"
  })

  replies = exchange(client, lines.join(""))
  expect replies.count(line => line.starts_with("ok subscribed ")) == lines.size
}

// Before its first subscribe, each connection uses up all but `spare_values` of its quota.
fn compare_with_model(actions: [Action], spare_values: Int) {
  with_server(() => {
    var plain = Model.new(spare_values), prepared = Set<Who>()
    for action in actions {
      match action {
        :subscribe(who, name, flat) => {
          filter = flat.filter()
          if prepared.add(who) { use_values(who.name, 100_000 - spare_values) }
          plain.subscribe(who, name, filter)
          expect send(who.name, "subscribe {name.name} {filter.source()}") == plain.read(who)
        }
        :unsubscribe(who, name) => {
          plain.unsubscribe(who, name)
          expect send(who.name, "unsubscribe {name.name}") == plain.read(who)
        }
        :publish(who, flat) => {
          records = flat.map(record => record.node())
          for record in records { plain.publish(who, record) }
          burst = records.map(record => "publish {record.json()}").join("\n")
          expect send(who.name, burst) == plain.read(who)
        }
        :leave(who) => {
          expect receive(who.name) == plain.read(who)
          plain.leave(who)
          prepared.swap_remove(who)
          close(who.name)
          wait(100ms)
        }
      }
    }

    for who in Who.all { expect receive(who.name) == plain.read(who) }
  })
}

test "clients are sent the same lines as a plain broker would send" (actions: Actions)
    with scenarios {
  compare_with_model(actions, 100_000)
}

type FewValues = Int where 0 <= it <= 8

test "clients near their quota of values are refused just what a plain broker would refuse" (
  actions: Actions,
  spare_values: FewValues,
) with scenarios {
  set_time_limit(120s)
  compare_with_model(actions, spare_values)
}

// Each filter is followed by a record that was built to match it, if any could.
test "nested filters and records get the same lines as a plain broker would send" (seed: u32)
    with scenarios {
  with_server(() => {
    var plain = Model.new(100_000), sampler = Sampler(seed)
    for round in 0..12 {
      (who, name, filter) = (Who.all[round % 2], Name.all[round / 2 % 2], sampler.filter())
      plain.subscribe(who, name, filter)
      expect send(who.name, "subscribe {name.name} {filter.source()}") == plain.read(who)

      var records = [filter.best_record()] + List.filled_by(6, _ => sampler.record())
      expect records.any(record => filter.matches(record)) == filter.matches(records[0])
      for record in records { plain.publish(who, record) }
      burst = records.map(record => "publish {record.json()}").join("\n")
      expect send(who.name, burst) == plain.read(who)
    }
  })
}
