import random
import ./event
import ./filter { Condition, Test }
import ./samples { SmallFilter, SmallRecord }
import ./syntax

type SmallId = Int where 0 <= it <= 5
type Step = put(SmallId, SmallFilter) | remove(SmallId)

fn id_of(client: ClientId) -> FilterId { FilterId { client, name: "f" } }

fn found_by_index(index: Index, record: PathValues) -> List<ClientId> {
  index.find(record).matches.map(id => id.client).sorted()
}

fn found_in_turn(filters: Map<ClientId, Filter>, record: PathValues) -> List<ClientId> {
  filters.filter((_, filter) => filter.matches(record)).keys().sorted()
}

test "the index agrees with checking every filter in turn" (steps: [Step], records: [SmallRecord]) {
  var index = Index.new(), filters = Map<ClientId, Filter>()
  for step in steps {
    match step {
      :put(client, filter) => {
        index.put(id_of(client), filter.real())
        filters[client] = filter.real()
      }
      :remove(client) => {
        index.remove(id_of(client))
        filters.swap_remove(client)
      }
    }

    for record in records {
      expect found_by_index(index, record.real()) == found_in_turn(filters, record.real())
    }
  }

  // Nothing is left behind by filters that have gone.
  for client, _ in filters { index.remove(id_of(client)) }
  expect index.postings.paths.is_empty() and index.slots.needed.is_empty()
  expect index.absences.paths.is_empty() and index.only_missing.items.is_empty()
}

test "the index agrees while thousands of filters are replaced and removed" {
  var rng = random.new(1), index = Index.new(), filters = Map<ClientId, Filter>(), match_count = 0
  for round in 0..6000 {
    client = Size(rng.below(3000))
    if rng.below(5) == 0 {
      index.remove(id_of(client))
      filters.swap_remove(client)
    } else {
      low = rng.below(1000)
      filter =
        syntax.parse("a > {low} and a <= {low + rng.below(300)} and b != {rng.below(9)}").filter
      index.put(id_of(client), filter)
      filters[client] = filter
    }

    if round % 100 == 0 {
      record = event.parse("\{\"a\":{rng.below(1000)},\"b\":{rng.below(9)}}").path_values(index)
      expect found_by_index(index, record) == found_in_turn(filters, record)
      match_count += found_in_turn(filters, record).size
    }
  }

  expect filters.size > 2000 and match_count > 1000
}

test "a repeated or overlapping condition doesn't stand in for another" {
  var index = Index.new()
  index.put(id_of(1), syntax.parse("a in (1, 2) and a in (1, 1.0) and a = 1 and b = 1").filter)
  expect found_by_index(index, event.parse(`{"a":1}`).path_values(index)) == []
  expect found_by_index(index, event.parse(`{"a":1,"b":1}`).path_values(index)) == [1]
}

test "a field is looked inside for as long as any filter's path goes there" {
  var index = Index.new()
  for client, source in ["a.b = 1 and a.b > 0", "a.b = 1", "a.c = 1", "a = 1"] {
    index.put(id_of(client), syntax.parse(source).filter)
  }

  for client in 0..3 {
    found = found_by_index(index, event.parse(`{"a":{"b":1,"c":1}}`).path_values(index))
    expect found == [0, 1, 2][client..]
    index.remove(id_of(client))
  }

  expect not index.looks_inside("a")
}

// Spells each of the filter's comparisons as a condition of its own, and keeps one of each.
fn without_repeats(filter: Filter) -> Filter {
  var conditions = List<Condition>()
  for condition in filter.compared {
    parts: List<Test> = match condition.test {
      :one_of(choices) => choices.map(choice => Test.one_of(Set.of([choice])))
      :above(bound) => [:at_least(bound + 1)]
      :below(bound) => [:at_most(bound - 1)]
      else => [condition.test]
    }

    for test in parts {
      _ = conditions.push_unique(Condition { path: condition.path, test })
    }
  }

  Filter { compared: conditions, missing: Set.of(filter.missing).keys() }
}

// The filter is all of the parts joined by `and`, and each part is in the index already.
test "a filter needs as much room as one that makes each of its comparisons once" (
  parts: [SmallFilter; 4],
) {
  var index = Index.new()
  for client, part in parts { index.put(id_of(client), part.real()) }
  whole = Filter {
    compared: parts.flat_map(part => part.real().compared),
    missing: parts.flat_map(part => part.real().missing),
  }

  expect index.growth_for(whole) == index.growth_for(without_repeats(whole))
}
