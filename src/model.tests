// A slow, plain broker, written from README.md. It shares no code with the real one.

pub type Who = ann | bob
pub type Name = f | g
pub type Field = a | b

// A number is this many halves. Filters use even ones, so that there's a value between any two.
pub type Halves = Int where -1 <= it <= 5
pub type Whole = Int where 0 <= it <= 2
pub type Value = number(Halves) | text(Halves) | boolean(Bool)
pub type Literal = number(Whole) | text(Whole) | boolean(Bool)

pub type Test =
  | equal(Literal)
  | unequal(Literal)
  | among(Literal, Literal)
  | not_among(Literal, Literal)
  | less(Whole)
  | at_most(Whole)
  | more(Whole)
  | at_least(Whole)
  | missing

pub type Step = member(Field) | items
pub data Condition { path: List<Step>, test: Test }
pub data Filter { conditions: List<Condition> }

// A record is an object.
pub type Node = value(Value) | null | huge_number | object(Map<Field, Node>) | list(List<Node>)

// These have no nesting, so that the filters and records that are generated often overlap.
pub data FlatCondition { field: Field, test: Test }
pub data FlatFilter { first: FlatCondition, rest: [FlatCondition?; 2] }
pub data FlatRecord { a: Value?, b: Value? }

pub fn FlatFilter.filter(self) -> Filter {
  all = [@first] + @rest.filter_map(it => it)
  Filter { conditions: all.map(it => Condition { path: [:member(it.field)], test: it.test }) }
}

pub fn FlatRecord.node(self) -> Node {
  var members = Map<Field, Node>()
  if @a is some(value) { members[:a] = :value(value) }
  if @b is some(value) { members[:b] = :value(value) }
  :object(members)
}

fn Literal.value(self) -> Value {
  match self {
    :number(whole) => :number(2 * whole)
    :text(whole) => :text(2 * whole)
    :boolean(truth) => :boolean(truth)
  }
}

// A record spells 1 as 10e-1, and a text looks just like the number in a filter.
fn Value.json(self) -> Text {
  match self {
    :number(halves) => "{halves * 5}e-1"
    :text(halves) => "\"{F64(halves) / 2.0}\""
    :boolean(truth) => "{truth}"
  }
}

fn Literal.json(self) -> Text {
  if self is :number(whole) { "{whole}" } else { @value().json() }
}

fn Test.source(self) -> Text {
  match self {
    :equal(it) => "= {it.json()}"
    :unequal(it) => "!= {it.json()}"
    :among(first, second) => "in ({first.json()}, {second.json()})"
    :not_among(first, second) => "not in ({first.json()}, {second.json()})"
    :less(bound) => "< {bound}"
    :at_most(bound) => "<= {bound}"
    :more(bound) => "> {bound}"
    :at_least(bound) => ">= {bound}"
    :missing => "is missing"
  }
}

fn spell(path: [Step], quote: Str) -> Text {
  steps =
    path.map(step => if step is :member(field) { ".{quote}{field.name}{quote}" } else { "[]" })
  steps.join("").trim_prefix(".")
}

pub fn Filter.source(self) -> Text {
  @conditions.map(it => "{spell(it.path, "")} {it.test.source()}").join(" and ")
}

fn Filter.value_count(self) -> Int {
  @conditions.sum(it => if it.test is :among(_, _) | :not_among(_, _) { 2 } else { 1 })
}

pub fn Node.json(self) -> Text {
  match self {
    :value(value) => value.json()
    :null => "null"
    :huge_number => "1e2000"
    :object(members) => "\{{members.map((field, it) => "\"{field.name}\":{it.json()}").join(",")}}"
    :list(items) => "[{items.map(it => it.json()).join(",")}]"
  }
}

fn Node.values_at(self, path: [Step]) -> List<Value> {
  match (self, path.first()) {
    (:value(value), none) => [value]
    (:object(members), some(:member(field))) => members.get(field)?.values_at(path[1..]) else []
    (:list(items), some(:items)) => items.flat_map(item => item.values_at(path[1..]))
    else => []
  }
}

fn differs(value: Value, literal: Literal) -> Bool {
  match (value, literal.value()) {
    (:number(x), :number(y)) | (:text(x), :text(y)) => x != y
    (:boolean(x), :boolean(y)) => x != y
    else => false
  }
}

fn Test.passes(self, value: Value) -> Bool {
  match self {
    :equal(it) => value == it.value()
    :unequal(it) => differs(value, it)
    :among(first, second) => value == first.value() or value == second.value()
    :not_among(first, second) => differs(value, first) and differs(value, second)
    :less(bound) => value is :number(halves) and halves < 2 * bound
    :at_most(bound) => value is :number(halves) and halves <= 2 * bound
    :more(bound) => value is :number(halves) and halves > 2 * bound
    :at_least(bound) => value is :number(halves) and halves >= 2 * bound
    :missing => false
  }
}

fn Test.needs_all(self) -> Bool { self is :unequal(_) | :not_among(_, _) | :missing }

fn Test.holds(self, values: [Value]) -> Bool {
  if self is :missing { return values.is_empty() }
  passed = values.count(value => @passes(value))
  passed > 0 and (passed == values.size or not @needs_all())
}

pub fn Filter.matches(self, record: Node) -> Bool {
  @conditions.all(it => it.test.holds(record.values_at(it.path)))
}

fn tests_on(conditions: [Condition], path: [Step]) -> List<Test> {
  conditions.filter(it => it.path == path).map(it => it.test)
}

pub fn all_values() -> List<Value> {
  var values: List<Value> = [:boolean(false), :boolean(true)]
  for halves in -1..=5 { values.extend([:number(halves), :text(halves)]) }
  values
}

// Returns the values that give the path's conditions their best chance.
fn Filter.best_values(self, path: [Step]) -> List<Value> {
  tests = tests_on(@conditions, path).filter(test => test.needs_all() or not path.has(:items))
  all_values().filter(value => tests.all(test => test.passes(value)))
}

// Returns a record that matches, if any does.
pub fn Filter.best_record(self) -> Node {
  var record = Node.object(Map())
  for it in @conditions {
    for value in @best_values(it.path) { record = record.with_leaf(it.path, :value(value)) }
  }

  record
}

// Puts the leaf in a new item if the path has a list, and replaces whatever is in its way.
pub fn Node.with_leaf(self, path: [Step], leaf: Node) -> Node {
  match path.first() else return leaf {
    :member(field) => {
      var members = if self is :object(all) { copy all } else { Map<Field, Node>() }
      members[field] = (members.get(field) else Node.null).with_leaf(path[1..], leaf)
      :object(members)
    }
    :items => {
      item = Node.null.with_leaf(path[1..], leaf)
      if self is :list(items) { :list(items + [item]) } else { :list([item]) }
    }
  }
}

// Of several faults the broker may name any. This is the one that it does name.
fn Filter.fault(self) -> List<Step> {
  compared = @conditions.filter(it => it.test is not :missing)
  for it in compared {
    values = @best_values(it.path)
    if not tests_on(@conditions, it.path).all(test => test.holds(values)) { return it.path }
  }

  for at, it in compared {
    for size in 1..=it.path.size {
      place = it.path[..size]
      through = compared[..at].filter(other => other.path.first_items(size) == place)
      if through.any(other => kind_at(other.path, size) != kind_at(it.path, size)) { return place }
      if it.path.get(size) == :items { break }
    }
  }

  panic("nothing is at fault in {@source()}")
}

type Kind = value | object | list

fn kind_at(path: [Step], size: Int) -> Kind {
  step = path.get(size) else return :value
  if step is :items { :list } else { :object }
}

fn count_comparisons(tests: [Test], values: [Value]) -> Int {
  if values.is_empty() { return 0 }
  var lookups = 0, excluded = List<Literal>(), lower = List<Test>(), upper = List<Test>()
  for test in tests {
    match test {
      :equal(_) | :among(_, _) => lookups = Set.of(values).size
      :unequal(it) => _ = excluded.push_unique(it)
      :not_among(first, second) => for it in [first, second] { _ = excluded.push_unique(it) }
      :more(_) | :at_least(_) => _ = lower.push_unique(test)
      :less(_) | :at_most(_) => _ = upper.push_unique(test)
      :missing => {}
    }
  }

  if not values.any(value => value is :number(_)) { return lookups + excluded.size }
  tried = [lower, upper].sum(bounds => min(bounds.count(it => it.holds(values)) + 1, bounds.size))
  lookups + excluded.size + tried
}

// `unread` is the lines that each client should get when it next reads.
pub type Model {
  max_values: Int,  // How many values one client's filters can have in all.
  filters: Map<(Who, Name), Filter> = Map(),
  unread: Map<Who, List<Text>> = Map(),
  event_count: Int = 0,
}

pub fn Model.new(max_values: Int) -> Model { Model { max_values } }

fn Model.tell(edit self, who: Who, line: Str) { @unread.get_or_insert(who, []).push(line) }

pub fn Model.read(edit self, who: Who) -> List<Text> { @unread.swap_remove(who) else [] }

pub fn Model.subscribe(edit self, who: Who, name: Name, filter: Filter) {
  if not filter.matches(filter.best_record()) {
    return @tell(who, "error contradiction no value of {spell(filter.fault(), `"`)} could match")
  }

  others = Name.all.filter(it => it != name)
  kept =
    others.sum(it => if @filters.get((who, it)) is some(other) { other.value_count() } else { 0 })
  if kept + filter.value_count() > @max_values {
    return @tell(who, "error over_quota a connection's filters can have 100000 values in all")
  }

  outcome = if @filters.put((who, name), filter) is none { "subscribed" } else { "replaced" }
  @tell(who, "ok {outcome} {name.name} after={@event_count}")
}

pub fn Model.unsubscribe(edit self, who: Who, name: Name) {
  if @filters.swap_remove((who, name)) is none {
    return @tell(who, "error no_such_filter this connection has no filter named {name.name}")
  }

  @tell(who, "ok unsubscribed {name.name} after={@event_count}")
}

pub fn Model.publish(edit self, from: Who, record: Node) {
  :object(members) = record else panic("a record is an object")
  for field, member in members {
    if member is :huge_number {
      limits = "at most 34 digits, with an exponent from -999 to 999"
      return @tell(from, "error bad_record \"{field.name}\" has to be a number of {limits}")
    }
  }

  @event_count += 1
  var copies = 0
  for who in Who.all {
    names = Name.all.filter(name => @filters.get((who, name)) is some(it) and it.matches(record))
    if names.is_empty() { continue }
    @tell(who, "event {@event_count} {names.map(it => it.name).join(",")} {record.json()}")
    copies += 1
  }

  conditions = @filters.values().flat_map(filter => filter.conditions)
  paths = Set.of(conditions.map(it => it.path)).keys()
  comparisons =
    paths.sum(path => count_comparisons(tests_on(conditions, path), record.values_at(path)))
  @tell(from, "ok published event={@event_count} subscribers={copies} comparisons={comparisons}")
}

pub fn Model.leave(edit self, who: Who) { @filters.retain((key, _) => key.0 != who) }
