// A slow, plain broker, written from README.md. It shares no code with the real one.

pub type Who = ann | bob
pub type Name = f | g
pub type Field = a | b

// A number is this many halves. Filters use even ones, so that there's a value between any two.
pub type Halves = Int where -1 <= it <= 5
pub type Whole = Int where 0 <= it <= 2
pub type Value = number(Halves) | text(Halves) | boolean(Bool)
pub type Literal = number(Whole) | text(Whole) | boolean(Bool)

pub type Test =
  | equal(Literal)
  | unequal(Literal)
  | among(Literal, Literal)
  | not_among(Literal, Literal)
  | less(Whole)
  | at_most(Whole)
  | more(Whole)
  | at_least(Whole)

pub data Condition { field: Field, test: Test }
pub data Filter { first: Condition, rest: [Condition?; 2] }
pub data Record { a: Value?, b: Value? }

fn Literal.value(self) -> Value {
  match self {
    :number(whole) => :number(2 * whole)
    :text(whole) => :text(2 * whole)
    :boolean(truth) => :boolean(truth)
  }
}

// A record spells 1 as 10e-1, and a text looks just like the number in a filter.
fn Value.json(self) -> Text {
  match self {
    :number(halves) => "{halves * 5}e-1"
    :text(halves) => "\"{F64(halves) / 2.0}\""
    :boolean(truth) => "{truth}"
  }
}

fn Literal.json(self) -> Text {
  if self is :number(whole) { "{whole}" } else { @value().json() }
}

fn Test.source(self) -> Text {
  match self {
    :equal(it) => "= {it.json()}"
    :unequal(it) => "!= {it.json()}"
    :among(first, second) => "in ({first.json()}, {second.json()})"
    :not_among(first, second) => "not in ({first.json()}, {second.json()})"
    :less(bound) => "< {bound}"
    :at_most(bound) => "<= {bound}"
    :more(bound) => "> {bound}"
    :at_least(bound) => ">= {bound}"
  }
}

fn Filter.conditions(self) -> List<Condition> { [@first] + @rest.filter_map(it => it) }

pub fn Filter.source(self) -> Text {
  @conditions().map(it => "{it.field.name} {it.test.source()}").join(" and ")
}

fn Filter.value_count(self) -> Int {
  @conditions().sum(it => if it.test is :among(_, _) | :not_among(_, _) { 2 } else { 1 })
}

fn Record.get(self, field: Field) -> Value? {
  if field is :a { @a } else { @b }
}

pub fn Record.json(self) -> Text {
  members = Field.all.filter_map(field => @get(field).map(it => "\"{field.name}\":{it.json()}"))
  "\{{members.join(",")}}"
}

fn differs(value: Value, literal: Literal) -> Bool {
  match (value, literal.value()) {
    (:number(x), :number(y)) | (:text(x), :text(y)) => x != y
    (:boolean(x), :boolean(y)) => x != y
    else => false
  }
}

fn Test.passes(self, value: Value) -> Bool {
  match self {
    :equal(it) => value == it.value()
    :unequal(it) => differs(value, it)
    :among(first, second) => value == first.value() or value == second.value()
    :not_among(first, second) => differs(value, first) and differs(value, second)
    :less(bound) => value is :number(halves) and halves < 2 * bound
    :at_most(bound) => value is :number(halves) and halves <= 2 * bound
    :more(bound) => value is :number(halves) and halves > 2 * bound
    :at_least(bound) => value is :number(halves) and halves >= 2 * bound
  }
}

fn Filter.matches(self, record: Record) -> Bool {
  @conditions().all(it => record.get(it.field) is some(value) and it.test.passes(value))
}

fn tests_on(conditions: [Condition], field: Field) -> List<Test> {
  conditions.filter(it => it.field == field).map(it => it.test)
}

fn Filter.contradicted_field(self) -> Field? {
  var values: List<Value> = [:boolean(false), :boolean(true)]
  for halves in -1..=5 { values.extend([:number(halves), :text(halves)]) }
  for condition in @conditions() {
    tests = tests_on(@conditions(), condition.field)
    if not values.any(value => tests.all(test => test.passes(value))) { return condition.field }
  }

  none
}

fn count_comparisons(tests: [Test], value: Value) -> Int {
  var lookups = 0, excluded = List<Literal>(), lower = List<Test>(), upper = List<Test>()
  for test in tests {
    match test {
      :equal(_) | :among(_, _) => lookups = 1
      :unequal(it) => _ = excluded.push_unique(it)
      :not_among(first, second) => for it in [first, second] { _ = excluded.push_unique(it) }
      :more(_) | :at_least(_) => _ = lower.push_unique(test)
      :less(_) | :at_most(_) => _ = upper.push_unique(test)
    }
  }

  if value is not :number(_) { return lookups + excluded.size }
  tried = [lower, upper].sum(bounds => min(bounds.count(it => it.passes(value)) + 1, bounds.size))
  lookups + excluded.size + tried
}

// `unread` is the lines that each client should get when it next reads.
pub type Model {
  max_values: Int,  // How many values one client's filters can have in all.
  filters: Map<(Who, Name), Filter> = Map(),
  unread: Map<Who, List<Text>> = Map(),
  event_count: Int = 0,
}

pub fn Model.new(max_values: Int) -> Model { Model { max_values } }

fn Model.tell(edit self, who: Who, line: Str) { @unread.get_or_insert(who, []).push(line) }

pub fn Model.read(edit self, who: Who) -> List<Text> { @unread.swap_remove(who) else [] }

pub fn Model.subscribe(edit self, who: Who, name: Name, filter: Filter) {
  if filter.contradicted_field() is some(field) {
    return @tell(who, "error contradiction no value of \"{field.name}\" could match")
  }

  others = Name.all.filter(it => it != name)
  kept =
    others.sum(it => if @filters.get((who, it)) is some(other) { other.value_count() } else { 0 })
  if kept + filter.value_count() > @max_values {
    return @tell(who, "error over_quota a connection's filters can have 100000 values in all")
  }

  outcome = if @filters.put((who, name), filter) is none { "subscribed" } else { "replaced" }
  @tell(who, "ok {outcome} {name.name} after={@event_count}")
}

pub fn Model.unsubscribe(edit self, who: Who, name: Name) {
  if @filters.swap_remove((who, name)) is none {
    return @tell(who, "error no_such_filter this connection has no filter named {name.name}")
  }

  @tell(who, "ok unsubscribed {name.name} after={@event_count}")
}

pub fn Model.publish(edit self, from: Who, record: Record) {
  @event_count += 1
  var copies = 0
  for who in Who.all {
    names = Name.all.filter(name => @filters.get((who, name)) is some(it) and it.matches(record))
    if names.is_empty() { continue }
    @tell(who, "event {@event_count} {names.map(it => it.name).join(",")} {record.json()}")
    copies += 1
  }

  conditions = @filters.values().flat_map(filter => filter.conditions())
  comparisons = Field.all.sum(field => {
    if record.get(field) is some(it) {
      count_comparisons(tests_on(conditions, field), it)
    } else {
      0
    }
  })

  @tell(from, "ok published event={@event_count} subscribers={copies} comparisons={comparisons}")
}

pub fn Model.leave(edit self, who: Who) { @filters.retain((key, _) => key.0 != who) }
