// Reads a filter, such as `amount > 500 and region in ("eu", "uk", "us")`.
import json
import scan { ParseError, Scanner }
import ./filter { Condition, Filter, Test, max_values }
import ./number { Rank }
import ./path { Path, max_path_names_size, max_steps }
import ./refusal { Refusal }
import ./value { Value }

const word_bytes = ascii_set_where(c => c is 'a'..='z' | 'A'..='Z' | '0'..='9' | '_')
const literal_bytes = ascii_set_where(c => word_bytes.has(c) or c is '+' | '-' | '.')
const string_stops = ascii_set("\"\\")

type Parser {
  scanner: Scanner,
  compared: List<Condition> = [],
  missing: List<Path> = [],
  value_count: Size = 0,
}
  claim @compared.size + @missing.size <= @value_count <= max_values

// `value_count` is the number of values as written, so it includes any that a list repeats. It also
// has one for each `is missing`.
pub data Parsed { filter: Filter, value_count: Size }

pub fn parse(source: Str) -> Parsed fails Refusal {
  var parser = Parser { scanner: scan.new(source) }
  parser.read_conditions() catch e {
    fail Refusal { code: :bad_filter, detail: "at column {e.column}, {e.message}" }
  }

  Parsed {
    value_count: parser.value_count,
    filter: Filter { compared: take parser.compared, missing: take parser.missing },
  }
}

fn Parser.read_conditions(edit self) fails ParseError {
  claim if succeeds { @compared.size + @missing.size >= 1 }

  @read_condition()
  while @eat_keyword("and") { @read_condition() }
  if @scanner.skip_to_token() is not none { fail @scanner.error("expected `and`") }
}

fn Parser.read_condition(edit self) fails ParseError {
  claim if succeeds { @compared.size + @missing.size >= 1 }

  path = @read_path()
  if @eat_keyword("is") {
    if not @eat_keyword("missing") { fail @scanner.error("expected `missing`") }
    @count_value()
    @missing.push(path)
  } else if @eat_keyword("not") {
    if not @eat_keyword("in") { fail @scanner.error("expected `in`") }
    for value in @read_list() { @compared.push(Condition { path, test: :not_equal(value) }) }
  } else {
    test = @read_test()
    @compared.push(Condition { path, test })
  }
}

// `not in` copies its path for each value, so a path can't be as long as a line.
fn Parser.read_path(edit self) -> Path fails ParseError {
  _ = @scanner.skip_to_token()
  start = @scanner.offset()
  first = @read_name()
  var path = Path(first), step_count = 1, names_size = first.size
  loop {
    if @scanner.eat(".") {
      name = @read_name()
      path.push_member(name)
      names_size += name.size
    } else if @scanner.eat("[]") {
      path.push_items()
    } else {
      return path
    }

    step_count += 1
    if step_count > max_steps or names_size > max_path_names_size {
      fail @scanner.error_at(
        start,
        "a path can have {max_steps} steps, and {max_path_names_size} bytes of names",
      )
    }
  }
}

// Reads a name that begins just here, with no space before it.
fn Parser.read_name(edit self) -> Text fails ParseError {
  is_quoted = @scanner.peek_byte() == '"'
  start = @scanner.offset()
  name: Text = if is_quoted { @read_string() } else { @scanner.eat_while(word_bytes) }
  if not is_quoted and name.is_empty() { fail @scanner.error("expected a field's name") }
  if name.size > max_path_names_size {
    fail @scanner.error_at(start, "a field's name can have {max_path_names_size} bytes")
  }

  name
}

fn Parser.read_test(edit self) -> Test fails ParseError {
  if @eat_keyword("in") { return :one_of(@read_list()) }
  if @scanner.eat_token("=") { return :one_of(Set.of([@read_value()])) }
  if @scanner.eat_token("!=") { return :not_equal(@read_value()) }
  if @scanner.eat_token(">=") { return :at_least(@read_bound()) }
  if @scanner.eat_token(">") { return :above(@read_bound()) }
  if @scanner.eat_token("<=") { return :at_most(@read_bound()) }
  if @scanner.eat_token("<") { return :below(@read_bound()) }
  fail @scanner.error("expected =, !=, <, <=, >, >=, `in` or `not in`")
}

fn Parser.read_list(edit self) -> Set<Value> fails ParseError {
  claim @compared.size == (old @compared).size
  claim if succeeds { 1 <= result.size <= @value_count - old @value_count }

  @scanner.expect_token("(")
  var values = Set.of([@read_value()])
  while @scanner.eat_token(",") { values.put(@read_value()) }
  @scanner.expect_token(")")
  values
}

fn Parser.read_bound(edit self) -> Rank fails ParseError {
  _ = @scanner.skip_to_token()
  start = @scanner.offset()
  :number(rank) = @read_value() else fail @scanner.error_at(start, "only numbers have an order")
  rank
}

fn Parser.read_value(edit self) -> Value fails ParseError {
  claim @compared.size == (old @compared).size
  claim if succeeds { @value_count == old @value_count + 1 }

  first = @scanner.skip_to_token()
  start = @scanner.offset()
  @count_value()

  match first {
    some('"') => :text(@read_string())
    some('-' | '0'..='9') => {
      digits = @scanner.eat_while(literal_bytes)
      :number(number.parse(digits) else fail @scanner.error_at(start, "expected {number.limits()}"))
    }
    _ if @eat_keyword("true") => :boolean(true)
    _ if @eat_keyword("false") => :boolean(false)
    else => fail @scanner.error("expected a number, a text in double quotes, true or false")
  }
}

fn Parser.count_value(edit self) fails ParseError {
  if @value_count >= max_values { fail @scanner.error("a filter can have {max_values} values") }
  @value_count += 1
}

// Reads a JSON string, from its opening quote.
fn Parser.read_string(edit self) -> Text fails ParseError {
  start = @scanner.offset()
  @scanner.expect_token("\"")
  loop {
    _ = @scanner.eat_until_one_of(string_stops)
    if not @scanner.eat("\\") { break }
    _ = @scanner.next()  // An escaped quote doesn't end the string.
  }

  @scanner.expect_token("\"")
  json.unquote(@scanner.text_since(start)) else fail @scanner.error_at(start, "isn't a JSON string")
}

fn Parser.eat_keyword(edit self, keyword: Str) -> Bool { @scanner.eat_keyword(keyword, word_bytes) }
