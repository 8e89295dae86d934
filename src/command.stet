// Reads the lines that clients send.
import ./contradiction { ConsistentFilter }
import ./event { Event }
import ./filter { max_filter_name_size }
import ./quota { Cost }
import ./refusal { Refusal }
import ./syntax

const name_bytes = ascii_set_where(c => c is 'a'..='z' | 'A'..='Z' | '0'..='9' | '_' | '-' | '.')

pub type Command =
  | publish(Event)
  | subscribe(name: Text, filter: ConsistentFilter, cost: Cost)
  | unsubscribe(name: Text)

// True for a publish or a subscribe. Unlike `parse`, this takes no memory.
pub fn adds_data(line: [u8]) -> Bool {
  line.utf8() is some(text) and first_word(text).0 is "publish" | "subscribe"
}

pub fn parse(line: [u8]) -> Command fails Refusal {
  claim if succeeds { adds_data(line) == (result is not :unsubscribe(_)) }

  text = line.utf8() else fail Refusal { code: :bad_command, detail: "a line has to be UTF-8" }
  (verb, rest) = first_word(text)
  match verb {
    "publish" => :publish(event.parse(rest))
    "subscribe" => {
      (word, source) = first_word(rest)
      name = parse_name(word)
      syntax.Parsed { filter, value_count } = take syntax.parse(source)
      :subscribe(name, contradiction.check(filter), Cost { size: source.size, value_count })
    }
    "unsubscribe" => :unsubscribe(parse_name(rest))
    else => fail Refusal {
      code: :bad_command,
      detail: "expected publish, subscribe or unsubscribe",
    }
  }
}

// Returns the first word, and what follows it.
fn first_word(text: Str) -> (Str, Str) {
  (word, rest) = text.trim().cut(' ')
  (word, (rest else "").trim_start())
}

fn parse_name(name: Str) -> Text fails Refusal {
  if 1 <= name.size <= max_filter_name_size and name.bytes.all(byte => name_bytes.has(byte)) {
    return name
  }

  fail Refusal {
    code: :bad_name,
    detail: "a name is 1 to {max_filter_name_size} letters, digits, dots, dashes and underscores",
  }
}
