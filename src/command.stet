// Reads the lines that clients send.
import ./event { Event }
import ./refusal { Refusal }

pub type Command = publish(Event)

pub fn parse(line: [u8]) -> Command fails Refusal {
  text = line.utf8() else fail Refusal { code: :bad_command, detail: "a line has to be UTF-8" }
  (verb, rest) = first_word(text)
  match verb {
    "publish" => :publish(event.parse(rest))
    else => fail Refusal { code: :bad_command, detail: "expected publish" }
  }
}

// Returns the first word, and what follows it.
fn first_word(text: Str) -> (Str, Str) {
  (word, rest) = text.trim().cut(' ')
  (word, (rest else "").trim_start())
}
