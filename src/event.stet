// Reads the record that a publisher sends.
import json
import ./number
import ./refusal { Refusal }
import ./value { Fields }

// `record` is the JSON that subscribers are sent.
pub data Event { fields: Fields, record: Text }

pub fn parse(source: Str) -> Event fails Refusal {
  document = json.parse_with(source, json.Options {}) catch e { fail bad_record("{e}") }
  :object(members) = document.root().value() else fail bad_record("expected a JSON object")

  var fields = Fields()
  for member in members {
    fields[member.name] = match member.value.value() {
      :number(digits) => :number(
        number.parse(digits)
          else fail bad_record("{json.quote(member.name)} has to be {number.limits()}")
      )
      :text(text) => :text(text)
      :bool(truth) => :boolean(truth)

      // These are passed on in the record, but to a filter the field is missing.
      :null | :list(_) | :object(_) | :missing | :raw => continue
    }
  }

  // The record is written again, since its white space could hold a carriage return.
  Event { fields, record: document.json() }
}

fn bad_record(detail: Str) -> Refusal { Refusal { code: :bad_record, detail } }
