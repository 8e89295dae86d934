// Reads the record that a publisher sends.
import json
import ./refusal { Refusal }

// `record` is the JSON that subscribers are sent.
pub data Event { record: Text }

pub fn parse(source: Str) -> Event fails Refusal {
  document = json.parse_with(source, json.Options {}) catch e { fail bad_record("{e}") }
  if document.root().value() is not :object(_) { fail bad_record("expected a JSON object") }

  // The record is written again, since its white space could hold a carriage return.
  Event { record: document.json() }
}

fn bad_record(detail: Str) -> Refusal { Refusal { code: :bad_record, detail } }
