// The errors that clients are sent.

pub type Code =
  | bad_command
  | bad_name
  | bad_record
  | bad_filter
  | contradiction
  | no_such_filter
  | over_quota
  | too_long
  | too_slow
  | idle
  | full
  | shutting_down

// A program reads the code, and a person reads the detail.
pub data Refusal { code: Code, detail: Text }

pub fn Refusal.line(self) -> Text { "error {@code.name} {@detail}\n" }
