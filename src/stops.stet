// The ways that a command stops short, and what its user should do about each.

pub table Outcome | exit_code: u8 | advice: Str {
  not_ready       | 1             | "The folder isn't ready, so this run sent nothing."
}

// `reasons` has a line for each thing that went wrong.
pub data Stop { outcome: Outcome, reasons: List<Text> }

pub fn Stop.new(outcome: Outcome, take reason: Text) -> Stop { Stop { outcome, reasons: [reason] } }
