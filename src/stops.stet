// The ways that a command stops short, and what its user should do about each.

pub table Outcome | exit_code: u8 | advice: Str {
  not_ready       | 1             | "The folder isn't ready, so this run sent nothing."
  not_found       | 1             | "There's nothing to withdraw."
  bad_setting     | 2             | "This run sent nothing."
  can_finish      | 3             | "The release can be finished. Keep the files that were uploaded, and run publish."
  must_withdraw   | 4             | "These files can't finish the release. Withdraw it, and use a new version."
  withdrawn       | 5             | "A withdrawn release can't be finished. Use a new version."
  undecided       | 6             | "It isn't known how the release stands. Withdraw nothing yet, and try again."
  half_withdrawn  | 7             | "A withdrawal has begun, and isn't known to be finished. Run withdraw."
  already_whole   | 8             | "The index already has a whole release from other files. Don't withdraw it for this."
  fewer_platforms | 8             | "Don't withdraw it for this. Add those platforms beside the index's own files, or in a new version."
}

// A mark on the site rules these out.
pub spec fn Outcome.presumes_no_mark(self) -> Bool {
  self is :can_finish | :must_withdraw | :already_whole | :fewer_platforms
}

// Whoever runs `docs` may have neither the builds nor the upload token.
pub table docs_advice(outcome: Outcome) -> Str {
  :not_found      => "This run sent nothing. Once all of the release is on the index, run docs again."
  :can_finish     => "The documentation isn't known to be up. Mend the cause, and run docs again."
  :withdrawn      => "A withdrawn release's documentation can't be changed."
  :undecided      => "It isn't known how the release stands. Wait for the index, and run docs again."
  :half_withdrawn => "A withdrawal has begun, and isn't known to be finished. Tell whoever began it."
  :not_ready or :bad_setting or :must_withdraw or :already_whole or :fewer_platforms => outcome.advice
}

// `reasons` has a line for each thing that went wrong.
pub data Stop { outcome: Outcome, reasons: List<Text> }

pub fn Stop.new(outcome: Outcome, take reason: Text) -> Stop { Stop { outcome, reasons: [reason] } }
