// What a person decided about a finding, a description, a removal, a correction or a chapter.

// `:accept` means that the braille may go out as it is.
pub type Verdict = accept | send_back

pub type Note = Text where it.char_count() <= 2_000, "may have up to 2,000 characters"

// `by` is a member's id.
pub data Decision { verdict: Verdict, note: Note, by: Text, at: Moment }
