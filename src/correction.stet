// Something to correct, which a touch proofreader marked on a line of the proof copy.
import ./decision { Decision, Note }
import ./page_map { Line }

// What was marked, which never changes. `offset` is how many lines it was below its page's rule,
// and `by` is a member's id.
pub data Mark { offset: Size, line: Line, note: Note, by: Text }

pub type CorrectionState = open | to_check | closed

// `decision` is the latest check, which may be about an earlier revision of the page.
pub data Correction { mark: Mark, state: CorrectionState = :open, decision: Decision? = none }

pub fn Correction.checked(self, decision: Decision) -> Correction {
  state: CorrectionState = match decision.verdict {
    :accept => :closed
    :send_back => :open
  }

  Correction { ..self, state, decision }
}

// It has to be checked again, though its latest decision stays on show.
pub fn Correction.reopened(self) -> Correction { Correction { ..self, state: :to_check } }

pub fn Correction.was_closed_by(self, people: [Text]) -> Bool {
  @state is :closed and @decision is some(latest) and people.has(latest.by)
}
