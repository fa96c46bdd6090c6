// What several routes take from a request.
import server/saved_state { Tx }
import ../decision { Decision, Note, Verdict }

// People count chapters, passages and findings from 1.
pub type Ordinal = Int where it >= 1

// A decision is always the caller's, whatever the request says.
pub fn decided(tx: Tx, verdict: Verdict, note: Note) -> Decision {
  Decision { verdict, note, by: tx.user_id, at: tx.now }
}
