// Who may do what. Everyone who's signed in may read everything, and a coordinator's routes take
// `Staff`. Duties are looked up inside the change, so one that's been taken away ends at once.
import error
import server/saved_state { Tx }
import ./state { State }

pub fn check_transcriber(state: State, tx: Tx) {
  if not state.duties_of(tx.user_id).transcribes {
    fail error.forbidden("Only a transcriber may do that.", code: "not_a_transcriber")
  }
}

pub fn check_proofreader(state: State, tx: Tx) {
  if not state.duties_of(tx.user_id).proofreads {
    fail error.forbidden("Only a touch proofreader may do that.", code: "not_a_proofreader")
  }
}

pub fn check_teacher(state: State, tx: Tx, subject: Str) {
  if not state.duties_of(tx.user_id).is_teacher_of(subject) {
    fail error.forbidden("Only a teacher of the book's subject may do that.", code: "not_a_teacher")
  }
}
