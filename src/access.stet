// Who may do what. Everyone who's signed in may read everything, and a coordinator's routes take
// `Staff`. Duties are looked up inside the change, so one that's been taken away ends at once.
import error
import server/saved_state { Tx }
import ./state { State }

pub fn check_transcriber(state: State, tx: Tx) {
  if not state.duties_of(tx.user_id).transcribes {
    fail error.forbidden("Only a transcriber may do that.", code: "not_a_transcriber")
  }
}
