// What's true of the stored rows at all times. A new server starts out so, and `State.rules` proves
// that every change keeps it so. None of this is tested as the server runs.
import ./state { State }

pub proof fn a_new_state_is_valid() { claim counts_edits(State {}) }

pub spec fn counts_edits(state: State) -> Bool {
  every id: Text {
    if state.books.row(id) is some(book) { book.has_counted_edits() }
  }
}
