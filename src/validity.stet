// What's true of the stored rows at all times. A new server starts out so, and `State.rules` proves
// that every change keeps it so. None of this is tested as the server runs.
import ./page { Passage, refers_unknown_cells }
import ./state { State }
import ./symbols { SymbolTable }

pub proof fn a_new_state_is_valid() {
  claim counts_edits(State {})
  claim chapters_know_transcribers(State {})
  claim refers_all_unknown(State {})
  claim has_released_only_accepted(State {})
}

pub spec fn counts_edits(state: State) -> Bool {
  every id: Text {
    if state.books.row(id) is some(book) { book.has_counted_edits() }
  }
}

// Whoever has changed a page is a transcriber of the chapter that has it now.
pub spec fn chapters_know_transcribers(state: State) -> Bool {
  every id: Text {
    every number: Int {
      if state.pages.row((id, number)) is some(page) and page.transcribers is some(people) {
        every person in people {
          state.books.row(id) is some(book) and any chapter in book.chapters {
            chapter.pages.has(number) and chapter.transcribers.has(person)
          }
        }
      }
    }
  }
}

// Each word that's missing from today's table has a finding, unless its passage is held for a
// recheck.
pub spec fn refers_all_unknown(state: State) -> Bool {
  every id: Text {
    every number: Int {
      if state.pages.row((id, number)) is some(page) {
        every passage in page.passages {
          is_referred_or_stale(passage, state.tables.row(passage.transcript.table))
        }
      }
    }
  }
}

spec fn is_referred_or_stale(passage: Passage, table: SymbolTable?) -> Bool {
  current = table else return false
  if passage.table_version == current.version {
    refers_unknown_cells(passage.mismatches(), passage.transcript.braille, current.symbols)
  } else {
    passage.table_version < current.version
  }
}

// Every page of every volume is stored, with all of its findings and descriptions accepted, and all
// of its corrections closed.
pub spec fn has_released_only_accepted(state: State) -> Bool {
  every id: Text {
    every number: Int {
      if state.books.row(id) is some(book) and book.has_released(number) {
        state.pages.row((id, number)) is some(page) and page.is_accepted()
      }
    }
  }
}

// A correction that's closed after a change was closed before it, on the very same text, or has
// just been accepted by a proofreader who isn't one of its chapter's transcribers.
pub spec fn closes_only_what_was_checked(before: State, after: State, user_id: Text) -> Bool {
  every id: Text {
    every number: Int {
      if after.pages.row((id, number)) is some(page) {
        every at, correction in page.corrections {
          if correction.state is :closed {
            before.pages.row((id, number)) is some(earlier)
              and earlier.transcripts() == page.transcripts()
              and earlier.corrections.get(at) is some(same)
              and (same.state is :closed
                or (correction.decision?.verdict == :accept
                  and may_check(before, id, number, user_id)))
          }
        }
      }
    }
  }
}

spec fn may_check(state: State, book_id: Text, number: Int, user_id: Text) -> Bool {
  state.duties.row(user_id)?.proofreads == true
    and state.books.row(book_id) is some(book)
    and any chapter in book.chapters {
      chapter.pages.has(number) and not chapter.transcribers.has(user_id)
    }
}
