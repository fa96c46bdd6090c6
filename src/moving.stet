// Moving the page on which a chapter begins. Pages are stored by their numbers, so what's on them
// follows the new ranges by itself. Who may check them doesn't.
import ./book { Book, Chapter }
import ./page_range { PageRange }
import ./state { State }

// Makes the chapter at index `at` begin on page `first`, and returns the book.
pub fn move_start(edit state: State, book_id: Str, at: Int, first: Int) -> Book {
  var book = state.book(book_id)
  move = book.plan_move(at, first) else return book
  arriving = transcribers_of(state, book_id, book.chapters[move.from], move.pages)
  gaining = book.chapters[move.to]
  book.move_start(at, first, arriving)
  state.books.put(book_id, book)

  // Each part of the longer chapter may have been checked by a transcriber of the other.
  undo_checks(edit state, book_id, move.pages, gaining.transcribers)
  undo_checks(edit state, book_id, gaining.pages, arriving)
  book
}

// Those of the chapter's transcribers who may have changed one of these pages of it.
fn transcribers_of(state: State, book_id: Str, chapter: Chapter, pages: PageRange) -> List<Text> {
  chapter.transcribers.filter(transcriber => any number in pages.first..=pages.last {
    state.pages.read((book_id, number), page => page.may_be_work_of(transcriber)) == true
  })
}

fn undo_checks(edit state: State, book_id: Str, pages: PageRange, people: [Text]) {
  for number in pages.first..=pages.last {
    has_their_checks = state.pages.read((book_id, number), page => {
      page.corrections.any(correction => correction.was_closed_by(people))
    })

    if has_their_checks == true {
      _ = state.pages.update((book_id, number), page => page.undo_checks_by(people))
    }
  }
}
