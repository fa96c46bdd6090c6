// Moving the page on which a chapter begins. Pages are stored by their numbers, so what's on them
// follows the new ranges by itself. Who may check them doesn't.
import ./book { Book, Chapter }
import ./page_range { PageRange }
import ./state { State }

// Makes the chapter at index `at` begin on page `first`, and returns the book.
pub fn move_start(edit state: State, book_id: Str, at: Int, first: Int) -> Book {
  var book = state.book(book_id)
  move = book.plan_move(at, first) else return book
  arriving = transcribers_of(state, book_id, book.chapters[move.from], move.pages)
  book.move_start(at, first, arriving)
  state.books.put(book_id, book)
  book
}

// Those of the chapter's transcribers who may have changed one of these pages of it.
fn transcribers_of(state: State, book_id: Str, chapter: Chapter, pages: PageRange) -> List<Text> {
  chapter.transcribers.filter(transcriber => any number in pages.first..=pages.last {
    state.pages.read((book_id, number), page => page.may_be_work_of(transcriber)) == true
  })
}
