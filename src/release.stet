// Releasing cleared chapters as volumes.
import error
import ./book { Book }
import ./clearance
import ./layout
import ./state { State }
import ./volumes { Extent, extents_of }

// Returns the book with its first `chapter_count` chapters released.
pub fn release(state: State, book_id: Str, chapter_count: Int) -> Book {
  var book = state.book(book_id), extents = List<Extent>()
  for at in book.released_count..chapter_count {
    chapter = book.chapter(at)
    if not clearance.is_cleared(state, book_id, chapter) {
      fail error.conflict("Chapter {at + 1} has not been cleared.", code: "not_cleared")
    }

    var lines = List<Size>()
    for number in chapter.pages.first..=chapter.pages.last {
      count = state.pages.read((book_id, number), page => layout.count_lines(page, book.format))
      lines.push(count else panic("a cleared chapter has all of its pages"))
    }

    extents.append(extents_of(lines))
  }

  book.release(chapter_count, extents)
  book
}
