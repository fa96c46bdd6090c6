// Releasing cleared chapters as volumes.
import error
import ./book { Book, chapters_are_in_order }
import ./clearance
import ./layout
import ./specs/sizes { has_true_size, measured_volumes_fit, measures, pages_fit }
import ./state { State }
import ./volumes { can_be_divided, Extent, extents_of }

// Returns the book with its first `chapter_count` chapters released.
pub fn release(state: State, book_id: Str, chapter_count: Int) -> Book {
  claim if succeeds and pages_fit(state) and state.books.row(book_id) is some(stored) {
    every volume in result.volumes {
      stored.volumes.has(volume) or has_true_size(state, book_id, stored, volume)
    }
  }

  var book = state.book(book_id), extents = List<Extent>()
  spec first = book.chapters.get(book.released_count)?.pages.first else 1
  for at in book.released_count..chapter_count {
    invariant if book.chapters.get(at) is some(next) { next.pages.first == first + extents.size }

    // So the volumes are divided by the very lines that their files will have.
    invariant measures(
      extents,
      state.print_pages(book_id, book, first, first + extents.size - 1),
      book.format,
    )
    invariant if pages_fit(state) { can_be_divided(extents, book.format) }

    if not clearance.is_cleared(state, book_id, book.chapter(at)) {
      fail error.conflict("Chapter {at + 1} has not been cleared.", code: "not_cleared")
    }

    extents.append(measure_chapter(state, book_id, book, at))
  }

  proof measured_volumes_fit(state, book_id, book, first, extents)
  book.release(chapter_count, extents)
  book
}

fn measure_chapter(state: State, book_id: Str, book: Book, at: Size) -> List<Extent> {
  require at < book.chapters.size
  spec range = book.chapters[at].pages
  claim measures(result, state.print_pages(book_id, book, range.first, range.last), book.format)
  claim if pages_fit(state) and state.books.row(book_id)?.format == book.format {
    can_be_divided(result, book.format)
  }

  pages = book.chapters[at].pages
  lines = List.filled_by(pages.size(), offset => {
    state.pages.read((book_id, pages.first + offset), page => layout.count_lines(page, book.format))
      else panic("a cleared chapter has all of its pages")
  })

  proof chapters_are_in_order(book, book.chapters.size)
  extents_of(lines)
}
