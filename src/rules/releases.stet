// What may be released, and that it never changes afterwards.
part of rules

pub fn keeps_released_work(before: State, after: State) -> Bool {
  keeps_pages = after.pages.all_changes(before.pages, ((id, number), _, _) => {
    before.books.get(id) is some(book) and book.volumes.all(volume => not volume.pages.has(number))
  })

  keeps_pages and after.books.all_changes(before.books, (_, was, now) => {
    earlier = was else return true
    now is some(book) and keeps_volumes(earlier, book)
  })
}

// A volume's file is laid out afresh each time, from the book's format and where its chapters
// begin.
fn keeps_volumes(earlier: Book, book: Book) -> Bool {
  book.volumes.first_items(earlier.volumes.size) == earlier.volumes
    and (earlier.volumes.is_empty() or book.format == earlier.format)
    and book.released_count >= earlier.released_count
    and every at in 0..earlier.released_count {
      book.chapters[at].pages == earlier.chapters[at].pages
    }
}

pub fn releases_only_cleared(before: State, after: State) -> Bool {
  after.books.all_changes(before.books, (id, was, now) => {
    book = now else return true
    every at in (was?.released_count else 0)..book.released_count {
      clearance.is_cleared(after, id, book.chapters[at])
    }
  })
}
