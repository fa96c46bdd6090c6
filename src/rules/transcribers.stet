// Chapters and pages remember who has changed them, so that nobody checks their own work.
part of rules

// A chapter keeps its pages when the contents are corrected, and its number in a move.
pub fn keeps_transcribers(before: State, after: State) -> Bool {
  after.books.all_changes(before.books, (id, was, now) => {
    earlier_book = was else return true
    book = now else return false
    every at, earlier in earlier_book.chapters {
      earlier.transcribers.is_empty()
        or book.chapters.any(it => it.pages == earlier.pages and has_transcribers_of(it, earlier))
        or (book.chapters.get(at) is some(moved)
          and has_transcribers_of(moved, earlier)
          and transcribers_follow_pages(before, id, earlier, book))
    }
  })
}

fn has_transcribers_of(chapter: Chapter, earlier: Chapter) -> Bool {
  earlier.transcribers.all(id => chapter.transcribers.has(id))
}

fn transcribers_follow_pages(before: State, book_id: Str, earlier: Chapter, book: Book) -> Bool {
  claim result == have_followed(before, book_id, earlier, book)

  every number in earlier.pages.first..=earlier.pages.last {
    book.chapters.any(chapter => {
      chapter.pages.has(number) and earlier.transcribers.all(id => {
        chapter.transcribers.has(id)
          or before.pages.read((book_id, number), page => page.may_be_work_of(id)) != true
      })
    })
  }
}

pub spec fn have_followed(before: State, book_id: Str, earlier: Chapter, book: Book) -> Bool {
  opaque
  every number in earlier.pages.first..=earlier.pages.last {
    any chapter in book.chapters {
      has_page_with_transcribers(chapter, number, before.pages.row((book_id, number)), earlier)
    }
  }
}

spec fn has_page_with_transcribers(
  chapter: Chapter,
  number: Int,
  stored: Page?,
  earlier: Chapter,
) -> Bool {
  chapter.pages.has(number) and every id in earlier.transcribers {
    if stored is some(page) and page.may_be_work_of(id) { chapter.transcribers.has(id) }
  }
}

pub fn pages_know_transcribers(before: State, after: State, user_id: Text) -> Bool {
  after.pages.all_changes(before.pages, (_, was, now) => {
    page = now else return true
    ids = page.transcribers else return was is some(older) and older.transcribers is none
    earlier = was else return ids.has(user_id)
    earlier.transcribers is some(earlier_ids)
      and earlier_ids.all(id => ids.has(id))
      and (not is_edit(was, page) or ids.has(user_id))
  })
}
