// What the proofs of `State.rules` need to know about a move. None of this runs.
part of moving

proof fn transcribers_follow_the_move(
  before: State,
  after: State,
  book_id: Str,
  earlier_book: Book,
  book: Book,
  move: Move,
  arriving: [Text],
) {
  require book.chapters.size == earlier_book.chapters.size
  require move.from < book.chapters.size, move.to < book.chapters.size
  require before.books.row(book_id) == earlier_book, after.books.row(book_id) == book
  require every id: Text {
    id == book_id or identical(after.books.row(id), before.books.row(id))
  }

  require every id: Text {
    every number: Int {
      if after.pages.row((id, number)) is some(page) {
        before.pages.row((id, number)) is some(earlier)
          and page.transcribers == earlier.transcribers
      }
    }
  }

  // Each page is in its old chapter or the one that gained.
  require every index, chapter in earlier_book.chapters {
    every number in chapter.pages.first..=chapter.pages.last {
      book.chapters[index].pages.has(number)
        or (index == move.from
          and move.pages.has(number)
          and book.chapters[move.to].pages.has(number))
    }
  }

  // Each chapter keeps its transcribers, and the one that gained has those of its new pages too.
  require every index, chapter in earlier_book.chapters {
    every person in chapter.transcribers { book.chapters[index].transcribers.has(person) }
  }

  require every person in arriving { book.chapters[move.to].transcribers.has(person) }
  require every person in earlier_book.chapters[move.from].transcribers {
    every number in move.pages.first..=move.pages.last {
      if before.pages.row((book_id, number)) is some(page) and page.may_be_work_of(person) {
        arriving.has(person)
      }
    }
  }

  claim every chapter in earlier_book.chapters {
    rules.have_followed(before, book_id, chapter, book)
  }

  claim if validity.chapters_know_transcribers(before) {
    validity.chapters_know_transcribers(after)
  }
}

// The rules find the longer chapter by its pages, and see that its range is new.
proof fn rules_recognize_the_longer_chapter(earlier_book: Book, book: Book, at: Size) {
  require at < book.chapters.size, at < earlier_book.chapters.size
  require book.chapters[at].pages != earlier_book.chapters[at].pages
  require book.chapters[at].pages.has(earlier_book.chapters[at].pages.first)
  claim every number in book.chapters[at].pages.first..=book.chapters[at].pages.last {
    book.chapters.find_where(chapter => chapter.pages.has(number)) == Int(at)
  }

  claim every chapter in earlier_book.chapters { chapter.pages != book.chapters[at].pages }

  chapters_are_in_order(book, book.chapters.size)
}

// Each page that has changed is in the chapter that gained, and in no volume. Its only change is
// that corrections which the other part's transcribers closed have been reopened.
spec fn changes_only_the_longer_chapter(
  before: State,
  after: State,
  book_id: Str,
  earlier_book: Book,
  book: Book,
  move: Move,
  arriving: [Text],
) -> Bool {
  gaining = earlier_book.chapters.get(move.to) else return false
  longer = book.chapters.get(move.to) else return false
  every id: Text {
    every number: Int {
      identical(after.pages.row((id, number)), before.pages.row((id, number)))
        or (id == book_id
          and longer.pages.has(number)
          and (every volume in earlier_book.volumes { not volume.pages.has(number) })
          and before.pages.row((id, number)) is some(earlier)
          and after.pages.row((id, number)) is some(page)
          and rules.changes_only_by_reopening(page, earlier, longer.transcribers)
          and page.is_reopened_from(
            earlier,
            if move.pages.has(number) { gaining.transcribers } else { arriving },
          ))
    }
  }
}

// What's released is as it was, no chapter forgets a transcriber, and none has a new verdict.
spec fn rules_allow_the_book(before: State, book_id: Str, earlier: Book, book: Book) -> Bool {
  book.volumes == earlier.volumes
    and book.format == earlier.format
    and book.released_count == earlier.released_count
    and every index, was in earlier.chapters {
      book.chapters.get(index) is some(now)
        and (every person in was.transcribers { now.transcribers.has(person) })
        and rules.have_followed(before, book_id, was, book)
        and (now == was
          or (index >= earlier.released_count
            and not now.is_signed_off()
            and (now.proofreading is none or now.proofreading == was.proofreading)))
    }
}

// A page changes only by reopening, and only if it's in an unreleased chapter whose range is new.
spec fn rules_allow_the_pages(
  before: State,
  after: State,
  book_id: Str,
  earlier_book: Book,
  book: Book,
) -> Bool {
  every id: Text {
    every number: Int {
      identical(after.pages.row((id, number)), before.pages.row((id, number)))
        or (id == book_id
          and not earlier_book.has_released(number)
          and (every volume in earlier_book.volumes { not volume.pages.has(number) })
          and before.pages.row((id, number)) is some(earlier)
          and after.pages.row((id, number)) is some(page)
          and identical(page, Page { ..earlier, corrections: page.corrections })
          and book.chapters.first_where(chapter => chapter.pages.has(number)) is some(longer)
          and earlier_book.chapters.all(it => it.pages != longer.pages)
          and rules.changes_only_by_reopening(page, earlier, longer.transcribers))
    }
  }
}

spec fn keeps_rulings_and_reviews(before: State, after: State) -> Bool {
  every id: Text {
    every number: Int {
      if after.pages.row((id, number)) is some(page) {
        before.pages.row((id, number)) is some(earlier)
          and identical(page.passages, earlier.passages)
          and identical(page.removal_review, earlier.removal_review)
      }
    }
  }
}
