// Moving the page on which a chapter begins. Pages are stored by their numbers, so what's on them
// follows the new ranges by itself. Who may check them doesn't.
import ./book { Book, Chapter, chapters_are_in_order, Move }
import ./correction { Correction }
import ./page { Page }
import ./page_range { PageRange }
import ./rules
import ./state { State }
import ./validity

part moving_proofs

// Makes the chapter at index `at` begin on page `first`, and returns the book.
pub fn move_start(edit state: State, book_id: Str, at: Int, first: Int) -> Book {
  claim succeeds
    == ((old state).books.row(book_id) is some(earlier) and earlier.may_start(at, first))
  claim if succeeds and (old state).books.row(book_id) is some(earlier) {
    state.books.row(book_id) == result and result.is_moved_from(earlier, at, first)
  }

  // Nothing that was decided about a chapter's earlier proof counts for its new one.
  claim if succeeds
      and (old state).books.row(book_id) is some(earlier)
      and earlier.has_counted_edits() {
    every index, chapter in result.chapters {
      earlier.chapters.get(index)?.pages == chapter.pages
        or (not chapter.is_signed_off()
          and every other in earlier.chapters { other.revision < chapter.revision })
    }
  }

  claim if succeeds and (old state).books.row(book_id) is some(earlier) {
    (now, was) = (result.chapters, earlier.chapters)
    has_independent_checks(state, book_id, now[at], was[at], was[at - 1])
      and has_independent_checks(state, book_id, now[at - 1], was[at - 1], was[at])
  }

  claim every id: Text {
    every number: Int {
      if (old state).pages.row((id, number)) is some(earlier) {
        state.pages.row((id, number)) is some(page) and has_lost_nothing(page, earlier)
      }
    }
  }

  // The rest are for the proofs of `State.rules`, and moving_proofs.stet has their terms.
  claim keeps_rulings_and_reviews(old state, state)
  claim every id: Text {
    id == book_id or identical(state.books.row(id), (old state).books.row(id))
  }

  claim if succeeds and (old state).books.row(book_id) is some(earlier) {
    rules_allow_the_book(old state, book_id, earlier, result)
  }

  claim if succeeds and (old state).books.row(book_id) is some(earlier) {
    rules_allow_the_pages(old state, state, book_id, earlier, result)
  }

  var book = state.book(book_id)
  spec unmoved = book
  move = book.plan_move(at, first) else return book
  arriving = transcribers_of(state, book_id, book.chapters[move.from], move.pages)
  gaining = book.chapters[move.to]
  book.move_start(at, first, arriving)
  state.books.put(book_id, book)

  // Each part of the longer chapter may have been checked by a transcriber of the other.
  reopen_corrections(edit state, book_id, move.pages, gaining.transcribers)
  reopen_corrections(edit state, book_id, gaining.pages, arriving)

  // The rest only guides the proof.
  proof transcribers_follow_the_move(old state, state, book_id, unmoved, book, move, arriving)
  proof rules_recognize_the_longer_chapter(unmoved, book, move.to)
  prove changes_only_the_longer_chapter(old state, state, book_id, unmoved, book, move, arriving)
  book
}

// Those of the chapter's transcribers who may have changed one of these pages of it.
fn transcribers_of(state: State, book_id: Str, chapter: Chapter, pages: PageRange) -> List<Text> {
  claim every person in result { chapter.transcribers.has(person) }
  claim every person in chapter.transcribers {
    result.has(person) == any number in pages.first..=pages.last {
      state.pages.row((book_id, number)) is some(page) and page.may_be_work_of(person)
    }
  }

  chapter.transcribers.filter(transcriber => any number in pages.first..=pages.last {
    state.pages.read((book_id, number), page => page.may_be_work_of(transcriber)) == true
  })
}

fn reopen_corrections(edit state: State, book_id: Str, pages: PageRange, people: [Text]) {
  claim has_reopened_just_these_pages(state, old state, book_id, pages.first, pages.last, people)
  claim if validity.chapters_know_transcribers(old state) {
    validity.chapters_know_transcribers(state)
  }

  for number in pages.first..pages.last + 1 {
    invariant has_reopened_just_these_pages(
      state,
      old state,
      book_id,
      pages.first,
      number - 1,
      people,
    )

    has_any_to_reopen = state.pages.read((book_id, number), page => {
      page.corrections.any(correction => correction.was_closed_by(people))
    })

    if has_any_to_reopen == true {
      _ = state.pages.update((book_id, number), page => page.reopen_corrections_closed_by(people))
    }
  }
}

spec fn has_reopened_just_these_pages(
  state: State,
  before: State,
  book_id: Str,
  first: Int,
  last: Int,
  people: [Text],
) -> Bool {
  every id: Text {
    every number: Int {
      if id == book_id
          and first <= number <= last
          and before.pages.row((id, number)) is some(earlier) {
        state.pages.row((id, number)) is some(page) and page.is_reopened_from(earlier, people)
      } else {
        identical(state.pages.row((id, number)), before.pages.row((id, number)))
      }
    }
  }
}

// No page that the chapter has gained from its neighbor has a correction that was closed by one of
// its earlier transcribers, and none of its earlier pages has one closed by that page's.
spec fn has_independent_checks(
  state: State,
  book_id: Str,
  chapter: Chapter,
  earlier: Chapter,
  neighbor: Chapter,
) -> Bool {
  every number in neighbor.pages.first..=neighbor.pages.last {
    if chapter.pages.has(number) and state.pages.row((book_id, number)) is some(gained) {
      (every person in earlier.transcribers { not has_closed(person, gained) })
        and every own in earlier.pages.first..=earlier.pages.last {
          every person in neighbor.transcribers {
            if gained.may_be_work_of(person) and state.pages.row((book_id, own)) is some(page) {
              not has_closed(person, page)
            }
          }
        }
    }
  }
}

spec fn has_closed(person: Text, page: Page) -> Bool {
  any correction in page.corrections {
    correction.state is :closed and correction.decision?.by == person
  }
}

spec fn has_lost_nothing(page: Page, earlier: Page) -> Bool {
  page == Page { ..earlier, corrections: page.corrections }
    and page.corrections.size == earlier.corrections.size
    and every at, correction in page.corrections {
      correction == earlier.corrections[at]
        or correction == Correction { ..earlier.corrections[at], state: :to_check }
    }
}
