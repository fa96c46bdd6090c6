// The rules that tie books, pages and duties together. `State.rules` tests them on every change,
// whichever route made it. The routes refuse first, with a better message.
import ./book { Book }
import ./clearance
import ./decision { Decision }
import ./page { Finding, Page }
import ./state { State }

pub fn keeps_released_work(before: State, after: State) -> Bool {
  keeps_pages = after.pages.all_changes(before.pages, ((id, number), _, _) => {
    before.books.get(id) is some(book) and book.volumes.all(volume => not volume.pages.has(number))
  })

  keeps_pages and after.books.all_changes(before.books, (_, was, now) => {
    earlier = was else return true
    now is some(book) and book.volumes.first_items(earlier.volumes.size) == earlier.volumes
  })
}

pub fn releases_only_cleared(before: State, after: State) -> Bool {
  after.books.all_changes(before.books, (id, was, now) => {
    book = now else return true
    every at in (was?.released_count else 0)..book.released_count {
      clearance.is_cleared(after, id, book.chapters[at])
    }
  })
}

pub fn records_edits(before: State, after: State, user_id: Text) -> Bool {
  after.pages.all_changes(before.pages, ((id, number), was, now) => {
    if was.map(page => page.transcripts()) == now.map(page => page.transcripts()) { return true }
    after.books.get(id) is some(book) and book.chapters.any(chapter => {
      chapter.pages.has(number)
        and chapter.transcribers.has(user_id)
        and not chapter.is_signed_off()
    })
  })
}

pub fn keeps_transcribers(before: State, after: State) -> Bool {
  after.books.all_changes(before.books, (_, was, now) => {
    earlier_book = was else return true
    book = now else return false
    earlier_book.chapters.all(earlier => {
      earlier.transcribers.is_empty() or book.chapters.any(chapter => {
        chapter.pages == earlier.pages
          and earlier.transcribers.all(id => chapter.transcribers.has(id))
      })
    })
  })
}

pub fn has_true_proofreaders(before: State, after: State, user_id: Text) -> Bool {
  is_proofreader = before.duties_of(user_id).proofreads
  after.books.all_changes(before.books, (_, was, now) => {
    book = now else return true
    book.chapters.all(chapter => {
      decision = chapter.proofreading else return true
      (is_proofreader and decision.by == user_id)
        or (was is some(earlier_book) and earlier_book.chapters.any(earlier => {
          earlier.pages == chapter.pages and earlier.proofreading == decision
        }))
    })
  })
}

pub fn has_true_decisions(before: State, after: State, user_id: Text) -> Bool {
  duties = before.duties_of(user_id)
  after.pages.all_changes(before.pages, ((id, _), was, now) => {
    page = now else return true
    is_teacher = before.books.get(id) is some(book) and duties.is_teacher_of(book.subject)
    earlier_page = was else Page {}
    for at, passage in page.passages {
      var earlier_findings = Set<Finding>(), earlier_review: Decision? = none
      if earlier_page.passages.get(at) is some(earlier)
          and earlier.transcript == passage.transcript {
        earlier_findings = Set.of(earlier.findings)
        earlier_review = earlier.review
      }

      if passage.review is some(review) and earlier_review != review {
        if not (is_teacher and review.by == user_id) { return false }
      }

      for finding in passage.findings {
        if finding.ruling is some(ruling) and not earlier_findings.has(finding) {
          if not (duties.proofreads and ruling.by == user_id) { return false }
        }
      }
    }

    true
  })
}
