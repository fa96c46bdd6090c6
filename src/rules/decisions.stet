// Who may sign a chapter off, rule on a finding, or review a description or a removal.
part of rules

// A new verdict on a chapter is in the caller's own name, and they have the duty.
pub fn only_proofreaders_sign(before: State, after: State, user_id: Text) -> Bool {
  is_proofreader = before.duties_of(user_id).proofreads
  after.books.all_changes(before.books, (_, was, now) => {
    book = now else return true
    every at, chapter in book.chapters {
      chapter.proofreading is none
        or (is_proofreader and chapter.proofreading?.by == user_id)
        or (was is some(earlier_book) and had_verdict(earlier_book, at, chapter))
    }
  })
}

// A sign-off is about just the pages that were read, but a send-back outlasts a move.
fn had_verdict(earlier_book: Book, at: Int, chapter: Chapter) -> Bool {
  earlier_book.chapters.any(earlier => {
    earlier.pages == chapter.pages and earlier.proofreading == chapter.proofreading
  })
    or (not chapter.is_signed_off()
      and earlier_book.chapters.get(at) is some(moved)
      and moved.proofreading == chapter.proofreading)
}

// Each new ruling or review is in the caller's own name, and they have the duty that it needs.
pub fn only_proofreaders_rule_and_teachers_review(
  before: State,
  after: State,
  user_id: Text,
) -> Bool {
  duties = before.duties_of(user_id)
  after.pages.all_changes(before.pages, ((id, _), was, now) => {
    page = now else return true
    is_teacher = before.books.get(id) is some(book) and duties.is_teacher_of(book.subject)
    earlier = was else Page {}
    is_removal_review_allowed = page.removal_review is none
      or page.removal_review == earlier.removal_review
      or (is_teacher and page.removal_review?.by == user_id)

    is_removal_review_allowed and every at, passage in page.passages {
      (not has_new_review(passage, earlier.passages.get(at))
          or (is_teacher and passage.review?.by == user_id))
        and new_rulings(passage, earlier, at)
          .all(ruling => duties.proofreads and ruling.by == user_id)
    }
  })
}

pub fn has_independent_rulings(before: State, after: State) -> Bool {
  after.pages.all_changes(before.pages, ((id, number), was, now) => {
    page = now else return true
    transcribers = chapter_with(after, id, number)?.transcribers else List<Text>()
    earlier = was else Page {}
    every at, passage in page.passages {
      new_rulings(passage, earlier, at).all(ruling => not transcribers.has(ruling.by))
    }
  })
}

// A ruling that's carried over to different text, or to another finding, counts as a new one. So
// does an acceptance that's carried to another place.
fn new_rulings(passage: Passage, earlier: Page, at: Int) -> List<Decision> {
  claim if earlier.passages.get(at) is some(same) and same == passage { result.is_empty() }
  claim every ruling in result {
    any finding in passage.findings {
      finding.ruling == ruling
        and if earlier.passages.get(at) is some(same) and same.transcript == passage.transcript {
          not same.findings.has(finding)
        } else {
          not earlier.send_backs_of(passage.transcript).has(finding)
        }
    }
  }

  kept = if earlier.passages.get(at) is some(same) and same.transcript == passage.transcript {
    Set.of(same.findings)
  } else {
    Set.of(earlier.send_backs_of(passage.transcript))
  }

  passage.findings.filter_map(finding => if kept.has(finding) { none } else { finding.ruling })
}

fn has_new_review(passage: Passage, earlier: read Passage?) -> Bool {
  passage.review is not none
    and not (earlier is some(same)
      and same.transcript == passage.transcript
      and same.review == passage.review)
}
