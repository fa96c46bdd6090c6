// The rules that tie books, pages and duties together. `State.rules` tests them on every change,
// whichever route made it. The routes refuse first, with a better message.
import ./book { Book, Chapter }
import ./clearance
import ./compare { Mismatch }
import ./correction { Correction }
import ./decision { Decision }
import ./page { Finding, Page, Passage }
import ./state { State }

pub fn keeps_released_work(before: State, after: State) -> Bool {
  keeps_pages = after.pages.all_changes(before.pages, ((id, number), _, _) => {
    before.books.get(id) is some(book) and book.volumes.all(volume => not volume.pages.has(number))
  })

  keeps_pages and after.books.all_changes(before.books, (_, was, now) => {
    earlier = was else return true
    now is some(book) and keeps_volumes(earlier, book)
  })
}

// A volume's file is laid out afresh each time, from the book's format and where its chapters
// begin.
fn keeps_volumes(earlier: Book, book: Book) -> Bool {
  book.volumes.first_items(earlier.volumes.size) == earlier.volumes
    and (earlier.volumes.is_empty() or book.format == earlier.format)
    and book.released_count >= earlier.released_count
    and every at in 0..earlier.released_count {
      book.chapters[at].pages == earlier.chapters[at].pages
    }
}

pub fn releases_only_cleared(before: State, after: State) -> Bool {
  after.books.all_changes(before.books, (id, was, now) => {
    book = now else return true
    every at in (was?.released_count else 0)..book.released_count {
      clearance.is_cleared(after, id, book.chapters[at])
    }
  })
}

pub fn records_edits(before: State, after: State, user_id: Text) -> Bool {
  after.pages.all_changes(before.pages, ((id, number), was, now) => {
    if was.map(page => page.transcripts()) == now.map(page => page.transcripts()) { return true }
    if not before.duties_of(user_id).transcribes { return false }
    after.books.get(id) is some(book) and book.chapters.any(chapter => {
      chapter.pages.has(number)
        and chapter.transcribers.has(user_id)
        and not chapter.is_signed_off()
    })
  })
}

// A decision names the revision that was read, so different text or findings need a new one.
pub fn raises_revisions(before: State, after: State) -> Bool {
  after.pages.all_changes(before.pages, ((id, number), was, now) => {
    earlier = was else return true
    page = now else return false
    if page.transcripts() != earlier.transcripts() {
      return page.revision > earlier.revision
        and chapter_with(before, id, number) is some(earlier_chapter)
        and chapter_with(after, id, number) is some(chapter)
        and chapter.revision > earlier_chapter.revision
    }

    page.revision > earlier.revision
      or (page.revision == earlier.revision and has_same_findings(earlier, page))
  })
}

fn has_same_findings(earlier: Page, page: Page) -> Bool {
  every at, passage in page.passages {
    earlier.passages.get(at) is some(same)
      and same.findings.size == passage.findings.size
      and every index, finding in passage.findings {
        same.findings[index].mismatch == finding.mismatch
      }
  }
}

fn chapter_with(state: State, book_id: Str, number: Int) -> Chapter? {
  book = try state.books.get(book_id)
  book.chapters.first_where(chapter => chapter.pages.has(number))
}

// A chapter keeps its pages when the contents are corrected, and its number in a move.
pub fn keeps_transcribers(before: State, after: State) -> Bool {
  after.books.all_changes(before.books, (id, was, now) => {
    earlier_book = was else return true
    book = now else return false
    every at, earlier in earlier_book.chapters {
      earlier.transcribers.is_empty()
        or book.chapters.any(it => it.pages == earlier.pages and has_transcribers_of(it, earlier))
        or (book.chapters.get(at) is some(moved)
          and has_transcribers_of(moved, earlier)
          and transcribers_follow_pages(before, id, earlier, book))
    }
  })
}

fn has_transcribers_of(chapter: Chapter, earlier: Chapter) -> Bool {
  earlier.transcribers.all(id => chapter.transcribers.has(id))
}

fn transcribers_follow_pages(before: State, book_id: Str, earlier: Chapter, book: Book) -> Bool {
  claim result == have_followed(before, book_id, earlier, book)

  every number in earlier.pages.first..=earlier.pages.last {
    book.chapters.any(chapter => {
      chapter.pages.has(number) and earlier.transcribers.all(id => {
        chapter.transcribers.has(id)
          or before.pages.read((book_id, number), page => page.may_be_work_of(id)) != true
      })
    })
  }
}

pub spec fn have_followed(before: State, book_id: Str, earlier: Chapter, book: Book) -> Bool {
  opaque
  every number in earlier.pages.first..=earlier.pages.last {
    any chapter in book.chapters {
      has_page_with_transcribers(chapter, number, before.pages.row((book_id, number)), earlier)
    }
  }
}

pub spec fn has_page_with_transcribers(
  chapter: Chapter,
  number: Int,
  stored: Page?,
  earlier: Chapter,
) -> Bool {
  chapter.pages.has(number) and every id in earlier.transcribers {
    if stored is some(page) and page.may_be_work_of(id) { chapter.transcribers.has(id) }
  }
}

pub fn pages_know_transcribers(before: State, after: State, user_id: Text) -> Bool {
  after.pages.all_changes(before.pages, (_, was, now) => {
    page = now else return true
    ids = page.transcribers else return was is some(older) and older.transcribers is none
    earlier = was else return ids.has(user_id)
    earlier.transcribers is some(earlier_ids)
      and earlier_ids.all(id => ids.has(id))
      and (page.transcripts() == earlier.transcripts() or ids.has(user_id))
  })
}

pub fn has_true_proofreaders(before: State, after: State, user_id: Text) -> Bool {
  is_proofreader = before.duties_of(user_id).proofreads
  after.books.all_changes(before.books, (_, was, now) => {
    book = now else return true
    every at, chapter in book.chapters {
      chapter.proofreading is none
        or (is_proofreader and chapter.proofreading?.by == user_id)
        or (was is some(earlier_book) and had_verdict(earlier_book, at, chapter))
    }
  })
}

// A sign-off is about just the pages that were read, but a send-back outlasts a move.
fn had_verdict(earlier_book: Book, at: Int, chapter: Chapter) -> Bool {
  earlier_book.chapters.any(earlier => {
    earlier.pages == chapter.pages and earlier.proofreading == chapter.proofreading
  })
    or (not chapter.is_signed_off()
      and earlier_book.chapters.get(at) is some(moved)
      and moved.proofreading == chapter.proofreading)
}

pub fn has_true_decisions(before: State, after: State, user_id: Text) -> Bool {
  duties = before.duties_of(user_id)
  after.pages.all_changes(before.pages, ((id, _), was, now) => {
    page = now else return true
    is_teacher = before.books.get(id) is some(book) and duties.is_teacher_of(book.subject)
    earlier = was else Page {}
    has_true_removal_review = page.removal_review is none
      or page.removal_review == earlier.removal_review
      or (is_teacher and page.removal_review?.by == user_id)

    has_true_removal_review and every at, passage in page.passages {
      (not has_new_review(passage, earlier.passages.get(at))
          or (is_teacher and passage.review?.by == user_id))
        and new_rulings(passage, earlier, at)
          .all(ruling => duties.proofreads and ruling.by == user_id)
    }
  })
}

pub fn has_independent_rulings(before: State, after: State) -> Bool {
  after.pages.all_changes(before.pages, ((id, number), was, now) => {
    page = now else return true
    transcribers = chapter_with(after, id, number)?.transcribers else List<Text>()
    earlier = was else Page {}
    every at, passage in page.passages {
      new_rulings(passage, earlier, at).all(ruling => not transcribers.has(ruling.by))
    }
  })
}

// While a passage is unchanged, only another ruling ends one that sent it back, wherever on its
// page the passage goes.
pub fn keeps_send_backs(before: State, after: State) -> Bool {
  after.pages.all_changes(before.pages, (_, was, now) => {
    earlier = was else return true
    page = now else return false
    has_kept_send_backs(page, earlier)
  })
}

fn has_kept_send_backs(page: Page, earlier: Page) -> Bool {
  every at, passage in page.passages {
    if earlier.passages.get(at) is some(same) and same.transcript == passage.transcript {
      has_rulings_on_send_backs(passage, same)
    } else {
      has_taken_send_backs(passage, earlier)
    }
  }
}

// A passage may land where an accepted twin was, and so take nothing. But unless one of them was
// removed, another is then in a new place, and has the send-back.
pub proof fn other_passages_lift_no_send_back(
  page: Page,
  earlier: Page,
  at: Int,
  mismatch: Mismatch,
) {
  require has_kept_send_backs(page, earlier)
  claim if earlier.passages.get(at) is some(moved)
      and moved.has_send_back(mismatch)
      and page.passages.get(at)?.transcript != moved.transcript
      and twin_count(page.passages, moved) >= twin_count(earlier.passages, moved) {
    any twin in page.passages {
      twin.transcript == moved.transcript and twin.has_send_back(mismatch)
    }
  }

  if earlier.passages.get(at) is some(moved) {
    twins_need_places(page.passages, earlier.passages, moved, at)
  }
}

spec fn twin_count(passages: [Passage], passage: Passage) -> Int {
  passages.count(it => it.transcript == passage.transcript)
}

// If no twin is in a new place, there can't be more of them, and there are fewer if one has left.
proof fn twins_need_places(now: [Passage], was: [Passage], moved: Passage, left: Int) {
  decreases now.size
  claim if every at, it in now {
    it.transcript != moved.transcript or was.get(at)?.transcript == moved.transcript
  } {
    has_left = was.get(left)?.transcript == moved.transcript
      and now.get(left)?.transcript != moved.transcript
    twin_count(now, moved) + Int(has_left) <= twin_count(was, moved)
  }

  if now.size > 0 and was.size > 0 { twins_need_places(now[1..], was[1..], moved, left - 1) }
}

fn has_taken_send_backs(passage: Passage, earlier: Page) -> Bool {
  claim result == passage.has_twins_send_backs(earlier)

  taken = Set.of(passage.findings.filter(it => it.is_sent_back()).map(it => it.mismatch))
  earlier.passages.all(twin => {
    twin.transcript != passage.transcript
      or twin.findings.all(finding => not finding.is_sent_back() or taken.has(finding.mismatch))
  })
}

fn has_rulings_on_send_backs(passage: Passage, earlier: Passage) -> Bool {
  claim result == every sent_back in earlier.findings {
    sent_back.ruling?.verdict != :send_back or any finding in passage.findings {
      finding.mismatch == sent_back.mismatch and finding.ruling is not none
    }
  }

  ruled = Set.of(passage.findings.filter(it => it.ruling is not none).map(it => it.mismatch))
  earlier.findings.all(
    finding => finding.ruling?.verdict != :send_back or ruled.has(finding.mismatch)
  )
}

// Losing a diagram starts the wait for a teacher. Nothing else does, except an edit of what they
// accepted.
pub fn records_removals(before: State, after: State) -> Bool {
  after.pages.all_changes(before.pages, (_, was, now) => {
    earlier = was else Page {}
    page = now else Page {}
    if page.has_lost_diagram(earlier) {
      page.diagram_removed and page.removal_review is none
    } else {
      is_outdated =
        earlier.removal_review?.verdict == :accept and earlier.transcripts() != page.transcripts()
      page.diagram_removed == earlier.diagram_removed
        and (page.removal_review is not none or earlier.removal_review is none or is_outdated)
    }
  })
}

// A teacher who accepts a removal has judged the whole page without that diagram.
pub fn edits_need_removal_reviews(before: State, after: State) -> Bool {
  after.pages.all_changes(before.pages, (_, was, now) => {
    page = now else return true
    page.removal_review?.verdict != :accept
      or (was else Page {}).transcripts() == page.transcripts()
  })
}

// The layout would cut a wider word, and its end could then read as something else. A page that an
// older build saved may have one, until it's edited.
pub fn new_words_fit(before: State, after: State) -> Bool {
  after.pages.all_changes(before.pages, ((id, _), was, now) => {
    page = now else return true
    if was is some(earlier) and earlier.transcripts() == page.transcripts() { return true }
    after.books.get(id) is some(book) and page.passages.all(passage => {
      passage.transcript.braille.words().all(word => word.cells.size <= book.format.cells_per_line)
    })
  })
}

pub fn keeps_marks(before: State, after: State) -> Bool {
  after.pages.all_changes(before.pages, (_, was, now) => {
    earlier = was else return true
    page = now else return false
    page.corrections.map(it => it.mark).first_items(earlier.corrections.size)
      == earlier.corrections.map(it => it.mark)
  })
}

pub fn edits_need_checks(before: State, after: State) -> Bool {
  after.pages.all_changes(before.pages, (_, was, now) => {
    page = now else return true
    (was else Page {}).transcripts() == page.transcripts()
      or page.corrections.all(correction => correction.state is :to_check)
  })
}

pub fn has_true_corrections(before: State, after: State, user_id: Text) -> Bool {
  is_proofreader = before.duties_of(user_id).proofreads
  after.pages.all_changes(before.pages, ((id, number), was, now) => {
    page = now else return true
    earlier = was else Page {}
    own_chapter = chapter_with(after, id, number)
    if own_chapter is some(moved)
        and has_moved(before, id, moved)
        and only_undoes_checks(page, earlier, moved.transcribers) {
      return true
    }

    is_edited = earlier.transcripts() != page.transcripts()
    is_independent = own_chapter is some(chapter) and not chapter.transcribers.has(user_id)

    every at, correction in page.corrections {
      is_carried_over(correction, earlier.corrections.get(at), is_edited)
        or (is_proofreader
          and is_independent
          and is_marked_or_checked_by(user_id, correction, is_new: at >= earlier.corrections.size))
    }
  })
}

fn is_carried_over(correction: Correction, earlier: read Correction?, is_edited: Bool) -> Bool {
  earlier is some(same)
    and correction.decision == same.decision
    and (correction.state == same.state or (is_edited and correction.state is :to_check))
}

// Whether the only corrections that have changed are those whose checks by these people were
// undone.
pub fn only_undoes_checks(page: Page, earlier: Page, people: [Text]) -> Bool {
  every at, correction in page.corrections {
    earlier.corrections.get(at) is some(same)
      and correction.decision == same.decision
      and (correction.state == same.state
        or (correction.state is :to_check and same.was_closed_by(people)))
  }
}

fn has_moved(before: State, book_id: Str, chapter: Chapter) -> Bool {
  before.books.get(book_id) is some(book) and book.chapters.all(it => it.pages != chapter.pages)
}

fn is_marked_or_checked_by(user_id: Text, correction: Correction, is_new: Bool) -> Bool {
  match correction.decision {
    none => is_new and correction.mark.by == user_id and correction.state is :open
    some(decision) => {
      not is_new
        and decision.by == user_id
        and (decision.verdict, correction.state) is (:accept, :closed) | (:send_back, :open)
    }
  }
}

// A ruling that's carried over to different text, or to another finding, counts as a new one. So
// does an acceptance that's carried to another place.
fn new_rulings(passage: Passage, earlier: Page, at: Int) -> List<Decision> {
  claim if earlier.passages.get(at) is some(same) and same == passage { result.is_empty() }
  claim every ruling in result {
    any finding in passage.findings {
      finding.ruling == ruling
        and if earlier.passages.get(at) is some(same) and same.transcript == passage.transcript {
          not same.findings.has(finding)
        } else {
          not earlier.send_backs_of(passage.transcript).has(finding)
        }
    }
  }

  kept = if earlier.passages.get(at) is some(same) and same.transcript == passage.transcript {
    Set.of(same.findings)
  } else {
    Set.of(earlier.send_backs_of(passage.transcript))
  }

  passage.findings.filter_map(finding => if kept.has(finding) { none } else { finding.ruling })
}

fn has_new_review(passage: Passage, earlier: read Passage?) -> Bool {
  passage.review is not none
    and not (earlier is some(same)
      and same.transcript == passage.transcript
      and same.review == passage.review)
}
