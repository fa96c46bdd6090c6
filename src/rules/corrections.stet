// Who may mark and check corrections, and what else may change them.
part of rules

pub fn keeps_marks(before: State, after: State) -> Bool {
  after.pages.all_changes(before.pages, (_, was, now) => {
    earlier = was else return true
    page = now else return false
    page.corrections.map(it => it.mark).first_items(earlier.corrections.size)
      == earlier.corrections.map(it => it.mark)
  })
}

pub fn edits_need_checks(before: State, after: State) -> Bool {
  after.pages.all_changes(before.pages, (_, was, now) => {
    page = now else return true
    not is_edit(was, page) or page.corrections.all(correction => correction.state is :to_check)
  })
}

pub fn only_independent_proofreaders_mark_and_check(
  before: State,
  after: State,
  user_id: Text,
) -> Bool {
  is_proofreader = before.duties_of(user_id).proofreads
  after.pages.all_changes(before.pages, ((id, number), was, now) => {
    page = now else return true
    earlier = was else Page {}
    own_chapter = chapter_with(after, id, number)
    if own_chapter is some(moved)
        and has_moved(before, id, moved)
        and changes_only_by_reopening(page, earlier, moved.transcribers) {
      return true
    }

    is_edited = is_edit(was, page)
    is_independent = own_chapter is some(chapter) and not chapter.transcribers.has(user_id)

    every at, correction in page.corrections {
      is_carried_over(correction, earlier.corrections.get(at), is_edited)
        or (is_proofreader
          and is_independent
          and is_marked_or_checked_by(user_id, correction, is_new: at >= earlier.corrections.size))
    }
  })
}

fn has_moved(before: State, book_id: Str, chapter: Chapter) -> Bool {
  before.books.get(book_id) is some(book) and book.chapters.all(it => it.pages != chapter.pages)
}

// Whether each correction is as it was, or was closed by one of these people and has been reopened.
pub fn changes_only_by_reopening(page: Page, earlier: Page, people: [Text]) -> Bool {
  every at, correction in page.corrections {
    earlier.corrections.get(at) is some(same)
      and correction.decision == same.decision
      and (correction.state == same.state
        or (correction.state is :to_check and same.was_closed_by(people)))
  }
}

fn is_carried_over(correction: Correction, earlier: read Correction?, is_edited: Bool) -> Bool {
  earlier is some(same)
    and correction.decision == same.decision
    and (correction.state == same.state or (is_edited and correction.state is :to_check))
}

fn is_marked_or_checked_by(user_id: Text, correction: Correction, is_new: Bool) -> Bool {
  match correction.decision {
    none => is_new and correction.mark.by == user_id and correction.state is :open
    some(decision) => {
      not is_new
        and decision.by == user_id
        and (decision.verdict, correction.state) is (:accept, :closed) | (:send_back, :open)
    }
  }
}
