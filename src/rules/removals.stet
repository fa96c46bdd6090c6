// A page that has lost a diagram waits for a teacher.
part of rules

// Losing a diagram starts the wait for a teacher. Nothing else does, except an edit of what they
// accepted.
pub fn records_removals(before: State, after: State) -> Bool {
  after.pages.all_changes(before.pages, (_, was, now) => {
    earlier = was else Page {}
    page = now else Page {}
    if page.has_lost_diagram(earlier) {
      page.diagram_removed and page.removal_review is none
    } else {
      is_outdated = earlier.removal_review?.verdict == :accept and is_edit(was, page)
      page.diagram_removed == earlier.diagram_removed
        and (page.removal_review is not none or earlier.removal_review is none or is_outdated)
    }
  })
}

// A teacher who accepts a removal has judged the whole page without that diagram.
pub fn edits_need_removal_reviews(before: State, after: State) -> Bool {
  after.pages.all_changes(before.pages, (_, was, now) => {
    page = now else return true
    page.removal_review?.verdict != :accept or not is_edit(was, page)
  })
}
