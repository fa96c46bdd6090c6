// Who may edit a page, and what every edit has to do.
part of rules

pub fn records_edits(before: State, after: State, user_id: Text) -> Bool {
  after.pages.all_changes(before.pages, ((id, number), was, now) => {
    if now is some(page) and not is_edit(was, page) { return true }
    if not before.duties_of(user_id).transcribes { return false }
    after.books.get(id) is some(book) and book.chapters.any(chapter => {
      chapter.pages.has(number)
        and chapter.transcribers.has(user_id)
        and not chapter.is_signed_off()
    })
  })
}

// A decision names the revision that was read, so different text or findings need a new one.
pub fn raises_revisions(before: State, after: State) -> Bool {
  after.pages.all_changes(before.pages, ((id, number), was, now) => {
    earlier = was else return true
    page = now else return false
    if is_edit(was, page) {
      return page.revision > earlier.revision
        and chapter_with(before, id, number) is some(earlier_chapter)
        and chapter_with(after, id, number) is some(chapter)
        and chapter.revision > earlier_chapter.revision
    }

    page.revision > earlier.revision
      or (page.revision == earlier.revision and has_same_findings(earlier, page))
  })
}

fn has_same_findings(earlier: Page, page: Page) -> Bool {
  every at, passage in page.passages {
    earlier.passages.get(at) is some(same)
      and same.findings.size == passage.findings.size
      and every index, finding in passage.findings {
        same.findings[index].mismatch == finding.mismatch
      }
  }
}

// The layout would cut a wider word, and its end could then read as something else. A page that an
// older build saved may have one, until it's edited.
pub fn new_words_fit(before: State, after: State) -> Bool {
  after.pages.all_changes(before.pages, ((id, _), was, now) => {
    page = now else return true
    if not is_edit(was, page) { return true }
    after.books.get(id) is some(book) and page.passages.all(passage => {
      passage.transcript.braille.words().all(word => word.cells.size <= book.format.cells_per_line)
    })
  })
}
