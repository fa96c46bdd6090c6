// What still stands between a chapter and its release.
import ./book { Chapter }
import ./page { Page, Passage }
import ./state { State }

// Each `phrase` is followed by the print pages that it's about.
pub table Holdup        | phrase: Str {
  not_submitted         | "Nothing has been submitted for"
  table_changed         | "A symbol table has changed, so a recheck is needed for"
  ruling_due            | "Findings are waiting for a braille reader on"
  braille_sent_back     | "A braille reader has asked for corrections on"
  review_due            | "Diagram descriptions are waiting for a teacher on"
  description_sent_back | "A teacher has asked for corrections on"
  correction_open       | "Marked corrections are waiting for a transcriber on"
  correction_to_check   | "Marked corrections are waiting for a touch proofreader on"
}

pub data Obstacle { page: Int, holdup: Holdup }

fn holds_up(state: State, passage: Passage, holdup: Holdup) -> Bool {
  is_diagram = passage.transcript.kind is :diagram
  match holdup {
    :not_submitted | :correction_open | :correction_to_check => false
    :table_changed => state.table_version(passage.transcript.table) != passage.table_version
    :ruling_due => passage.findings.any(finding => finding.ruling is none)
    :braille_sent_back => passage.findings.any(finding => finding.ruling?.verdict == :send_back)
    :review_due => is_diagram and passage.review is none
    :description_sent_back => is_diagram and passage.review?.verdict == :send_back
  }
}

fn removal_holds_up(page: Page, holdup: Holdup) -> Bool {
  page.diagram_removed and match holdup {
    :review_due => page.removal_review is none
    :description_sent_back => page.removal_review?.verdict == :send_back
    else => false
  }
}

fn correction_holds_up(page: Page, holdup: Holdup) -> Bool {
  page.corrections.any(correction => match correction.state {
    :open => holdup is :correction_open
    :to_check => holdup is :correction_to_check
    :closed => false
  })
}

pub fn holdups(state: State, book_id: Str, number: Int) -> List<Holdup> {
  claim result.is_empty() == is_settled(state, book_id, number)

  page = state.pages.get((book_id, number)) else return [:not_submitted]
  Holdup.all.filter(holdup => {
    removal_holds_up(page, holdup)
      or correction_holds_up(page, holdup)
      or page.passages.any(passage => holds_up(state, passage, holdup))
  })
}

// A released page never does, whatever happens to its tables.
pub fn needs_recheck(state: State, book_id: Str, number: Int) -> Bool {
  not state.book(book_id).volumes.any(volume => volume.pages.has(number))
    and holdups(state, book_id, number).has(:table_changed)
}

pub fn obstacles(state: State, book_id: Str, chapter: Chapter) -> List<Obstacle> {
  var found = List<Obstacle>()
  for page in chapter.pages.first..=chapter.pages.last {
    for holdup in holdups(state, book_id, page) { found.push(Obstacle { page, holdup }) }
  }

  found
}

pub fn is_cleared(state: State, book_id: Str, chapter: Chapter) -> Bool {
  claim result
    == (chapter.proofreading is some(decision)
      and decision.verdict is :accept
      and every number in chapter.pages.first..=chapter.pages.last {
        is_settled(state, book_id, number)
      })

  chapter.is_signed_off() and every number in chapter.pages.first..=chapter.pages.last {
    holdups(state, book_id, number).is_empty()
  }
}

// The page has been compared through today's tables, and people have accepted all that they had to.
spec fn is_settled(state: State, book_id: Str, number: Int) -> Bool {
  state.pages.row((book_id, number)) is some(page)
    and page.is_accepted()
    and every passage in page.passages {
      state.tables.row(passage.transcript.table)?.version == passage.table_version
    }
}
