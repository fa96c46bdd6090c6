// A chapter's worklist: what's still to be done in it, and where each item is in the proof.
import error
import ./clearance
import ./correction { Correction }
import ./page { Finding, Page }
import ./page_map { PageMap }
import ./proof_copy { Place }
import ./reports { say_correction, say_finding, say_holdup, say_page }
import ./state { State }

// Like the proof, a worklist needs all of the chapter's pages.
pub fn heading(state: State, book_id: Str, chapter_number: Int) -> Text {
  chapter = state.book(book_id).chapter(chapter_number - 1)
  state.check_submitted(book_id, chapter.pages)

  numbers = List.filled_by(chapter.pages.size(), at => chapter.pages.first + at)
  count = numbers.sum(number => work_on(state.page(book_id, number)).size)
  var text = "Chapter {chapter_number}, revision {chapter.revision}. "
  text.add("It has {count.with_noun("item", "items")}.\n")

  stale = numbers.filter(number => clearance.needs_recheck(state, book_id, number))
  if not stale.is_empty() { text.add("{say_holdup(:table_changed, stale)}\n") }
  text
}

// The items are in the order of the proof. There can be more than a request may hold in memory, so
// they're passed to `add` a line at a time.
pub fn write_items(
  state: State,
  book_id: Str,
  chapter_number: Int,
  add: fn(Str) fails error.Error,
) {
  book = state.book(book_id)
  pages = book.chapter(chapter_number - 1).pages
  var lines_before: Size = 0
  for number in pages.first..=pages.last {
    page = state.page(book_id, number)
    map = PageMap(number, page, book.format.cells_per_line)
    for item in work_on(page).sorted_by(item => item.offset(map)) {
      Place { sheet, line } = Place.after(lines_before + item.offset(map), book.format)
      add("Sheet {sheet}, line {line}. {say_page(number, page)} {item.say()}\n")
    }

    lines_before += map.lines.size
  }
}

type WorkItem =
  | finding(passage: Size, index: Size, finding: Finding)
  | correction(index: Size, correction: Correction)

// They're in the order of the page's report.
fn work_on(page: Page) -> List<WorkItem> {
  var items = List<WorkItem>()
  for at, passage in page.passages {
    for index, finding in passage.findings {
      if finding.ruling?.verdict != :accept { items.push(:finding(at, index, finding)) }
    }
  }

  for index, correction in page.corrections {
    if correction.state is not :closed { items.push(:correction(index, correction)) }
  }

  items
}

fn WorkItem.offset(self, map: PageMap) -> Size {
  match self {
    :finding(passage, _, finding) => map.offset_of_finding(passage, finding.mismatch)
    :correction(_, correction) => map.offset_of_mark(correction.mark)
  }
}

fn WorkItem.say(self) -> Text {
  match self {
    :finding(passage, index, finding) => say_finding(passage + 1, index + 1, finding)
    :correction(index, correction) => say_correction(index + 1, correction)
  }
}
