// Reports to listen to. Each is plain sentences, with one item on a line.
import error
import ./book { Book }
import ./clearance { Holdup }
import ./correction { Correction, CorrectionState }
import ./decision { Decision }
import ./page { Finding, Page }
import ./page_map { PageMap }
import ./page_range { PageRange }
import ./proof_copy { Place }
import ./speech { say_mismatch, say_prose }
import ./state { State }

pub fn on_page(number: Int, page: Page, needs_recheck: Bool) -> Text {
  count = page.passages.sum(passage => passage.findings.size)
  summary: Text = if page.passages.is_empty() {
    "It is blank"
  } else {
    "It has {count.with_noun("finding", "findings")}"
  }

  var report = "{say_page(number, page)} {summary}.\n"
  if needs_recheck {
    report.add("A symbol table has changed, so this page needs a recheck.\n")
  }

  if page.diagram_removed {
    report.add("A diagram has been removed from this page. ")
    report.add("{say_decision(page.removal_review, "teacher")}\n")
  }

  for at, passage in page.passages {
    if passage.transcript.kind is :diagram {
      report.add(
        "Passage {at + 1} describes a diagram. {say_decision(passage.review, "teacher")}\n"
      )
    }

    for index, finding in passage.findings {
      report.add("{say_finding(at + 1, index + 1, finding)}\n")
    }
  }

  for at, correction in page.corrections { report.add("{say_correction(at + 1, correction)}\n") }
  report
}

pub fn on_chapter(state: State, book_id: Str, number: Int) -> Text {
  book = state.book(book_id)
  chapter = book.chapter(number - 1)
  var report = "{say_chapter(state, book_id, book, number - 1)}\n"
  if number <= book.released_count { return report }

  obstacles = clearance.obstacles(state, book_id, chapter)
  for holdup in Holdup.all {
    pages = obstacles.filter(obstacle => obstacle.holdup == holdup).map(obstacle => obstacle.page)
    if not pages.is_empty() { report.add("{say_holdup(holdup, pages)}\n") }
  }

  report.add("The chapter is at revision {chapter.revision}. ")
  report.add("{say_decision(chapter.proofreading, "touch proofreader")}\n")
  report
}

// A worklist has what's still to be done in a chapter. Like the proof, it needs all of the pages.
pub fn worklist_heading(state: State, book_id: Str, chapter_number: Int) -> Text {
  chapter = state.book(book_id).chapter(chapter_number - 1)
  state.check_submitted(book_id, chapter.pages)

  numbers = List.filled_by(chapter.pages.size(), at => chapter.pages.first + at)
  count = numbers.sum(number => work_on(state.page(book_id, number)).size)
  var heading = "Chapter {chapter_number}, revision {chapter.revision}. "
  heading.add("It has {count.with_noun("item", "items")}.\n")

  stale = numbers.filter(number => clearance.needs_recheck(state, book_id, number))
  if not stale.is_empty() { heading.add("{say_holdup(:table_changed, stale)}\n") }
  heading
}

// The items are in the order of the proof. There can be more than a request may hold in memory, so
// they're passed to `add` a line at a time.
pub fn write_worklist_items(
  state: State,
  book_id: Str,
  chapter_number: Int,
  add: fn(Str) fails error.Error,
) {
  book = state.book(book_id)
  pages = book.chapter(chapter_number - 1).pages
  var lines_before: Size = 0
  for number in pages.first..=pages.last {
    page = state.page(book_id, number)
    map = PageMap(number, page, book.format.cells_per_line)
    for item in work_on(page).sorted_by(item => item.offset(map)) {
      Place { sheet, line } = Place.after(lines_before + item.offset(map), book.format)
      add("Sheet {sheet}, line {line}. {say_page(number, page)} {item.say()}\n")
    }

    lines_before += map.lines.size
  }
}

type WorkItem =
  | finding(passage: Size, index: Size, finding: Finding)
  | correction(index: Size, correction: Correction)

// They're in the order of the page's report.
fn work_on(page: Page) -> List<WorkItem> {
  var items = List<WorkItem>()
  for at, passage in page.passages {
    for index, finding in passage.findings {
      if finding.ruling?.verdict != :accept { items.push(:finding(at, index, finding)) }
    }
  }

  for index, correction in page.corrections {
    if correction.state is not :closed { items.push(:correction(index, correction)) }
  }

  items
}

fn WorkItem.offset(self, map: PageMap) -> Size {
  match self {
    :finding(passage, _, finding) => map.offset_of_finding(passage, finding.mismatch)
    :correction(_, correction) => map.offset_of_mark(correction.mark)
  }
}

fn WorkItem.say(self) -> Text {
  match self {
    :finding(passage, index, finding) => say_finding(passage + 1, index + 1, finding)
    :correction(index, correction) => say_correction(index + 1, correction)
  }
}

pub fn on_book(state: State, book_id: Str) -> Text {
  book = state.book(book_id)
  var report = "{as_sentence(book.title)}\n"
  for at in 0..book.chapters.size { report.add("{say_chapter(state, book_id, book, at)}\n") }
  for at, volume in book.volumes {
    sheets = volume.sheets.with_noun("sheet", "sheets")
    report.add("Volume {at + 1} has {say_pages([volume.pages])}, on {sheets}.\n")
  }

  if book.chapters.get(book.released_count) is some(next) {
    rest = PageRange {
      first: next.pages.first,
      last: book.chapters[book.chapters.size - 1].pages.last,
    }

    report.add("Not yet in a volume: {say_pages([rest])}.\n")
  } else {
    report.add("Every print page is in a volume.\n")
  }

  report
}

fn say_chapter(state: State, book_id: Str, book: Book, at: Int) -> Text {
  chapter = book.chapters[at]
  stage = if at < book.released_count {
    "has been released"
  } else if clearance.is_cleared(state, book_id, chapter) {
    "has been cleared for release"
  } else {
    "has not been cleared"
  }

  "Chapter {at + 1}, {say_pages([chapter.pages])}: {as_sentence(chapter.title)} It {stage}."
}

fn say_holdup(holdup: Holdup, pages: [Int]) -> Text {
  "{holdup.phrase} {say_pages(into_ranges(pages))}."
}

fn say_page(number: Int, page: Page) -> Text { "Print page {number}, revision {page.revision}." }

fn say_finding(passage: Int, number: Int, finding: Finding) -> Text {
  "Passage {passage}, finding {number}. {say_mismatch(finding.mismatch)} "
    + say_decision(finding.ruling, "braille reader")
}

fn say_correction(number: Int, correction: Correction) -> Text {
  var said = "Correction {number}"
  if correction.mark.line.passage is some(at) { said.add(", passage {at + 1}") }
  if correction.mark.line.word is some(at) { said.add(", braille word {at + 1}") }
  said.add(": {as_sentence(correction.mark.note)} {say_state(correction.state)}")
  if correction.decision is some(latest) and not say_prose(latest.note).is_empty() {
    said.add(" The latest note says: {as_sentence(latest.note)}")
  }

  said
}

table say_state(state: CorrectionState) -> Str {
  :open     => "It is waiting for a transcriber."
  :to_check => "It is waiting for a touch proofreader."
  :closed   => "It is closed."
}

fn say_decision(decision: Decision?, decider: Str) -> Text {
  Decision { verdict, note, .. } = decision else return "It is waiting for a {decider}."
  said: Text = match verdict {
    :accept => "A {decider} accepted it."
    :send_back => "A {decider} sent it back."
  }

  if say_prose(note).is_empty() { said } else { "{said} Their note says: {as_sentence(note)}" }
}

fn as_sentence(text: Str) -> Text {
  spoken = say_prose(text)
  if spoken.is_empty() { return "Blank." }
  if spoken.char_list().last() is some('.' | '?' | '!' | '।') { spoken } else { "{spoken}." }
}

// Takes pages in rising order.
fn into_ranges(pages: [Int]) -> List<PageRange> {
  var ranges = List<PageRange>()
  for page in pages {
    if edit ranges.last() is some(range) and range.last + 1 == page {
      range.last = page
    } else {
      ranges.push(PageRange { first: page, last: page })
    }
  }

  ranges
}

fn say_pages(ranges: [PageRange]) -> Text {
  if ranges is [only] and only.size() == 1 { return "print page {only.first}" }
  spoken: List<Text> = ranges.map(range => if range.size() == 1 {
    "{range.first}"
  } else {
    "{range.first} to {range.last}"
  })

  "print pages {spoken.join(", and ")}"
}
