// Reports to listen to. Each is plain sentences, with one item on a line.
import ./book { Book }
import ./clearance { Holdup }
import ./correction { Correction, CorrectionState }
import ./decision { Decision }
import ./page { Finding, Page }
import ./page_range { PageRange }
import ./speech { say_mismatch, say_prose }
import ./state { State }

pub fn on_page(number: Int, page: Page, needs_recheck: Bool) -> Text {
  count = page.passages.sum(passage => passage.findings.size)
  summary: Text = if page.passages.is_empty() {
    "It is blank"
  } else {
    "It has {count.with_noun("finding", "findings")}"
  }

  var report = "{say_page(number, page)} {summary}.\n"
  if needs_recheck {
    report.add("A symbol table has changed, so this page needs a recheck.\n")
  }

  if page.diagram_removed {
    report.add("A diagram has been removed from this page. ")
    report.add("{say_decision(page.removal_review, "teacher")}\n")
  }

  for at, passage in page.passages {
    if passage.transcript.kind is :diagram {
      report.add(
        "Passage {at + 1} describes a diagram. {say_decision(passage.review, "teacher")}\n"
      )
    }

    for index, finding in passage.findings {
      report.add("{say_finding(at + 1, index + 1, finding)}\n")
    }
  }

  for at, correction in page.corrections { report.add("{say_correction(at + 1, correction)}\n") }
  report
}

pub fn on_chapter(state: State, book_id: Str, number: Int) -> Text {
  book = state.book(book_id)
  chapter = book.chapter(number - 1)
  var report = "{say_chapter(state, book_id, book, number - 1)}\n"
  if number <= book.released_count { return report }

  obstacles = clearance.obstacles(state, book_id, chapter)
  for holdup in Holdup.all {
    pages = obstacles.filter(obstacle => obstacle.holdup == holdup).map(obstacle => obstacle.page)
    if not pages.is_empty() { report.add("{say_holdup(holdup, pages)}\n") }
  }

  report.add("The chapter is at revision {chapter.revision}. ")
  report.add("{say_decision(chapter.proofreading, "touch proofreader")}\n")
  report
}

pub fn on_book(state: State, book_id: Str) -> Text {
  book = state.book(book_id)
  var report = "{as_sentence(book.title)}\n"
  for at in 0..book.chapters.size { report.add("{say_chapter(state, book_id, book, at)}\n") }
  for at, volume in book.volumes {
    sheets = volume.sheets.with_noun("sheet", "sheets")
    report.add("Volume {at + 1} has {say_pages([volume.pages])}, on {sheets}.\n")
  }

  if book.chapters.get(book.released_count) is some(next) {
    rest = PageRange {
      first: next.pages.first,
      last: book.chapters[book.chapters.size - 1].pages.last,
    }

    report.add("Not yet in a volume: {say_pages([rest])}.\n")
  } else {
    report.add("Every print page is in a volume.\n")
  }

  report
}

fn say_chapter(state: State, book_id: Str, book: Book, at: Int) -> Text {
  chapter = book.chapters[at]
  stage = if at < book.released_count {
    "has been released"
  } else if clearance.is_cleared(state, book_id, chapter) {
    "has been cleared for release"
  } else {
    "has not been cleared"
  }

  "Chapter {at + 1}, {say_pages([chapter.pages])}: {as_sentence(chapter.title)} It {stage}."
}

pub fn say_holdup(holdup: Holdup, pages: [Int]) -> Text {
  "{holdup.phrase} {say_pages(into_ranges(pages))}."
}

pub fn say_page(number: Int, page: Page) -> Text {
  "Print page {number}, revision {page.revision}."
}

pub fn say_finding(passage: Int, number: Int, finding: Finding) -> Text {
  "Passage {passage}, finding {number}. {say_mismatch(finding.mismatch)} "
    + say_decision(finding.ruling, "braille reader")
}

pub fn say_correction(number: Int, correction: Correction) -> Text {
  var said = "Correction {number}"
  if correction.mark.line.passage is some(at) { said.add(", passage {at + 1}") }
  if correction.mark.line.word is some(at) { said.add(", braille word {at + 1}") }
  said.add(": {as_sentence(correction.mark.note)} {say_state(correction.state)}")
  if correction.decision is some(latest) and not say_prose(latest.note).is_empty() {
    said.add(" The latest note says: {as_sentence(latest.note)}")
  }

  said
}

table say_state(state: CorrectionState) -> Str {
  :open     => "It is waiting for a transcriber."
  :to_check => "It is waiting for a touch proofreader."
  :closed   => "It is closed."
}

fn say_decision(decision: Decision?, decider: Str) -> Text {
  Decision { verdict, note, .. } = decision else return "It is waiting for a {decider}."
  said: Text = match verdict {
    :accept => "A {decider} accepted it."
    :send_back => "A {decider} sent it back."
  }

  if say_prose(note).is_empty() { said } else { "{said} Their note says: {as_sentence(note)}" }
}

fn as_sentence(text: Str) -> Text {
  spoken = say_prose(text)
  if spoken.is_empty() { return "Blank." }
  if spoken.char_list().last() is some('.' | '?' | '!' | '।') { spoken } else { "{spoken}." }
}

// Takes pages in rising order.
fn into_ranges(pages: [Int]) -> List<PageRange> {
  var ranges = List<PageRange>()
  for page in pages {
    if edit ranges.last() is some(range) and range.last + 1 == page {
      range.last = page
    } else {
      ranges.push(PageRange { first: page, last: page })
    }
  }

  ranges
}

fn say_pages(ranges: [PageRange]) -> Text {
  if ranges is [only] and only.size() == 1 { return "print page {only.first}" }
  spoken: List<Text> = ranges.map(range => if range.size() == 1 {
    "{range.first}"
  } else {
    "{range.first} to {range.last}"
  })

  "print pages {spoken.join(", and ")}"
}
