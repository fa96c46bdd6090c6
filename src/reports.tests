import json
import server/scenarios
import ./braille { Braille }
import ./decision { Verdict }
import ./listening { Drawn, expect_speakable_report, text_of }
import ./page { OpenTable, Transcript }
import ./samples { brailled, hindi_table, sequence }
import ./school { new_book, passage, School, with_server }
import ./symbols { Meaning, Reader, Symbol }

expect say_pages(into_ranges([1, 3, 4, 5, 9])) == "print pages 1, and 3 to 5, and 9"

test "a title or a note with nothing to hear leaves no gap" {
  silent: Text = "\u{a0}\u{200d}"
  expect as_sentence(silent) == "Blank."
  decision = Decision { verdict: :accept, note: silent, by: "sunita", at: Moment.epoch() }
  expect say_decision(decision, "teacher") == "A teacher accepted it."
}

test "a page's report has its findings and decisions" with scenarios {
  with_server(() => {
    school = School.open([(1, 1)])
    _ = school.submit(1, [passage("the", "⠮", "diagram"), passage("a cat", "⠁")])
    _ = school.rule(page: 1, revision: 1, verdict: "send_back", note: "Class 1 has not met ⠮")
    report = school.fetch("/pages/1/report", school.proofreader)
    expect report.header("content-type") == "text/plain; charset=utf-8"
    expect report.body == """
      Print page 1, revision 1. It has 2 findings.
      Passage 1 describes a diagram. It is waiting for a teacher.
      Passage 1, finding 1. Braille word 1 has cells that are missing from the symbol table: dots 2 3 4 6. The whole word is dots 2 3 4 6. The print has: the. A braille reader sent it back. Their note says: Class 1 has not met braille dots 2 3 4 6.
      Passage 2, finding 1. After braille word 1, the braille leaves out: cat. It is waiting for a braille reader.

      """
  })
}

test "a page's report ends with its corrections" with scenarios {
  with_server(() => {
    school = School.open([(1, 1)])
    _ = school.submit(1, [passage("a b", "⠁\n\n⠃")])
    _ = school.mark(sheet: 1, line: 4, note: "Use ⠉")
    _ = school.mark(sheet: 1, line: 3, note: "Why is this empty?")
    _ = school.mark(sheet: 1, line: 1, note: "The heading is missing")
    _ = school.submit(1, [passage("a b", "⠁")])
    _ = school.check_correction(page: 1, revision: 2, verdict: "send_back", note: "Not done")
    _ = school.check_correction(page: 1, revision: 2, correction: 2, note: " ")
    expect school.fetch("/pages/1/report").body == """
      Print page 1, revision 2. It has 1 finding.
      Passage 1, finding 1. After braille word 1, the braille leaves out: b. It is waiting for a braille reader.
      Correction 1, passage 1, braille word 2: Use braille dots 1 4. It is waiting for a transcriber. The latest note says: Not done.
      Correction 2, passage 1: Why is this empty? It is closed.
      Correction 3: The heading is missing. It is waiting for a touch proofreader.

      """
  })
}

test "a chapter's report says what it's waiting for" with scenarios {
  with_server(() => {
    school = School.open([(1, 4)])
    _ = school.submit(2, [passage("the", "⠮", "diagram")])
    _ = school.review(page: 2, revision: 1, verdict: "send_back")
    expect school.fetch("/chapters/1/report", school.transcriber).body == """
      Chapter 1, print pages 1 to 4: Animals. It has not been cleared.
      Nothing has been submitted for print pages 1, and 3 to 4.
      Findings are waiting for a braille reader on print page 2.
      A teacher has asked for corrections on print page 2.
      The chapter is at revision 1. It is waiting for a touch proofreader.

      """
  })
}

test "reports say that a page has lost a diagram, and what its teacher decided" with scenarios {
  with_server(() => {
    school = School.open([(1, 1)])
    _ = school.submit(1, [passage("a", "⠁", "diagram")])
    _ = school.submit(1, [])
    (page, chapter) = ("/pages/1/report", "/chapters/1/report")
    expect school.fetch(page).body == """
      Print page 1, revision 2. It is blank.
      A diagram has been removed from this page. It is waiting for a teacher.

      """
    expect school.fetch(chapter).contains("waiting for a teacher on print page 1.")

    _ = school.review_removal(page: 1, revision: 2, verdict: "send_back", note: "They need it")
    expect school.fetch(page)
      .contains("this page. A teacher sent it back. Their note says: They need it.")
    expect school.fetch(chapter).contains("A teacher has asked for corrections on print page 1.")
    expect not school.fetch(chapter).contains("waiting for a teacher")
  })
}

test "a book's report accounts for every print page" with scenarios {
  with_server(() => {
    school = School.open([(1, 2), (3, 3), (4, 9)])
    for page in 1..=3 { _ = school.submit(page, []) }
    for chapter in 1..=2 { _ = school.proofread(chapter) }
    _ = school.release(1)
    expect school.fetch("/report").body == """
      Our World.
      Chapter 1, print pages 1 to 2: Animals. It has been released.
      Chapter 2, print page 3: Animals. It has been cleared for release.
      Chapter 3, print pages 4 to 9: Animals. It has not been cleared.
      Volume 1 has print pages 1 to 2, on 1 sheet.
      Not yet in a volume: print pages 3 to 9.

      """
  })
}

test "a page's report is speakable, whatever its table's symbols stand for" (
  printed: Drawn,
  meaning: Meaning,
  note: Drawn,
) {
  reader = Reader([Symbol { braille: sequence("⠁"), print: meaning }])
  diagram = Transcript {
    kind: :diagram,
    print: text_of(printed),
    braille: brailled("⠁ ⠿ ⠁⠁"),
    table: "drawn",
  }

  var tables = Map<Text, OpenTable>()
  tables["drawn"] = OpenTable { version: 1, reader }

  var page = Page {}.compared([diagram], tables)
  page.review(1, 0, Decision {
    verdict: :accept,
    note: text_of(note),
    by: "sunita",
    at: Moment.epoch(),
  })

  expect_speakable_report(on_page(1, page, needs_recheck: true))
}

// The server refuses a page that has over 10,000 braille characters, is longer than a volume, or
// has a word that's wider than a line.
type PageOfBraille = Braille
  where it.text().char_count() <= 9_990
    and it.lines.size <= 1_400
    and it.words().all(word => word.cells.size <= 40)

test "whole reports are speakable at every stage, whatever people type" (
  title: Drawn,
  note: Drawn,
  printed: Drawn,
  cells: PageOfBraille,
  verdict: Verdict,
) with scenarios {
  set_time_limit(120s)
  with_server(() => {
    var school = School.open([(1, 1)])
    _ = school.coordinator.put("/tables/english", hindi_table)
    quoted = json.quote(text_of(title))
    plan = new_book([(1, 1), (2, 2)]).replace(`"Animals"`, quoted).replace(`"Our World"`, quoted)
    planned = school.coordinator.post("/books", plan)
    if text_of(title).is_blank() {
      expect planned.status() == 400
    } else {
      school.book = "/books/{planned.text_at("id")}"
    }

    // The last cell isn't in the table, so there's always a finding to rule on.
    _ = school.submit(1, [passage(text_of(printed), "{cells} ⠪⠶", "diagram")])
    marked = school.mark(sheet: 1, line: 2, note: text_of(note))
    expect marked.status() == if text_of(note).is_blank() { 400 } else { 201 }
    correction_count = school.mark(sheet: 1, line: 1).int_at("number")
    listen_to_reports(school)

    expect school.rule(page: 1, revision: 1, verdict: verdict.name, note: text_of(note)).status()
      == 204
    expect school.review(page: 1, revision: 1, verdict: verdict.name, note: text_of(note)).status()
      == 204
    expect school.check_correction(1, 1, verdict: verdict.name, note: text_of(note)).status() == 204
    expect school.proofread(1, verdict.name, text_of(note)).status() == 204
    listen_to_reports(school)

    _ = school.submit(1, [])
    expect school.review_removal(page: 1, revision: 2, note: text_of(note)).status() == 204
    for number in 1..=correction_count { _ = school.check_correction(1, 2, correction: number) }
    _ = school.proofread(1)
    expect school.release(1).status() == 201
    listen_to_reports(school)
  })
}

fn listen_to_reports(school: School) {
  for part in ["", "/chapters/1", "/pages/1"] {
    expect_speakable_report(school.fetch("{part}/report", school.proofreader).body)
  }

  expect_speakable_report(school.worklist(1).body)
}
