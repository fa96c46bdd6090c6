// Scenes about a chapter's worklist. src/plants.tests shows the proof that they begin with.
import server/scenarios
import ./plants
import ./school { passage, refusal, School, with_server }

with scenarios

test "a worklist has its corrections in the order of the proof" {
  with_server(() => {
    school = plants.open()
    expect school.worklist(1).header("content-type") == "text/plain; charset=utf-8"
    expect school.worklist(1).body == "Chapter 1, revision 2. It has 0 items.\n"

    _ = school.mark(sheet: 1, line: 4, note: "Indent this")
    _ = school.mark(sheet: 2, line: 1, note: "Use a capital")
    _ = school.mark(sheet: 1, line: 6, note: "The heading is missing")
    expect school.worklist(1).body == """
      Chapter 1, revision 2. It has 3 items.
      Sheet 1, line 4. Print page 1, revision 1. Correction 1, passage 2, braille word 4: Indent this. It is waiting for a transcriber.
      Sheet 1, line 6. Print page 2, revision 1. Correction 2: The heading is missing. It is waiting for a transcriber.
      Sheet 2, line 1. Print page 2, revision 1. Correction 1, passage 4, braille word 1: Use a capital. It is waiting for a transcriber.

      """
  })
}

test "a worklist needs all of its chapter's pages, and a released one needs no recheck" {
  with_server(() => {
    school = School.open([(1, 2)])
    _ = school.submit(1, plants.first_page())
    expect refusal(school.worklist(1)) == "409 incomplete"
    expect school.worklist(2).status() == 404

    _ = school.submit(2, [])
    _ = school.proofread(1)
    _ = school.release(1)
    school.add_contraction()
    expect school.worklist(1).body == "Chapter 1, revision 2. It has 0 items.\n"
  })
}

test "an edit leaves its page's corrections to be checked, and moves those of later pages" {
  with_server(() => {
    school = plants.open()
    for line in [4, 9] { _ = school.mark(sheet: 1, line: line, note: "Indent this") }
    _ = school.submit(1, plants.first_page() + [passage("look", "⠇⠕⠕⠅")])
    expect school.worklist(1).body == """
      Chapter 1, revision 3. It has 2 items.
      Sheet 1, line 4. Print page 1, revision 2. Correction 1, passage 2, braille word 4: Indent this. It is waiting for a touch proofreader.
      Sheet 2, line 1. Print page 2, revision 1. Correction 1, passage 3, braille word 1: Indent this. It is waiting for a transcriber.

      """

    expect refusal(school.check_correction(page: 1, revision: 1)) == "409 changed"
    expect school.check_correction(1, 2, verdict: "send_back", note: "Not done").status() == 204
    expect school.fetch("/pages/1/report").body.ends_with(
      "Correction 1, passage 2, braille word 4: Indent this. It is waiting for a transcriber. "
        + "The latest note says: Not done.\n"
    )
  })
}

test "a correction stays closed through a resend and a recheck, but not once its page is blanked" {
  with_server(() => {
    school = plants.open()
    marked = school.mark(sheet: 1, line: 5)
    _ = school.check_correction(page: 1, revision: 1)
    _ = school.submit(1, plants.first_page())
    school.add_contraction()
    expect school.worklist(1).body == """
      Chapter 1, revision 2. It has 0 items.
      A symbol table has changed, so a recheck is needed for print pages 1 to 2.

      """

    expect school.recheck().json_at("pages") == "[1,2]"
    expect school.page(1).text_at("corrections.0.state") == "closed"

    blanked = school.submit(1, [])
    expect blanked.text_at("corrections.0.state") == "to_check"
    for (field, value) in [("passage", "2"), ("word", "8"), ("braille", `"⠺⠁⠞⠑⠗"`)] {
      expect marked.json_at(field) == value and blanked.json_at("corrections.0.{field}") == value
    }

    expect school.worklist(1).body
      .starts_with("Chapter 1, revision 3. It has 1 item.\nSheet 1, line 1. Print page 1, ")

    _ = school.proofread(1)
    expect refusal(school.release(1)) == "409 not_cleared"
    _ = school.check_correction(page: 1, revision: 3)
    expect school.release(1).status() == 201
  })
}

test "findings are listed until they're accepted, and before any correction on their line" {
  with_server(() => {
    school = plants.open_with(
      plants.first_page().map(sent => sent.replace("⠇⠊⠛⠓⠞ ⠁⠝⠙ ⠺⠁⠞⠑⠗", "⠝⠊⠛⠓⠞ ⠁⠝⠙")),
      plants.second_page().map(sent => sent.replace("⠎⠑⠑⠙⠎", "⠎⠑⠑⠙")),
    )
    for line in [4, 2] { _ = school.mark(sheet: 1, line: line) }
    var starts: List<Text> = [
      "Sheet 1, line 2. Print page 1, revision 1. Correction 2, ",
      "Sheet 1, line 4. Print page 1, revision 1. Passage 2, finding 1. Braille word 6 ",
      "Sheet 1, line 4. Print page 1, revision 1. Passage 2, finding 2. After braille word 7, ",
      "Sheet 1, line 4. Print page 1, revision 1. Correction 1, ",
      "Sheet 1, line 9. Print page 2, revision 1. Passage 4, finding 1. Braille word 1 ",
    ]
    expect_items(school, starts)

    for (finding, verdict) in [(1, "accept"), (2, "send_back")] {
      expect school.rule(1, 1, finding, verdict, in_passage: 2).status() == 204
    }

    _ = starts.remove(1)
    expect_items(school, starts)
  })
}

fn expect_items(school: School, starts: [Text]) {
  worklist = school.worklist(1).body
  lines = worklist.lines()
  expect lines[0] == "Chapter 1, revision 2. It has {starts.size} items."
  expect lines.size == starts.size + 1
  for at, start in starts { expect lines[at + 1].starts_with(start) }
}
