import json
import tasks
import server/scenarios { kill, start }
import ./layout { Format }
import ./school { headings, passage, refusal, School, with_server }

with scenarios

// Pages 1 to 4 of its six have been submitted.
fn three_chapters(third_page_braille: Str = "⠃⠥⠙⠎") -> School {
  format = Format { cells_per_line: 20, lines_per_sheet: 10 }
  school = School.open_in_format([(1, 2), (3, 4), (5, 6)], format)
  _ = school.submit(1, [passage("roots", "⠗⠕⠕⠞⠎")])
  _ = school.submit(2, [passage("stems", "⠎⠞⠑⠍⠎")])
  _ = school.submit(3, [passage("buds", third_page_braille)])
  _ = school.submit(4, [passage("seeds", "⠎⠑⠑⠙⠎")])
  school
}

fn ranges(book: scenarios.Reply, list: Str) -> List<(Int, Int)> {
  json.parse(book.body).at(list).items().map(item => {
    (item.at("pages").at("first").int(), item.at("pages").at("last").int())
  })
}

fn book_and_chapters(school: School) -> List<Text> {
  ["", "/chapters/1", "/chapters/2", "/chapters/3"].map(path => school.fetch(path).body)
}

fn page_rule(digit: Str) -> Text { "{"-".repeat(18)}#{digit}" }

test "a chapter can begin later, and the move outlasts a restart" {
  with_server(() => {
    school = three_chapters()
    var contents = headings([(1, 2), (3, 4), (5, 6)])
    for at, title in ["Plants", "Flowers", "Fruit"] { contents[at].title = title }
    _ = school.send_headings(contents)

    page = school.page(3).body
    moved = school.move_start(chapter: 2, page: 4)
    expect moved.status() == 200
    expect ranges(moved, "chapters") == [(1, 3), (4, 4), (5, 6)]
    for at, heading in contents { expect moved.text_at("chapters.{at}.title") == heading.title }

    for _ in 0..2 {
      expect school.fetch("").body == moved.body and school.page(3).body == page
      expect school.fetch("/chapters/1/proof").body.lines()[4..6] == [page_rule("C"), "BUDS"]
      expect school.fetch("/chapters/2/proof").body.starts_with(page_rule("D"))
      kill()
      start([])
    }
  })
}

test "a chapter can begin earlier, and releases follow the new ranges" {
  with_server(() => {
    school = three_chapters()
    _ = school.move_start(chapter: 2, page: 2)
    expect school.fetch("/chapters/2/report").body.starts_with("Chapter 2, print pages 2 to 4:")
    for chapter in 1..=2 {
      revision = school.fetch("/chapters/{chapter}/proof").header("chapter-revision").to_int()
        else panic("a proof has a revision")
      expect school.proofread_revision(chapter, revision).status() == 204
    }

    expect ranges(school.release(1), "volumes") == [(1, 1)]
    expect ranges(school.release(2), "volumes") == [(1, 1), (2, 4)]
    expect [1, 2].map(number => school.fetch("/volumes/{number}").body.count("-#")) == [1, 3]
  })
}

test "a page takes its findings and corrections to its new chapter, settled or not" {
  is_accepted = each(false, true)
  with_server(() => {
    school = three_chapters(third_page_braille: "⠃⠥⠙")
    _ = school.mark(sheet: 1, line: 2, chapter: 2)
    if is_accepted {
      _ = school.rule(page: 3, revision: 1)
      _ = school.check_correction(page: 3, revision: 1)
    }

    page = school.page(3).body
    expect school.move_start(chapter: 2, page: 4).status() == 200
    expect school.page(3).body == page
    expect school.worklist(2).body.ends_with("It has 0 items.\n")

    worklist = school.worklist(1).body
    if is_accepted {
      expect worklist.ends_with("It has 0 items.\n")
    } else {
      lines = worklist.lines()
      expect lines.size == 3 and lines[0].ends_with("It has 2 items.")
      place = "Sheet 1, line 6. Print page 3, revision 1."
      expect lines[1].starts_with("{place} Passage 1, finding 1.")
      expect lines[2]
        == "{place} Correction 1, passage 1, braille word 1: Indent this. "
          + "It is waiting for a transcriber."
    }
  })
}

test "a chapter that gains a page that hasn't been submitted waits for it" {
  with_server(() => {
    school = three_chapters()
    expect ranges(school.move_start(chapter: 3, page: 6), "chapters") == [(1, 2), (3, 5), (6, 6)]
    expect school.chapter(2).json_at("obstacles") == `[{"page":5,"holdup":"not_submitted"}]`
    expect school.fetch("/chapters/2/proof").status() == 409
    _ = school.submit(5, [])
    expect school.fetch("/chapters/2/proof").status() == 200
  })
}

test "a move that's refused, or that names the chapter's own first page, changes nothing" {
  with_server(() => {
    school = three_chapters()
    for chapter in 1..=2 { _ = school.proofread(chapter) }
    before = book_and_chapters(school)
    for page in [1, 5, 0, 2_001, Int.min_value(), Int.max_value()] {
      expect refusal(school.move_start(2, page)) == "400 bad_contents"
    }

    for page in [1, 2] {
      expect refusal(school.move_start(1, page)) == "400 bad_contents"
    }

    for chapter in [0, 4] { expect school.move_start(chapter, 0).status() == 404 }
    expect School { ..school, coordinator: school.transcriber }.move_start(2, 4).status() == 403

    same = school.move_start(chapter: 2, page: 3)
    expect same.status() == 200 and same.body == before[0]
    expect book_and_chapters(school) == before
  })
}

test "a move can leave a chapter with 500 pages, and no more" {
  with_server(() => {
    school = School.open([(1, 500), (501, 502)])
    for page in [502, 2] {
      expect refusal(school.move_start(2, page)) == "400 bad_contents"
    }

    for page in [3, 501] { expect school.move_start(2, page).status() == 200 }
  })
}

test "neither end of a released chapter can move" {
  with_server(() => {
    school = three_chapters()
    _ = school.proofread(1)
    _ = school.release(1)
    volume = school.fetch("/volumes/1").body
    for chapter in 1..=2 {
      for page in 0..=5 {
        expect refusal(school.move_start(chapter, page)) == "409 released"
      }
    }

    expect school.move_start(chapter: 3, page: 6).status() == 200
    expect school.fetch("/volumes/1").body == volume
  })
}

test "nothing that was decided about a proof from before the move clears either chapter" {
  page = each(2, 4)
  with_server(() => {
    school = three_chapters()
    for chapter in 1..=2 { _ = school.proofread(chapter) }
    _ = school.move_start(2, page)
    expect refusal(school.release(1)) == "409 not_cleared"
    for chapter in 1..=2 {
      expect school.chapter(chapter).json_at("is_cleared") == "false"
      for revision in 0..=4 {
        expect refusal(school.proofread_revision(chapter, revision)) == "409 changed"
        expect refusal(school.mark(1, 2, revision: revision, chapter: chapter)) == "409 changed"
      }
    }
  })
}

test "a chapter that was sent back keeps its note through a move" {
  with_server(() => {
    school = three_chapters()
    for chapter in 1..=2 { _ = school.proofread(chapter, "send_back", "Note {chapter}") }
    expect school.move_start(chapter: 2, page: 4).status() == 200
    for chapter in 1..=2 {
      expect school.chapter(chapter).text_at("proofreading.note") == "Note {chapter}"
    }
  })
}

test "whoever has changed a page can't check the chapter that it moves to, and others still can" {
  (first, moved, left_behind, gaining) = each((4, 3, 4, 1), (2, 2, 1, 2))
  with_server(() => {
    school = three_chapters()
    (asha, bala) = (school.with_both_duties("asha"), school.with_both_duties("bala"))
    _ = asha.submit(moved, [])
    _ = school.submit(moved, [passage("the", "⠮")])
    _ = bala.submit(left_behind, [])
    _ = school.move_start(2, first)

    expect bala.mark(sheet: 1, line: 1, chapter: gaining).status() == 201
    expect bala.proofread(gaining).status() == 204
    expect refusal(asha.mark(sheet: 1, line: 1, chapter: gaining)) == "403 own_work"
    expect refusal(asha.rule(page: moved, revision: 3)) == "403 own_work"
    for chapter in 1..=2 { expect refusal(asha.proofread(chapter)) == "403 own_work" }
  })
}

test "a move begins a chapter only if it brings a page that has been submitted" {
  with_server(() => {
    school = School.open([(1, 4), (5, 6)])
    _ = school.submit(3, [])
    for (first, last, status) in [(4, 7, 200), (3, 8, 409)] {
      expect school.move_start(2, first).status() == 200
      expect school.send_contents([(1, first - 1), (first, last)]).status() == status
    }
  })
}

test "a correction is checked again if a move puts it in a chapter that its closer transcribed" {
  (first, gaining) = each((4, 1), (2, 2))

  // Either move brings pages 2 and 3 together.
  (transcribed, corrected, chapter, line) = each((2, 3, 2, 2), (3, 2, 1, 4))
  with_server(() => {
    school = three_chapters()
    asha = school.with_both_duties("asha")
    _ = asha.submit(transcribed, [])
    for _ in 0..3 { _ = asha.mark(sheet: 1, line: line, chapter: chapter) }
    _ = asha.check_correction(corrected, revision: 1, correction: 1)
    _ = school.check_correction(corrected, revision: 1, correction: 2)
    _ = asha.check_correction(corrected, revision: 1, correction: 3, verdict: "send_back")

    page = school.page(corrected)
    closed = page.json_at("corrections.0")
    expect school.move_start(2, first).status() == 200
    expect school.page(corrected).body
      == page.body.replace(closed, closed.replace("closed", "to_check"))

    _ = school.check_correction(corrected, revision: 1, correction: 3)
    for number in 1..=2 { _ = school.proofread(number) }
    expect school.chapter(gaining).text_at("obstacles.0.holdup") == "correction_to_check"
    expect refusal(school.release(2)) == "409 not_cleared"
    expect refusal(asha.check_correction(corrected, revision: 1)) == "403 own_work"
    _ = school.check_correction(corrected, revision: 1)
    expect school.release(2).status() == 201
  })
}

test "a correction stays closed if its closer's own page stays in the other chapter" {
  with_server(() => {
    school = three_chapters()
    asha = school.with_both_duties("asha")
    _ = asha.submit(4, [])
    _ = asha.mark(sheet: 1, line: 2)
    _ = asha.check_correction(page: 1, revision: 1)
    expect school.move_start(chapter: 2, page: 4).status() == 200
    expect school.page(1).text_at("corrections.0.state") == "closed"
  })
}

test "pages that move together don't reopen each other's corrections" {
  with_server(() => {
    school = School.open([(1, 1), (2, 4)])
    for page in 2..=4 { _ = school.submit(page, [passage("a", "⠁")]) }
    asha = school.with_both_duties("asha")
    _ = asha.mark(sheet: 1, line: 2, chapter: 2)
    _ = asha.check_correction(page: 2, revision: 1)
    expect asha.submit(3, []).status() == 200
    expect school.move_start(chapter: 2, page: 4).status() == 200
    expect school.page(2).text_at("corrections.0.state") == "closed"
  })
}

test "a page keeps its rulings and reviews, even one by a transcriber of its new chapter" {
  with_server(() => {
    school = three_chapters()
    asha = school.with_both_duties("asha")
    _ = asha.submit(1, [])
    diagram = passage("the", "⠮", "diagram")
    _ = school.submit(3, [diagram, diagram])
    _ = school.submit(3, [diagram])
    _ = asha.rule(page: 3, revision: 3)
    _ = school.review(page: 3, revision: 3)
    _ = school.review_removal(page: 3, revision: 3)

    page = school.page(3).body
    _ = school.move_start(chapter: 2, page: 4)
    expect school.page(3).body == page
    _ = school.proofread(1)
    expect ranges(school.release(1), "volumes") == [(1, 3)]
  })
}

test "a move that races a sign-off and a release never sends out a page that wasn't read" {
  with_server(() => {
    school = three_chapters()
    _ = school.proofread(1)
    statuses = simulate(only: [], () => tasks.map_index(3, at => match at {
      0 => school.move_start(chapter: 2, page: 4).status()
      1 => school.proofread_revision(chapter: 1, revision: 2).status()
      else => school.release(1).status()
    }))

    book = school.fetch("")
    if statuses[0] == 200 {
      expect ranges(book, "chapters")[0] == (1, 3) and ranges(book, "volumes").is_empty()
    } else {
      expect ranges(book, "chapters")[0] == (1, 2) and ranges(book, "volumes") == [(1, 2)]
    }
  })
}

test "whatever fails, a move is saved whole or not at all, and a retry finishes it" {
  with_server(() => {
    school = three_chapters()
    asha = school.with_both_duties("asha")
    _ = asha.submit(3, [])
    _ = asha.mark(sheet: 1, line: 2)
    _ = asha.check_correction(page: 1, revision: 1)

    reply = simulate(() => school.move_start(chapter: 2, page: 4))
    is_moved = school.chapter(1).int_at("pages.last") == 3
    if reply.end is :status(200) { expect is_moved }
    expect (school.page(1).text_at("corrections.0.state") == "to_check") == is_moved
    expect ranges(school.move_start(chapter: 2, page: 4), "chapters") == [(1, 3), (4, 4), (5, 6)]
  })
}
