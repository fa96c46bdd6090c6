import tasks
import server/scenarios { kill, start }
import ../duties { Duties }
import ../layout { Format }
import ../plants
import ../samples { english_table }
import ../school { hire, id_of, passage, refusal, School, with_server }

with scenarios

test "a correction belongs to its line's print page, and has that line" {
  with_server(() => {
    school = plants.open()
    first = school.mark(sheet: 1, line: 4, note: "Indent this")
    expect first.status() == 201
    expect first.body
      == json.object()
        .put("page", 1)
        .put("number", 1)
        .put("note", "Indent this")
        .put("by", id_of(school.coordinator, "our-proofreader"))
        .put("state", "open")
        .put("braille", "⠋⠕⠕⠙\u{2800}⠋⠗⠕⠍\u{2800}⠇⠊⠛⠓⠞\u{2800}⠁⠝⠙")
        .put("passage", 2)
        .put("word", 4)
        .finish()

    seeds = school.mark(sheet: 2, line: 1, note: "Use a capital")
    expect ["page", "number", "passage", "word"].map(field => seeds.int_at(field)) == [2, 1, 4, 1]

    rule = school.mark(sheet: 1, line: 6, note: "The heading is missing")
    expect rule.int_at("page") == 2 and rule.int_at("number") == 2
    expect rule.text_at("braille") == "⠤".repeat(18) + "⠼⠃"
    expect not rule.contains(`"passage"`) and not rule.contains(`"word"`)

    expect school.page(1).json_at("corrections") == "[{first.body}]"
    expect school.page(2).json_at("corrections") == "[{seeds.body},{rule.body}]"
  })
}

test "a footer, the padding and a place beyond the proof can't be marked" {
  with_server(() => {
    school = plants.open()
    huge = Int.max_value()
    for (sheet, line) in [
      (1, 10),
      (1, 11),
      (2, 2),
      (3, 1),
      (huge, 1),
      (1, huge),
      (huge / 9 + 1, 9),
    ] {
      expect refusal(school.mark(sheet, line)) == "400 no_such_line"
    }

    for (sheet, line) in [(0, 1), (2, 0)] { expect school.mark(sheet, line).status() == 400 }
  })
}

test "a correction's note can't be blank, or over 2,000 characters" {
  with_server(() => {
    school = plants.open()
    for note in [" ".repeat(3), "", "\u{a0}\u{200d}", "क".repeat(2_001)] {
      expect school.mark(sheet: 1, line: 4, note: note).status() == 400
    }

    expect school.mark(sheet: 1, line: 4, note: "क".repeat(2_000)).status() == 201
  })
}

fn expect_both_refused(school: School, chapter: Int, revision: Int, expected: Str) {
  expect refusal(school.proofread_revision(chapter, revision)) == expected
  expect refusal(school.mark(sheet: 1, line: 4, revision: revision, chapter: chapter)) == expected
}

test "marking is refused wherever a sign-off would be" {
  with_server(() => {
    school = School.open_in_format([(1, 2)], Format { cells_per_line: 20, lines_per_sheet: 10 })
    both = school.with_both_duties("both")
    _ = school.submit(1, plants.first_page())
    expect_both_refused(school, 1, 1, "409 incomplete")

    _ = both.submit(2, plants.second_page())
    expect_both_refused(school, 1, 1, "409 changed")
    expect_both_refused(school, 2, 2, "404 not_found")
    expect_both_refused(both, 1, 2, "403 own_work")
    teaching = School { ..school, proofreader: school.teacher }
    expect_both_refused(teaching, 1, 2, "403 not_a_proofreader")

    _ = school.proofread(1)
    _ = school.release(1)
    expect_both_refused(school, 1, 2, "409 released")
    expect school.page(1).json_at("corrections") == "[]"
  })
}

test "a page takes 200 corrections, even from proofreaders who race, and a restart loses none" {
  set_time_limit(120s)
  with_server(() => {
    school = plants.open()
    for number in 1..=198 {
      expect school.mark(sheet: 1, line: 2).int_at("number") == number
    }

    statuses = tasks.map_index(3, _ => school.mark(sheet: 1, line: 2).status())
    expect statuses.sorted() == [201, 201, 409]
    expect refusal(school.mark(sheet: 1, line: 2)) == "409 too_many_corrections"
    other = school.mark(sheet: 1, line: 7)
    expect other.int_at("page") == 2 and other.int_at("number") == 1

    kill()
    start([])
    expect [1, 2].map(number => school.page(number).int_at("corrections.size")) == [200, 1]
  })
}

fn state_on(school: School, page: Int) -> Text { school.page(page).text_at("corrections.0.state") }

test "a check closes a correction or opens it again, and changes nothing else" {
  with_server(() => {
    school = plants.open_with([passage("the", "⠮", "diagram")], plants.second_page())
    _ = school.rule(page: 1, revision: 1)
    _ = school.review(page: 1, revision: 1)
    _ = school.proofread(1)
    before = all_but_corrections(school)

    for _ in 0..2 { _ = school.mark(sheet: 1, line: 2) }
    for (verdict, state) in [("send_back", "open"), ("accept", "closed"), ("send_back", "open")] {
      expect school.check_correction(page: 1, revision: 1, verdict: verdict).status() == 204
      expect state_on(school, 1) == state
      expect school.page(1).text_at("corrections.0.decision.verdict") == verdict
      expect school.page(1).text_at("corrections.1.state") == "open"
      expect all_but_corrections(school) == before
    }
  })
}

fn all_but_corrections(school: School) -> List<Text> {
  (page, chapter) = (school.page(1), school.chapter(1))
  [
    page.json_at("revision"),
    page.json_at("passages"),
    chapter.json_at("revision"),
    chapter.json_at("proofreading"),
    school.fetch("/chapters/1/proof").body,
  ]
}

test "a check is refused as a ruling would be" {
  with_server(() => {
    school = plants.open()
    expect school.check_correction(page: 1, revision: 1).status() == 404
    _ = school.mark(sheet: 1, line: 4)
    expect school.check_correction(page: 3, revision: 1).status() == 404
    expect refusal(school.check_correction(page: 1, revision: 2)) == "409 changed"

    both = school.with_both_duties("both")
    _ = both.submit(2, [])
    expect refusal(both.check_correction(1, 1)) == "403 own_work"
    expect refusal(School { ..school, proofreader: school.teacher }.check_correction(1, 1))
      == "403 not_a_proofreader"
    expect state_on(school, 1) == "open"
  })
}

test "naming another table for a passage is an edit, which leaves a correction to be checked" {
  with_server(() => {
    school = plants.open_with([passage("a", "⠁")], [])
    _ = school.mark(sheet: 1, line: 2)
    _ = school.check_correction(page: 1, revision: 1)
    _ = school.coordinator.put("/tables/other", english_table)
    edited = school.submit(1, [`{"kind":"text","print":"a","braille":"⠁","table":"other"}`])
    expect edited.text_at("corrections.0.state") == "to_check"
    expect edited.text_at("corrections.0.decision.verdict") == "accept"
  })
}

test "a correction holds its chapter through any sign-off, until a proofreader accepts it" {
  with_server(() => {
    school = plants.open()
    _ = school.proofread(1)
    _ = school.mark(sheet: 1, line: 4)
    expect school.chapter(1).text_at("proofreading.verdict") == "accept"
    expect refusal(school.release(1)) == "409 not_cleared"
    expect school.fetch("/chapters/1/report")
      .contains("Marked corrections are waiting for a transcriber on print page 1.")

    proofreader = hire(school.coordinator, "second", Duties { proofreads: true })
    second = School { ..school, proofreader }
    expect second.proofread(1).status() == 204
    expect refusal(school.release(1)) == "409 not_cleared"
    expect second.check_correction(page: 1, revision: 1).status() == 204
    expect school.release(1).status() == 201

    expect refusal(school.mark(sheet: 1, line: 4)) == "409 released"
    expect refusal(school.check_correction(page: 1, revision: 1)) == "409 released"
    expect state_on(school, 1) == "closed"
  })
}

test "a chapter lists its corrections after its other holdups, and the open ones first" {
  with_server(() => {
    school = plants.open()
    for line in [4, 7] { _ = school.mark(sheet: 1, line: line) }
    _ = school.submit(1, [passage("a", "⠁", "diagram")])
    _ = school.mark(sheet: 1, line: 2)
    expect school.chapter(1).text_at("obstacles.1.holdup") == "correction_open"
    expect school.chapter(1).text_at("obstacles.2.holdup") == "correction_to_check"
    expect school.fetch("/chapters/1/report").body.lines()[1..4] == [
      "Diagram descriptions are waiting for a teacher on print page 1.",
      "Marked corrections are waiting for a transcriber on print pages 1 to 2.",
      "Marked corrections are waiting for a touch proofreader on print page 1.",
    ]
  })
}

test "when a mark, a check, an edit and a release race, nothing that's unchecked goes out" {
  with_server(() => {
    school = plants.open()
    _ = school.proofread(1)
    _ = school.mark(sheet: 1, line: 4)
    statuses = simulate(only: [], () => tasks.map_index(4, at => match at {
      0 => school.check_correction(page: 1, revision: 1).status()
      1 => school.release(1).status()
      2 => school.mark(sheet: 1, line: 7, revision: 2).status()
      else => school.submit(1, []).status()
    }))

    expect school.page(2).int_at("corrections.size") == if statuses[2] == 201 { 1 } else { 0 }
    if statuses[1] == 201 {
      expect statuses == [204, 201, 409, 409] and state_on(school, 1) == "closed"
    } else {
      expect statuses[3] == 200 and state_on(school, 1) == "to_check"
    }
  })
}

test "whatever fails, an acknowledged correction is kept" {
  with_server(() => {
    school = plants.open()
    reply = simulate(() => school.mark(sheet: 1, line: 4, revision: 2))
    if reply.end is :status(201) {
      expect school.page(1).json_at("corrections") == "[{reply.body}]"
    }
  })
}
