import tasks
import server/scenarios { kill, start }
import ../duties { Duties }
import ../layout { Format }
import ../plants
import ../school { hire, id_of, passage, School, with_server }

with scenarios

fn refusal(reply: scenarios.Reply) -> Text { "{reply.status()} {reply.text_at("error")}" }

test "a correction belongs to its line's print page, and has that line" {
  with_server(() => {
    school = plants.open()
    first = school.mark(sheet: 1, line: 4, note: "Indent this")
    expect first.status() == 201
    expect first.body
      == json.object()
        .put("page", 1)
        .put("number", 1)
        .put("note", "Indent this")
        .put("by", id_of(school.coordinator, "our-proofreader"))
        .put("state", "open")
        .put("braille", "⠋⠕⠕⠙\u{2800}⠋⠗⠕⠍\u{2800}⠇⠊⠛⠓⠞\u{2800}⠁⠝⠙")
        .put("passage", 2)
        .put("word", 4)
        .finish()

    seeds = school.mark(sheet: 2, line: 1, note: "Use a capital")
    expect ["page", "number", "passage", "word"].map(field => seeds.int_at(field)) == [2, 1, 4, 1]

    rule = school.mark(sheet: 1, line: 6, note: "The heading is missing")
    expect rule.int_at("page") == 2 and rule.int_at("number") == 2
    expect rule.text_at("braille") == "⠤".repeat(18) + "⠼⠃"
    expect not rule.contains(`"passage"`) and not rule.contains(`"word"`)

    expect school.page(1).json_at("corrections") == "[{first.body}]"
    expect school.page(2).json_at("corrections") == "[{seeds.body},{rule.body}]"
  })
}

test "a footer, the padding and a place beyond the proof can't be marked" {
  with_server(() => {
    school = plants.open()
    huge = Int.max_value()
    for (sheet, line) in [
      (1, 10),
      (1, 11),
      (2, 2),
      (3, 1),
      (huge, 1),
      (1, huge),
      (huge / 9 + 1, 9),
    ] {
      expect refusal(school.mark(sheet, line)) == "400 no_such_line"
    }

    for (sheet, line) in [(0, 1), (2, 0)] { expect school.mark(sheet, line).status() == 400 }
  })
}

test "a correction's note can't be blank, or over 2,000 characters" {
  with_server(() => {
    school = plants.open()
    for note in [" ".repeat(3), "", "\u{a0}\u{200d}", "क".repeat(2_001)] {
      expect school.mark(sheet: 1, line: 4, note: note).status() == 400
    }

    expect school.mark(sheet: 1, line: 4, note: "क".repeat(2_000)).status() == 201
  })
}

fn expect_both_refused(school: School, chapter: Int, revision: Int, expected: Str) {
  expect refusal(school.proofread_revision(chapter, revision)) == expected
  expect refusal(school.mark(sheet: 1, line: 4, revision: revision, chapter: chapter)) == expected
}

test "marking is refused wherever a sign-off would be" {
  with_server(() => {
    school = School.open_in_format([(1, 2)], Format { cells_per_line: 20, lines_per_sheet: 10 })
    both = hire(school.coordinator, "both", Duties { transcribes: true, proofreads: true })
    _ = school.submit(1, plants.first_page())
    expect_both_refused(school, 1, 1, "409 incomplete")

    _ = School { ..school, transcriber: both }.submit(2, plants.second_page())
    expect_both_refused(school, 1, 1, "409 changed")
    expect_both_refused(school, 2, 2, "404 not_found")
    expect_both_refused(School { ..school, proofreader: both }, 1, 2, "403 own_work")
    teaching = School { ..school, proofreader: school.teacher }
    expect_both_refused(teaching, 1, 2, "403 not_a_proofreader")

    _ = school.proofread(1)
    _ = school.release(1)
    expect_both_refused(school, 1, 2, "409 released")
    expect school.page(1).json_at("corrections") == "[]"
  })
}

test "a page takes 200 corrections, even from proofreaders who race, and a restart loses none" {
  set_time_limit(120s)
  with_server(() => {
    school = plants.open()
    for number in 1..=198 {
      expect school.mark(sheet: 1, line: 2).int_at("number") == number
    }

    statuses = tasks.map_index(3, _ => school.mark(sheet: 1, line: 2).status())
    expect statuses.sorted() == [201, 201, 409]
    expect refusal(school.mark(sheet: 1, line: 2)) == "409 too_many_corrections"
    other = school.mark(sheet: 1, line: 7)
    expect other.int_at("page") == 2 and other.int_at("number") == 1

    kill()
    start([])
    expect [1, 2].map(number => school.page(number).int_at("corrections.size")) == [200, 1]
  })
}
