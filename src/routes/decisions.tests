import server/scenarios
import ../duties { Duties }
import ../school { hire, new_page, passage, School, with_server }

with scenarios

test "a braille reader rules on a finding, and may think again" {
  with_server(() => {
    school = School.open([(1, 1)])
    _ = school.submit(1, [passage("the", "⠮")])
    for verdict in ["send_back", "accept"] {
      expect school.rule(page: 1, revision: 1, verdict: verdict).status() == 204
      expect school.page(1).text_at("passages.0.findings.0.ruling.verdict") == verdict
    }

    expect school.rule(page: 1, revision: 1, finding: 2).status() == 404
    expect School { ..school, proofreader: school.teacher }.rule(page: 1, revision: 1).status()
      == 403
  })
}

test "someone who transcribed any page of a chapter can't rule on it" {
  with_server(() => {
    var school = School.open([(1, 2)])
    school.proofreader =
      hire(school.coordinator, "both", Duties { transcribes: true, proofreads: true })
    _ = school.submit(1, [passage("the", "⠮")])
    _ = school.proofreader.put("{school.book}/pages/2", new_page([]))
    expect school.rule(page: 1, revision: 1).text_at("error") == "own_work"
  })
}

test "only a teacher of the book's subject reviews a description" {
  with_server(() => {
    school = School.open([(1, 2)])
    _ = school.submit(1, [passage("a cat", "⠁ ⠉⠁⠞", "diagram")])
    _ = school.submit(2, [passage("a cat", "⠁ ⠉⠁⠞")])
    historian = hire(school.coordinator, "historian", Duties { teaches: ["History"] })
    expect School { ..school, teacher: historian }.review(page: 1, revision: 1).status() == 403
    expect school.review(page: 1, revision: 1).status() == 204
    expect school.page(1).text_at("passages.0.review.verdict") == "accept"
    expect school.review(page: 2, revision: 1).text_at("error") == "not_a_diagram"
  })
}

test "decisions last only as long as their passage is unchanged" {
  with_server(() => {
    school = School.open([(1, 1)])
    diagram = passage("the cat", "⠮ ⠉⠁⠞", "diagram")
    _ = school.submit(1, [diagram, passage("a", "⠃")])
    _ = school.rule(page: 1, revision: 1)
    _ = school.review(page: 1, revision: 1)

    kept = school.submit(1, [diagram, passage("a", "⠁")])
    expect kept.text_at("passages.0.findings.0.ruling.verdict") == "accept"
    expect kept.text_at("passages.0.review.verdict") == "accept"
    expect not school.submit(1, [passage("the dog", "⠮ ⠙⠕⠛", "diagram")]).contains(`"accept"`)
  })
}

test "a decision about an earlier revision is refused" {
  with_server(() => {
    school = School.open([(1, 1)])
    _ = school.submit(1, [passage("the", "⠮", "diagram")])
    _ = school.submit(1, [passage("the", "⠿", "diagram")])
    expect school.rule(page: 1, revision: 1).text_at("error") == "changed"
    expect school.review(page: 1, revision: 1).text_at("error") == "changed"
  })
}
