import server/scenarios
import ../school { passage, refusal, School, with_server }

with scenarios

test "a touch proofreader signs off a chapter once all its pages are in" {
  with_server(() => {
    school = School.open([(1, 2)])
    _ = school.submit(1, [passage("a", "⠁")])
    expect school.proofread(1).text_at("message") == "Print page 2 has not been submitted yet."
    _ = school.submit(2, [])
    expect School { ..school, proofreader: school.coordinator }.proofread(1).status() == 403
    expect school.proofread(1).status() == 204
    expect school.chapter(1).text_at("proofreading.verdict") == "accept"
    expect school.chapter(2).status() == 404
  })
}

test "a transcriber can't proofread their chapter, even after someone has redone their page" {
  with_server(() => {
    school = School.open([(1, 1), (2, 2)])
    both = school.with_both_duties("both")
    _ = both.submit(1, [])
    for page in 1..=2 { _ = school.submit(page, [passage("a", "⠁")]) }
    expect refusal(both.proofread(1)) == "403 own_work"
    expect both.proofread(2).status() == 204
  })
}

test "changing a page undoes the sign-off, and sending it again doesn't" {
  with_server(() => {
    school = School.open([(1, 1)])
    _ = school.submit(1, [passage("a", "⠁")])
    revision = school.chapter(1).int_at("revision")
    expect school.proofread_revision(1, revision).status() == 204

    _ = school.submit(1, [passage("a", "⠁")])
    expect school.chapter(1).contains(`"accept"`)
    _ = school.submit(1, [passage("b", "⠃")])
    expect not school.chapter(1).contains(`"accept"`)
    expect refusal(school.proofread_revision(1, revision)) == "409 changed"
  })
}

test "the note on a chapter that was sent back stays while it's corrected" {
  with_server(() => {
    school = School.open([(1, 1)])
    _ = school.submit(1, [passage("a", "⠁")])
    _ = school.proofread(1, "send_back", "Indent the first line.")
    _ = school.submit(1, [passage("a", "  ⠁")])
    expect school.chapter(1).text_at("proofreading.note") == "Indent the first line."
  })
}

test "a chapter is cleared only when every finding and description has been accepted" {
  with_server(() => {
    school = School.open([(1, 1)])
    expect school.chapter(1).text_at("obstacles.0.holdup") == "not_submitted"

    _ = school.submit(1, [passage("the", "⠮", "diagram")])
    _ = school.proofread(1)
    expect school.chapter(1).json_at("obstacles")
      == `[{"page":1,"holdup":"ruling_due"},{"page":1,"holdup":"review_due"}]`

    for ruling in ["accept", "send_back"] {
      for review in ["accept", "send_back"] {
        _ = school.rule(page: 1, revision: 1, verdict: ruling)
        _ = school.review(page: 1, revision: 1, verdict: review)
        expect school.chapter(1).json_at("is_cleared")
          == "{ruling == "accept" and review == "accept"}"
      }
    }
  })
}
