import json
import server/scenarios
import ../duties { Duties }
import ../samples { english_table, symbols_in }
import ../school { hire, passage, refusal, School, with_server }

with scenarios

test "a braille reader rules on a finding, and may think again" {
  with_server(() => {
    school = School.open([(1, 1)])
    _ = school.submit(1, [passage("the", "⠮")])
    for verdict in ["send_back", "accept"] {
      expect school.rule(page: 1, revision: 1, verdict: verdict).status() == 204
      expect school.page(1).text_at("passages.0.findings.0.ruling.verdict") == verdict
    }

    expect school.rule(page: 1, revision: 1, finding: 2).status() == 404
    expect School { ..school, proofreader: school.teacher }.rule(page: 1, revision: 1).status()
      == 403
  })
}

test "someone who transcribed any page of a chapter can't rule on it" {
  with_server(() => {
    school = School.open([(1, 2)])
    both = school.with_both_duties("both")
    _ = school.submit(1, [passage("the", "⠮")])
    _ = both.submit(2, [])
    expect refusal(both.rule(page: 1, revision: 1)) == "403 own_work"
  })
}

test "only a teacher of the book's subject reviews a description" {
  with_server(() => {
    school = School.open([(1, 2)])
    _ = school.submit(1, [passage("a cat", "⠁ ⠉⠁⠞", "diagram")])
    _ = school.submit(2, [passage("a cat", "⠁ ⠉⠁⠞")])
    historian = hire(school.coordinator, "historian", Duties { teaches: ["History"] })
    expect School { ..school, teacher: historian }.review(page: 1, revision: 1).status() == 403
    expect school.review(page: 1, revision: 1).status() == 204
    expect school.page(1).text_at("passages.0.review.verdict") == "accept"
    expect refusal(school.review(page: 2, revision: 1)) == "409 not_a_diagram"
  })
}

test "decisions last only as long as their passage is unchanged" {
  with_server(() => {
    school = School.open([(1, 1)])
    diagram = passage("the cat", "⠮ ⠉⠁⠞", "diagram")
    _ = school.submit(1, [diagram, passage("a", "⠃")])
    _ = school.rule(page: 1, revision: 1)
    _ = school.review(page: 1, revision: 1)

    kept = school.submit(1, [diagram, passage("a", "⠁")])
    expect kept.text_at("passages.0.findings.0.ruling.verdict") == "accept"
    expect kept.text_at("passages.0.review.verdict") == "accept"
    expect not school.submit(1, [passage("the dog", "⠮ ⠙⠕⠛", "diagram")]).contains(`"accept"`)
  })
}

test "each twin of a passage takes its send-backs to a new place, but not its acceptances" {
  with_server(() => {
    school = School.open([(1, 1)])
    (cat, dog) = (passage("cat", "⠉⠕⠞"), passage("dog", "⠙⠊⠛"))
    waiting = school.submit(1, [cat, dog]).json_at("passages.1.findings")
    _ = school.rule(page: 1, revision: 1, verdict: "send_back", note: "Wrong vowel")
    expect school.rule(page: 1, revision: 1, in_passage: 2).status() == 204
    sent_back = school.page(1).json_at("passages.0.findings")
    expect sent_back.contains("Wrong vowel")

    page = school.submit(1, [dog, cat, cat])
    expect [0, 1, 2].map(at => page.json_at("passages.{at}.findings"))
      == [waiting, sent_back, sent_back]

    corrected = school.submit(1, [dog, passage("cat", "⠉⠁⠞")])
    expect corrected.json_at("passages.0.findings") == waiting
    expect corrected.json_at("passages.1.findings") == "[]"
  })
}

test "a passage that's taken out, and put back by a later edit, has lost its send-back" {
  with_server(() => {
    school = School.open([(1, 1)])
    cat = passage("cat", "⠉⠕⠞")
    _ = school.submit(1, [cat])
    expect school.rule(page: 1, revision: 1, verdict: "send_back").status() == 204
    _ = school.submit(1, [])

    page = school.submit(1, [cat])
    expect page.int_at("passages.0.findings.size") == 1 and not page.contains(`"ruling"`)
    expect school.chapter(1).json_at("obstacles") == `[{"page":1,"holdup":"ruling_due"}]`
  })
}

test "a braille reader who moves a passage doesn't lift their own send-back" {
  with_server(() => {
    opened = School.open([(1, 1)])
    school = opened.with_both_duties("both")
    cat = passage("cat", "⠉⠕⠞")
    _ = opened.submit(1, [cat])
    _ = school.rule(page: 1, revision: 1, verdict: "send_back")
    page = school.submit(1, [passage("a", "⠁"), cat])
    expect page.text_at("passages.1.findings.0.ruling.verdict") == "send_back"
    expect refusal(school.rule(page: 1, revision: 2, in_passage: 2)) == "403 own_work"
  })
}

test "a decision about an earlier revision is refused" {
  with_server(() => {
    school = School.open([(1, 1)])
    _ = school.submit(1, [passage("the", "⠮", "diagram")])
    _ = school.submit(1, [passage("the", "⠿", "diagram")])
    expect refusal(school.rule(page: 1, revision: 1)) == "409 changed"
    expect refusal(school.review(page: 1, revision: 1)) == "409 changed"
  })
}

test "a diagram that's relabelled as text waits for a teacher of the subject" {
  with_server(() => {
    school = School.open([(1, 1)])
    _ = school.submit(1, [passage("a leaf", "⠁ ⠇⠑⠁⠋", "diagram")])
    _ = school.review(page: 1, revision: 1, verdict: "send_back")
    relabelled = school.submit(1, [passage("a leaf", "⠁ ⠇⠑⠁⠋")])
    _ = school.proofread(1)
    expect refusal(school.release(1)) == "409 not_cleared"
    expect relabelled.json_at("diagram_removed") == "true"
    expect not relabelled.contains("removal_review")

    historian = hire(school.coordinator, "historian", Duties { teaches: ["History"] })
    expect School { ..school, teacher: historian }.review_removal(page: 1, revision: 2).status()
      == 403
    expect refusal(school.review_removal(page: 1, revision: 1)) == "409 changed"
    expect school.review_removal(page: 1, revision: 2, verdict: "send_back").status() == 204
    expect school.page(1).text_at("removal_review.verdict") == "send_back"
    expect refusal(school.release(1)) == "409 not_cleared"
    expect school.review_removal(page: 1, revision: 2).status() == 204
    expect school.release(1).status() == 201
    expect refusal(school.review_removal(page: 1, revision: 2, verdict: "send_back"))
      == "409 released"
  })
}

test "only a teacher's acceptance ends the wait for a removal, and any edit starts it again" {
  with_server(() => {
    school = School.open([(1, 1)])
    (leaf, cat) = (passage("a leaf", "⠁ ⠇⠑⠁⠋", "diagram"), passage("a cat", "⠁ ⠉⠁⠞", "diagram"))
    waiting = `[{"page":1,"holdup":"review_due"}]`
    expect school.submit(1, [leaf, cat]).json_at("diagram_removed") == "false"
    refused = school.review_removal(page: 1, revision: 1)
    expect refusal(refused) == "409 no_removal"
    expect school.submit(1, [leaf]).json_at("diagram_removed") == "true"

    _ = school.submit(1, [leaf, cat])
    for number in 1..=2 {
      expect school.review(page: 1, revision: 3, in_passage: number).status() == 204
    }

    null_passage = `{"revision":3,"verdict":"accept","passage":null}`
    expect school.teacher.post("{school.book}/pages/1/reviews", null_passage).status() == 400

    expect school.chapter(1).json_at("obstacles") == waiting
    expect school.review_removal(page: 1, revision: 3).status() == 204
    expect school.chapter(1).json_at("obstacles") == "[]"

    _ = school.submit(1, [leaf, cat, passage("a", "⠁")])
    expect school.chapter(1).json_at("obstacles") == waiting
    expect school.review_removal(page: 1, revision: 4).status() == 204
    expect school.chapter(1).json_at("obstacles") == "[]"
    _ = school.submit(1, [])
    expect school.chapter(1).json_at("obstacles") == waiting
  })
}

test "an edit drops a teacher's acceptance of a removal, but not their send-back" {
  with_server(() => {
    school = School.open([(1, 1)])
    (print, cells) = ("a leaf has veins", "⠁ ⠇⠑⠁⠋ ⠓⠁⠎ ⠧⠑⠊⠝⠎")
    for kind in ["diagram", "text"] { _ = school.submit(1, [passage(print, cells, kind)]) }
    _ = school.review_removal(page: 1, revision: 2, note: "The wording is right")

    _ = school.submit(1, [passage(print, cells)])
    reordered = json.object().put("symbols", symbols_in(english_table).reversed())
    _ = school.coordinator.put("/tables/english", reordered.finish())
    expect school.recheck().json_at("pages") == "[1]"
    expect school.page(1).text_at("removal_review.note") == "The wording is right"

    _ = school.submit(1, [passage("a leaf has legs", "⠁ ⠇⠑⠁⠋ ⠓⠁⠎ ⠇⠑⠛⠎")])
    expect school.fetch("/pages/1/report").body
      .ends_with("A diagram has been removed from this page. It is waiting for a teacher.\n")
    _ = school.proofread(1)
    expect school.chapter(1).json_at("obstacles") == `[{"page":1,"holdup":"review_due"}]`
    expect refusal(school.release(1)) == "409 not_cleared"

    _ = school.review_removal(page: 1, revision: 4, verdict: "send_back")
    _ = school.submit(1, [passage(print, cells)])
    expect school.chapter(1).json_at("obstacles") == `[{"page":1,"holdup":"description_sent_back"}]`
    _ = school.review_removal(page: 1, revision: 5)
    _ = school.proofread(1)
    expect school.release(1).status() == 201
  })
}

test "a relabelled description waits for a teacher, even if another diagram is added" {
  with_server(() => {
    school = School.open([(1, 1)])
    _ = school.submit(1, [passage("a leaf", "⠁ ⠇⠑⠁⠋", "diagram")])
    _ = school.review(page: 1, revision: 1, verdict: "send_back")
    page = school.submit(1, [passage("a leaf", "⠁ ⠇⠑⠁⠋"), passage("a root", "⠁ ⠗⠕⠕⠞", "diagram")])
    expect page.json_at("diagram_removed") == "true"

    expect school.review(page: 1, revision: 2, in_passage: 2).status() == 204
    _ = school.proofread(1)
    expect refusal(school.release(1)) == "409 not_cleared"
    expect school.chapter(1).json_at("obstacles") == `[{"page":1,"holdup":"review_due"}]`
    _ = school.review_removal(page: 1, revision: 2)
    expect school.release(1).status() == 201
  })
}

test "swapping a description with the same words as text, or rewording it, removes no diagram" {
  with_server(() => {
    school = School.open([(1, 1)])
    (text, diagram) = (passage("a leaf", "⠁ ⠇⠑⠁⠋"), passage("a leaf", "⠁ ⠇⠑⠁⠋", "diagram"))
    reworded = passage("a green leaf", "⠁ ⠛⠗⠑⠑⠝ ⠇⠑⠁⠋", "diagram")
    for passages in [[text, diagram], [diagram, text], [reworded, text]] {
      expect school.submit(1, passages).json_at("diagram_removed") == "false"
    }
  })
}
