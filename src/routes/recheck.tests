import server/scenarios { kill, start }
import ../samples { english_table }
import ../school { passage, refusal, School, with_server }

with scenarios

test "cells that are dropped from a table go to a person, even in a cleared chapter" {
  with_server(() => {
    school = School.open([(1, 1)])
    school.add_contraction()
    expect school.submit(1, [passage("the", "⠮")]).int_at("passages.0.findings.size") == 0
    _ = school.proofread(1)

    _ = school.coordinator.put("/tables/english", english_table)
    expect school.chapter(1).text_at("obstacles.0.holdup") == "table_changed"
    expect school.release(1).status() == 409

    _ = school.recheck()
    expect school.page(1).text_at("passages.0.findings.0.kind") == "unknown_cells"
    expect school.release(1).status() == 409
    _ = school.rule(page: 1, revision: 2)
    expect school.release(1).status() == 201
  })
}

test "a new symbol ends its findings, and the other rulings stay with theirs" {
  with_server(() => {
    school = School.open([(1, 1)])
    _ = school.submit(1, [passage("the cat", "⠮ ⠉⠕⠞")])
    _ = school.rule(page: 1, revision: 1, finding: 1)
    _ = school.rule(page: 1, revision: 1, finding: 2, verdict: "send_back")
    school.add_contraction()
    _ = school.recheck()
    expect school.page(1).int_at("passages.0.findings.size") == 1
    expect school.page(1).text_at("passages.0.findings.0.ruling.verdict") == "send_back"
  })
}

// The chapter is signed off, and its one finding has this ruling, when ⠮ is added to the table.
fn rechecked_after(verdict: Str?) -> School {
  school = School.open([(1, 1)])
  _ = school.submit(1, [passage("the cat", "⠮ ⠉⠁⠞")])
  _ = school.proofread(1)
  if verdict is some(given) {
    _ = school.rule(page: 1, revision: 1, verdict: given, note: "Class 1 has not met this")
  }

  school.add_contraction()
  expect school.recheck().json_at("pages") == "[1]"
  school
}

test "a finding that was sent back outlasts new tables, until a braille reader accepts it" {
  with_server(() => {
    school = rechecked_after("send_back")
    page = school.page(1)
    expect page.int_at("revision") == 2 and page.int_at("passages.0.findings.size") == 1
    expect page.text_at("passages.0.findings.0.text").starts_with("Braille word 1 has cells that")
    expect page.text_at("passages.0.findings.0.ruling.verdict") == "send_back"
    expect page.text_at("passages.0.findings.0.ruling.note") == "Class 1 has not met this"
    expect refusal(school.release(1)) == "409 not_cleared"

    _ = school.coordinator.put("/tables/english", english_table)
    _ = school.recheck()
    expect school.page(1).int_at("revision") == 3
    expect school.page(1).json_at("passages") == page.json_at("passages")
    expect school.rule(page: 1, revision: 3).status() == 204
    expect school.release(1).status() == 201
  })
}

test "a finding that was sent back follows its passage when a heading is added or taken away" {
  with_server(() => {
    school = rechecked_after("send_back")
    (heading, cat) = (passage("pets", "⠏⠑⠞⠎"), passage("the cat", "⠮ ⠉⠁⠞"))
    sent_back = school.page(1).json_at("passages.0.findings")
    page = school.submit(1, [heading, cat])
    expect page.json_at("passages.0.findings") == "[]"
    expect page.json_at("passages.1.findings") == sent_back
    expect page.text_at("passages.1.findings.0.ruling.note") == "Class 1 has not met this"
    expect school.worklist(1).body
      .lines()[1]
      .starts_with("Sheet 1, line 3. Print page 1, revision 3. Passage 2, finding 1.")

    _ = school.proofread(1)
    expect school.chapter(1).json_at("obstacles") == `[{"page":1,"holdup":"braille_sent_back"}]`
    expect refusal(school.release(1)) == "409 not_cleared"

    expect school.submit(1, [cat]).json_at("passages.0.findings") == sent_back
    kill()
    start([])
    expect school.page(1).json_at("passages.0.findings") == sent_back
    _ = school.rule(page: 1, revision: 4)
    _ = school.proofread(1)
    expect school.release(1).status() == 201
  })
}

test "a send-back that several twins had is listed once, though it's no longer found" {
  with_server(() => {
    school = rechecked_after("send_back")
    (heading, cat) = (passage("pets", "⠏⠑⠞⠎"), passage("the cat", "⠮ ⠉⠁⠞"))
    first = school.submit(1, [heading, cat, cat]).json_at("passages.1.findings")
    ruled = school.rule(page: 1, revision: 3, verdict: "send_back", note: "Spell it", in_passage: 3)
    expect ruled.status() == 204
    expect school.submit(1, [cat]).json_at("passages.0.findings") == first
  })
}

test "correcting the braille ends a finding that was sent back" {
  with_server(() => {
    school = rechecked_after("send_back")
    corrected = school.submit(1, [passage("the cat", "⠞⠓⠑ ⠉⠁⠞")])
    expect corrected.int_at("passages.0.findings.size") == 0
    _ = school.proofread(1)
    expect school.release(1).status() == 201
  })
}

test "a finding that wasn't sent back goes when the comparison no longer finds it" {
  verdict: Str? = each(none, some("accept"))
  with_server(() => {
    expect rechecked_after(verdict).page(1).int_at("passages.0.findings.size") == 0
  })
}

test "a ruling doesn't pass to a different finding about the same word" {
  with_server(() => {
    school = School.open([(1, 1)])
    _ = school.submit(1, [passage("and", "⠮")])
    expect school.rule(page: 1, revision: 1).status() == 204
    school.add_contraction()
    _ = school.recheck()
    expect school.page(1).text_at("passages.0.findings.0.kind") == "different_word"
    expect school.chapter(1).json_at("obstacles") == `[{"page":1,"holdup":"ruling_due"}]`
    expect refusal(school.rule(page: 1, revision: 1)) == "409 changed"
  })
}

test "a page's report says that it needs a recheck, until it's had one or been released" {
  with_server(() => {
    school = School.open([(1, 1)])
    path = "/pages/1/report"
    school.add_contraction()
    _ = school.submit(1, [passage("the cat", "⠮ ⠉⠁⠞")])
    _ = school.coordinator.put("/tables/english", english_table)
    expect school.fetch(path, school.proofreader).body == """
      Print page 1, revision 1. It has 0 findings.
      A symbol table has changed, so this page needs a recheck.

      """

    _ = school.recheck()
    expect school.fetch(path, school.proofreader).body
      .starts_with("Print page 1, revision 2. It has 1 finding.\nPassage 1,")

    _ = school.rule(page: 1, revision: 2)
    _ = school.proofread(1)
    expect school.release(1).status() == 201
    expect school.coordinator.put("/tables/english", `{"symbols":[]}`).int_at("version") == 4
    expect not school.fetch(path, school.proofreader).contains("recheck")
  })
}

test "released pages are left alone" {
  with_server(() => {
    school = School.open([(1, 1), (2, 2)])
    for page in 1..=2 { _ = school.submit(page, [passage("a", "⠁")]) }
    _ = school.proofread(1)
    _ = school.release(1)
    school.add_contraction()
    expect school.recheck().json_at("pages") == "[2]"
    expect school.recheck().json_at("pages") == "[]"
    expect school.chapter(1).json_at("obstacles") == "[]"
  })
}

test "whatever fails during a recheck, another finishes it" {
  with_server(() => {
    school = School.open([(1, 2)])
    for page in 1..=2 { _ = school.submit(page, [passage("the", "⠮")]) }
    school.add_contraction()
    _ = simulate(() => school.recheck())
    expect school.recheck().status() == 200
    expect school.chapter(1).json_at("obstacles") == "[]"
    for page in 1..=2 { expect school.page(page).int_at("revision") == 2 }
  })
}
