import server/scenarios
import ../samples { hindi_table }
import ../school { new_page, passage, School, with_server }

with scenarios

test "a transcriber submits a page, and is told its mismatches" {
  with_server(() => {
    school = School.open([(1, 2)])
    reply = school.submit(1, [passage("a cat", "⠁ ⠉⠁⠞"), passage("the dog", "⠮ ⠙⠊⠛")])
    expect reply.int_at("passages.0.findings.size") == 0
    expect reply.text_at("passages.1.findings.0.kind") == "unknown_cells"
    expect reply.text_at("passages.1.findings.1.text").starts_with("Braille word 2 reads: dig.")
    expect school.proofreader.get("{school.book}/pages/1").body == reply.body
    expect school.proofreader.get("{school.book}/pages/2").status() == 404
  })
}

test "a passage can be in another language" {
  with_server(() => {
    school = School.open([(1, 1)])
    in_hindi: Text = `{"kind":"text","table":"hindi","print":"भारत","braille":"⠘⠜⠗⠞"}`
    expect school.submit(1, [in_hindi]).text_at("error") == "no_such_table"
    _ = school.coordinator.put("/tables/hindi", hindi_table)
    expect school.submit(1, [in_hindi]).int_at("passages.0.findings.size") == 0
  })
}

test "a page gets a new revision only when it changes" {
  with_server(() => {
    school = School.open([(1, 1)])
    expect school.submit(1, []).int_at("revision") == 1
    for _ in 0..2 {
      expect school.submit(1, [passage("a", "⠁")]).int_at("revision") == 2
    }
  })
}

test "a page has to be in the book, in braille, of a page's size, and from a transcriber" {
  with_server(() => {
    school = School.open([(2, 3)])
    for number in [0, 1, 4] { expect school.submit(number, []).status() == 404 }
    expect school.submit(2, [passage("a", "a")]).text_at("field") == "passages[0].braille"
    expect school.submit(2, [passage("a", "⠁".repeat(10_001))]).status() == 400
    expect school.proofreader.put("{school.book}/pages/2", new_page([])).status() == 403
  })
}
