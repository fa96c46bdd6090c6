import tasks
import server/scenarios
import ../duties { Duties }
import ../layout { Format }
import ../samples { hindi_table }
import ../school { hire, new_page, page_replacing, passage, refusal, School, with_server }

with scenarios

test "a transcriber submits a page, and is told its mismatches" {
  with_server(() => {
    school = School.open([(1, 2)])
    reply = school.submit(1, [passage("a cat", "⠁ ⠉⠁⠞"), passage("the dog", "⠮ ⠙⠊⠛")])
    expect reply.int_at("passages.0.findings.size") == 0
    expect reply.text_at("passages.1.findings.0.kind") == "unknown_cells"
    expect reply.text_at("passages.1.findings.1.text").starts_with("Braille word 2 reads: dig.")
    expect school.fetch("/pages/1", school.proofreader).body == reply.body
    expect school.fetch("/pages/2", school.proofreader).status() == 404
  })
}

test "a passage can be in another language" {
  with_server(() => {
    school = School.open([(1, 1)])
    in_hindi: Text = `{"kind":"text","table":"hindi","print":"भारत","braille":"⠘⠜⠗⠞"}`
    expect refusal(school.submit(1, [in_hindi])) == "400 no_such_table"
    _ = school.coordinator.put("/tables/hindi", hindi_table)
    expect school.submit(1, [in_hindi]).int_at("passages.0.findings.size") == 0
  })
}

test "a page gets a new revision only when it changes" {
  with_server(() => {
    school = School.open([(1, 1)])
    expect school.submit(1, []).int_at("revision") == 1
    for _ in 0..2 {
      expect school.submit(1, [passage("a", "⠁")]).int_at("revision") == 2
    }
  })
}

test "a page has to be in the book, in braille, of a page's size, and from a transcriber" {
  with_server(() => {
    school = School.open([(2, 3)])
    for number in [0, 1, 4] { expect school.submit(number, []).status() == 404 }
    expect school.submit(2, [passage("a", "a")]).text_at("field") == "passages[0].braille"
    expect school.submit(2, [passage("a", "⠁".repeat(10_001))]).status() == 400
    expect school.proofreader.put("{school.book}/pages/2", new_page([])).status() == 403
  })
}

test "a page can have 200 passages and 20,000 print characters, and no more" {
  with_server(() => {
    school = School.open([(1, 1)])
    expect school.submit(1, List.filled(200, passage("a", "⠁"))).status() == 200
    expect school.submit(1, List.filled(201, passage("a", "⠁"))).status() == 400
    expect school.submit(1, [passage("a" + " ".repeat(19_999), "⠁")]).status() == 200
    expect school.submit(1, [passage("a" + " ".repeat(20_000), "⠁")]).status() == 400

    page = school.page(1)
    expect page.int_at("revision") == 2 and page.int_at("passages.size") == 1
    expect page.json_at("passages.0.findings") == "[]"
  })
}

test "a number that's wider than a line is refused, and one that fills it is taken" {
  with_server(() => {
    school = School.open_in_format([(1, 1)], Format { cells_per_line: 20 })
    digits = "⠼⠁⠃⠉⠙⠑⠋⠛⠓⠊⠚⠁⠃⠉⠙⠑⠋⠛⠓⠊"
    fitting = passage("1234567890123456789", digits)
    expect school.submit(1, [fitting]).int_at("passages.0.findings.size") == 0
    expect school.fetch("/chapters/1/proof", school.proofreader).body.lines()[1..3]
      == ["#ABCDEFGHIJABCDEFGHI", ""]

    (page, chapter) = (school.page(1).body, school.chapter(1).body)
    second = hire(school.coordinator, "second", Duties { transcribes: true })
    too_wide = passage("a 12345678901234567890", "⠁ {digits}⠚")
    reply = School { ..school, transcriber: second }.submit(1, [fitting, too_wide])
    expect refusal(reply) == "400 word_too_long"
    expect reply.text_at("message")
      == "In passage 2, braille word 2 is wider than a line of 20 cells. Divide it."
    expect school.page(1).body == page and school.chapter(1).body == chapter
  })
}

test "a transcriber who names the revision that they replace can't overwrite a later one" {
  with_server(() => {
    school = School.open([(1, 1)])
    path = "{school.book}/pages/1"
    (cat, dog) = (passage("cat", "⠉⠁⠞"), passage("dog", "⠙⠕⠛"))
    for _ in 0..2 {
      reply = school.transcriber.put(path, page_replacing(0, [cat]))
      expect reply.status() == 200 and reply.int_at("revision") == 1
    }

    second = hire(school.coordinator, "second", Duties { transcribes: true })
    refused = second.put(path, page_replacing(0, [dog]))
    expect refusal(refused) == "409 changed"
    expect school.page(1).text_at("passages.0.print") == "cat"
    expect school.chapter(1).int_at("transcribers.size") == 1
    expect second.put(path, page_replacing(1, [dog])).int_at("revision") == 2
  })
}

test "a submission's null revision counts as none" {
  with_server(() => {
    school = School.open([(1, 1)])
    (path, dog) = ("{school.book}/pages/1", passage("dog", "⠙⠕⠛"))
    _ = school.submit(1, [passage("cat", "⠉⠁⠞")])
    expect refusal(school.transcriber.put(path, page_replacing(0, [dog]))) == "409 changed"
    expect school.transcriber.put(path, `{"revision":null,"passages":[` + dog + "]}").status()
      == 200
    expect school.page(1).int_at("revision") == 2
  })
}

test "of transcribers who race, the one who's told 200 named the page's revision, and has the page" {
  stored = each(0..=1)
  with_server(() => {
    school = School.open([(1, 1)])
    if stored == 1 { _ = school.submit(1, []) }
    named = [stored, stored, stored, stored - 1, stored + 2]
    people = List.filled_by(named.size, at => hire(school.coordinator, "person{at}", Duties {
      transcribes: true,
    }))

    statuses = simulate(only: [], () => tasks.map_index(named.size, at => {
      body = page_replacing(named[at], [passage("{at}", "⠁")])
      people[at].put("{school.book}/pages/1", body).status()
    }))

    expect statuses.sorted() == [200, 409, 409, 409, 409]
    winner = statuses.find(200) else panic("one was taken")
    expect named[winner] == stored
    expect school.page(1).text_at("passages.0.print") == "{winner}"
    expect school.chapter(1).int_at("transcribers.size") == stored + 1
  })
}
