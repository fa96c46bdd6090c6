import server/scenarios
import ../school { headings, new_book, School, with_server }

with scenarios

test "a coordinator plans a book, and the staff can find it" {
  with_server(() => {
    school = School.open([(5, 6), (7, 7)])
    expect school.transcriber.get("/books").text_at("books.0.title") == "Our World"
    expect school.transcriber.get(school.book).json_at("chapters.1.pages") == `{"first":7,"last":7}`
    expect school.transcriber.post("/books", new_book([(1, 1)])).status() == 403
    expect school.transcriber.get("/books/other").status() == 404
  })
}

test "chapters can't leave a gap, overlap or come out of order" {
  with_server(() => {
    meera = School.open([(1, 1)]).coordinator
    expect meera.post("/books", new_book([(1, 2), (4, 5)])).text_at("message")
      == "Chapter 2 has to begin on print page 3, so that every page is in one chapter."

    plans: List<List<(Int, Int)>> = [[], [(1, 2), (2, 3)], [(3, 4), (1, 2)], [(2, 1)], [(0, 1)]]
    for plan in plans { expect meera.post("/books", new_book(plan)).status() == 400 }
    expect meera.post("/books", new_book([(1, 1)]).replace("english", "tamil")).status() == 400
  })
}

fn send_contents(school: School, chapters: [(Int, Int)]) -> scenarios.Reply {
  body = json.object().put("chapters", headings(chapters)).finish()
  school.coordinator.put("{school.book}/chapters", body)
}

test "the contents can be corrected around the chapters that have been begun" {
  with_server(() => {
    school = School.open([(2, 2), (3, 9)])
    _ = school.submit(2, [])
    _ = school.proofread(1)
    expect send_contents(school, [(2, 3), (4, 9)]).text_at("error") == "chapter_begun"
    expect send_contents(school, [(2, 2), (4, 9)]).text_at("error") == "bad_contents"
    expect send_contents(school, [(1, 1), (2, 2), (3, 5), (6, 12)]).status() == 200
    expect school.chapter(2).json_at("is_cleared") == "true"
  })
}

test "no page can be put before those that have been released" {
  with_server(() => {
    school = School.open([(2, 2)])
    _ = school.submit(2, [])
    _ = school.proofread(1)
    _ = school.release(1)
    expect send_contents(school, [(1, 1), (2, 2)]).text_at("error") == "chapter_begun"
    expect send_contents(school, [(2, 2), (3, 3)]).status() == 200
  })
}
