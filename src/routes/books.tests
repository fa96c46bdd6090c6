import server/scenarios
import ../school { new_book, passage, refusal, School, with_server }

with scenarios

test "a coordinator plans a book, and the staff can find it" {
  with_server(() => {
    school = School.open([(5, 6), (7, 7)])
    expect school.transcriber.get("/books").text_at("books.0.title") == "Our World"
    expect school.fetch("", school.transcriber).json_at("chapters.1.pages")
      == `{"first":7,"last":7}`
    expect school.transcriber.post("/books", new_book([(1, 1)])).status() == 403
    expect school.transcriber.get("/books/other").status() == 404
  })
}

test "books are listed up to 200 at a time, and `next` leads on to the rest" {
  with_server(() => {
    meera = School.open([(1, 1)]).coordinator
    for _ in 0..2 { _ = meera.post("/books", new_book([(1, 1)])) }
    whole = meera.get("/books?limit=200")
    expect whole.status() == 200 and whole.int_at("books.size") == 3

    first = meera.get("/books?limit=2")
    expect first.json_at("books") == "[{whole.json_at("books.0")},{whole.json_at("books.1")}]"
    rest = meera.get("/books?limit=2&from={first.text_at("next")}")
    expect rest.json_at("books") == "[{whole.json_at("books.2")}]"
    expect not rest.contains(`"next"`)
    for limit in [0, 201] { expect meera.get("/books?limit={limit}").status() == 400 }
  })
}

test "chapters can't leave a gap, overlap or come out of order" {
  with_server(() => {
    meera = School.open([(1, 1)]).coordinator
    expect meera.post("/books", new_book([(1, 2), (4, 5)])).text_at("message")
      == "Chapter 2 has to begin on print page 3, so that every page is in one chapter."

    plans: List<List<(Int, Int)>> = [[], [(1, 2), (2, 3)], [(3, 4), (1, 2)], [(2, 1)], [(0, 1)]]
    for plan in plans { expect meera.post("/books", new_book(plan)).status() == 400 }
    expect meera.post("/books", new_book([(1, 1)]).replace("english", "tamil")).status() == 400
  })
}

test "the contents can be corrected around the chapters that have been begun" {
  with_server(() => {
    school = School.open([(2, 2), (3, 9)])
    _ = school.submit(2, [])
    _ = school.proofread(1)
    expect refusal(school.send_contents([(2, 3), (4, 9)])) == "409 chapter_begun"
    expect refusal(school.send_contents([(2, 2), (4, 9)])) == "400 bad_contents"
    expect school.send_contents([(1, 1), (2, 2), (3, 5), (6, 12)]).status() == 200
    expect school.chapter(2).json_at("is_cleared") == "true"
  })
}

test "the end of a last chapter that has been begun is changed by way of a spare chapter" {
  with_server(() => {
    school = School.open([(1, 4)])
    _ = school.submit(1, [passage("a", "⠁")])
    expect refusal(school.send_contents([(1, 6)])) == "409 chapter_begun"
    expect school.send_contents([(1, 4), (5, 7)]).status() == 200
    expect school.move_start(chapter: 2, page: 7).status() == 200

    book = school.send_contents([(1, 6)])
    expect book.status() == 200 and book.int_at("chapters.size") == 1
    expect book.json_at("chapters.0.pages") == `{"first":1,"last":6}`
    expect school.page(1).int_at("revision") == 1
  })
}

test "no page can be put before those that have been released" {
  with_server(() => {
    school = School.open([(2, 2)])
    _ = school.submit(2, [])
    _ = school.proofread(1)
    _ = school.release(1)
    expect refusal(school.send_contents([(1, 1), (2, 2)])) == "409 chapter_begun"
    expect school.send_contents([(2, 2), (3, 3)]).status() == 200
  })
}
