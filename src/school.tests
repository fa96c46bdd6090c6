// Helpers for scenes, which run the real server on a simulated network, disk and clock.
import json
import server/scenarios { Reply, TestClient, anonymous, as_user }
import ./duties { Duties }
import ./layout { Format }
import ./main
import ./samples { english_table }

pub fn with_server(scene: fn()) {
  settings: List<Text> = ["COORDINATOR_NAME=meera", "COORDINATOR_PASSWORD=meera password"]
  scenarios.run(main.main, settings: settings, scene)
}

pub fn log_in(name: Str) -> TestClient {
  as_user(name)
    .with_login(anonymous().post("/login", "name={name}&password={name}+password", :form))
}

pub fn new_person(name: Str, duties: Duties) -> Text {
  json.object().put("name", name).put("password", "{name} password").put("duties", duties).finish()
}

pub fn hire(coordinator: TestClient, name: Str, duties: Duties) -> TestClient {
  expect coordinator.post("/people", new_person(name, duties)).status() == 201
  log_in(name)
}

pub fn id_of(client: TestClient, name: Str) -> Text {
  listing = json.parse(client.get("/people").body)
  for person in listing.at("people").items() {
    if person.at("name").text() == name { return person.at("id").text() }
  }

  panic("nobody has that name")
}

pub fn refusal(reply: Reply) -> Text { "{reply.status()} {reply.text_at("error")}" }

// Returns the first and last print page of chapters that have these numbers of pages.
pub fn chapter_ranges(sizes: [Int]) -> List<(Int, Int)> {
  var ranges = List<(Int, Int)>(), next = 1
  for size in sizes {
    ranges.push((next, next + size - 1))
    next += size
  }

  ranges
}

// Takes the first and last print page of each chapter.
pub fn headings(chapters: [(Int, Int)]) -> List<SentHeading> {
  chapters.map(((first, last)) => SentHeading {
    title: "Animals",
    pages: SentRange { first, last },
  })
}

// Unlike the server's own types, these can hold what it should refuse.
pub data SentRange { first: Int, last: Int }
pub data SentHeading { title: Text, pages: SentRange }
pub SentHeading is json.Json

pub fn new_book(chapters: [(Int, Int)]) -> Text {
  json.object()
    .put("title", "Our World")
    .put("subject", "Science")
    .put("table", "english")
    .put("chapters", headings(chapters))
    .finish()
}

// One person for each duty, and the path of a science book that has just been planned.
pub data School {
  coordinator: TestClient,
  transcriber: TestClient,
  proofreader: TestClient,
  teacher: TestClient,
  book: Text,
}

pub fn School.open(chapters: [(Int, Int)], name: Str = "our") -> School {
  coordinator = log_in("meera")
  expect coordinator.put("/tables/english", english_table).status() == 200
  School {
    transcriber: hire(coordinator, "{name}-transcriber", Duties { transcribes: true }),
    proofreader: hire(coordinator, "{name}-proofreader", Duties { proofreads: true }),
    teacher: hire(coordinator, "{name}-teacher", Duties { teaches: ["science"] }),
    book: "/books/{coordinator.post("/books", new_book(chapters)).text_at("id")}",
    coordinator,
  }
}

pub fn School.open_in_format(chapters: [(Int, Int)], format: Format) -> School {
  school = School.open(chapters)
  body = `{"format":` + json.encode(format) + "," + new_book(chapters).trim_prefix(`{`)
  School { ..school, book: "/books/{school.coordinator.post("/books", body).text_at("id")}" }
}

// The same school, with one new person as both its transcriber and its proofreader.
pub fn School.with_both_duties(self, name: Str) -> School {
  person = hire(@coordinator, name, Duties { transcribes: true, proofreads: true })
  School { ..self, transcriber: person, proofreader: person }
}

// Gets a path under the book's. The teacher asks, unless another reader is given.
pub fn School.fetch(self, path: Str, reader: TestClient? = none) -> Reply {
  (reader else @teacher).get("{@book}{path}")
}

pub fn School.send_contents(self, chapters: [(Int, Int)]) -> Reply {
  @send_headings(headings(chapters))
}

pub fn School.send_headings(self, contents: List<SentHeading>) -> Reply {
  @coordinator.put("{@book}/chapters", json.object().put("chapters", contents).finish())
}

// Adds ⠮ to the English table, for "the".
pub fn School.add_contraction(self) {
  table = english_table.replace(`{"symbols": [`, `{"symbols": [{"braille":"⠮","print":"the"},`)
  expect @coordinator.put("/tables/english", table).int_at("version") == 2
}

pub fn School.recheck(self) -> Reply { @coordinator.post("{@book}/recheck", "") }

pub fn passage(print: Str, cells: Str, kind: Str = "text") -> Text {
  json.object().put("kind", kind).put("print", print).put("braille", cells).finish()
}

pub fn new_page(passages: [Text]) -> Text { `{"passages":[` + passages.join(",") + "]}" }

pub fn page_replacing(revision: Int, passages: [Text]) -> Text {
  `{"revision":` + "{revision}," + new_page(passages).trim_prefix(`{`)
}

pub fn School.submit(self, page: Int, passages: [Text]) -> Reply {
  @transcriber.put("{@book}/pages/{page}", new_page(passages))
}

pub fn School.page(self, page: Int) -> Reply { @coordinator.get("{@book}/pages/{page}") }

pub fn School.rule(
  self,
  page: Int,
  revision: Int,
  finding: Int = 1,
  verdict: Str = "accept",
  note: Str = "",
  in_passage: Int = 1,
) -> Reply {
  body = json.object().put("revision", revision).put("verdict", verdict).put("note", note)
  @proofreader.post(
    "{@book}/pages/{page}/rulings",
    body.put("passage", in_passage).put("finding", finding).finish(),
  )
}

pub fn School.review(
  self,
  page: Int,
  revision: Int,
  verdict: Str = "accept",
  note: Str = "",
  in_passage: Int = 1,
) -> Reply {
  body = json.object().put("revision", revision).put("verdict", verdict).put("note", note)
  @teacher.post("{@book}/pages/{page}/reviews", body.put("passage", in_passage).finish())
}

pub fn School.review_removal(
  self,
  page: Int,
  revision: Int,
  verdict: Str = "accept",
  note: Str = "",
) -> Reply {
  body = json.object().put("revision", revision).put("verdict", verdict).put("note", note)
  @teacher.post("{@book}/pages/{page}/reviews", body.finish())
}

pub fn School.chapter(self, chapter: Int) -> Reply {
  @coordinator.get("{@book}/chapters/{chapter}")
}

pub fn School.proofread(self, chapter: Int, verdict: Str = "accept", note: Str = "") -> Reply {
  @proofread_revision(chapter, @chapter(chapter).int_at("revision"), verdict, note)
}

pub fn School.proofread_revision(
  self,
  chapter: Int,
  revision: Int,
  verdict: Str = "accept",
  note: Str = "",
) -> Reply {
  body = json.object().put("revision", revision).put("verdict", verdict).put("note", note)
  @proofreader.post("{@book}/chapters/{chapter}/proofreading", body.finish())
}

pub fn School.mark(
  self,
  sheet: Int,
  line: Int,
  note: Str = "Indent this",
  revision: Int? = none,
  chapter: Int = 1,
) -> Reply {
  body = json.object()
    .put("revision", revision else @chapter(chapter).int_at("revision"))
    .put("sheet", sheet)
    .put("line", line)
    .put("note", note)
  @proofreader.post("{@book}/chapters/{chapter}/corrections", body.finish())
}

pub fn School.check_correction(
  self,
  page: Int,
  revision: Int,
  correction: Int = 1,
  verdict: Str = "accept",
  note: Str = "",
) -> Reply {
  body = json.object().put("revision", revision).put("verdict", verdict).put("note", note)
  @proofreader.post("{@book}/pages/{page}/checks", body.put("correction", correction).finish())
}

pub fn School.worklist(self, chapter: Int) -> Reply {
  @teacher.get("{@book}/chapters/{chapter}/worklist")
}

pub fn School.move_start(self, chapter: Int, page: Int) -> Reply {
  @coordinator.put("{@book}/chapters/{chapter}/start", json.object().put("page", page).finish())
}

pub fn School.release(self, through_chapter: Int) -> Reply {
  @coordinator.post(
    "{@book}/releases",
    json.object().put("through_chapter", through_chapter).finish(),
  )
}
