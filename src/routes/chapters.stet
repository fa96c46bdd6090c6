// Where a chapter stands, and its touch proofreader's verdict.
import json { Json }
import server/http { Request, Response, SignedIn }
import server/verbs { Verbs }
import ../access
import ../clearance { Obstacle }
import ../decision { Decision, Note, Verdict }
import ../page_range { PageRange }
import ../reports
import ../state { database }
import ../worklist
import ./inputs { decided, Ordinal }

pub fn add_routes(edit router: http.Router<Text>) {
  router.read("GET /books/:id/chapters/:number", show)
  router.read("GET /books/:id/chapters/:number/report", report)
  router.write("POST /books/:id/chapters/:number/proofreading", proofread)

  // A worklist holds on to one moment's State, so a slow client mustn't keep it for long.
  router.with(http.Options { time_limit: 2m, cpu: 5s }, group => {
    group.stream("GET /books/:id/chapters/:number/worklist", show_worklist)
  })
}

data ChapterView is Json {
  number: Int,
  title: Text,
  pages: PageRange,
  revision: Int,
  transcribers: List<Text>,
  proofreading: Decision?,
  obstacles: List<Obstacle>,
  is_cleared: Bool,
  is_released: Bool,
}

fn show(_: SignedIn<Text>, request: Request, id: Str, number: Ordinal) -> ChapterView {
  database.read(request, state => {
    book = state.book(id)
    chapter = book.chapter(number - 1)
    is_released = number <= book.released_count  // Later changes to a table don't affect it.
    ChapterView {
      number,
      title: chapter.title,
      pages: chapter.pages,
      revision: chapter.revision,
      transcribers: chapter.transcribers,
      proofreading: chapter.proofreading,
      obstacles: if is_released { [] } else { clearance.obstacles(state, id, chapter) },
      is_cleared: is_released or clearance.is_cleared(state, id, chapter),
      is_released,
    }
  })
}

fn report(_: SignedIn<Text>, request: Request, id: Str, number: Ordinal) -> Response {
  http.text(200, database.read(request, state => reports.on_chapter(state, id, number)))
}

fn show_worklist(
  _: SignedIn<Text>,
  edit out: http.Stream,
  request: Request,
  id: Str,
  number: Ordinal,
) {
  state = database.state()
  heading = request.compute(() => worklist.heading(state, id, number))
  out.send_with(http.text(200, ""), to => {
    to.add(heading)
    worklist.write_items(state, id, number, line => to.add(line))
  })
}

data Proofreading is Json { revision: Int, verdict: Verdict, note: Note = "" }

fn proofread(
  caller: SignedIn<Text>,
  request: Request,
  id: Str,
  number: Ordinal,
  new: Proofreading,
) -> Response {
  database.write(request, caller, (state, tx) => {
    access.check_proofreader(state, tx)
    var book = state.book(id)
    state.check_submitted(id, book.chapter(number - 1).pages)
    book.record_proofreading(number - 1, new.revision, decided(tx, new.verdict, new.note))
    state.books.put(id, book)
    http.empty(204)
  })
}
