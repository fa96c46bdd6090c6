// Textbooks: planning their chapters, and releasing those as volumes.
import json { Json }
import server/http { Created, Reply, Request, Response, SignedIn, Staff }
import server/verbs { Verbs }
import ../book { Book, Heading, Title }
import ../duties { Subject }
import ../layout { Format }
import ../moving
import ../page_range { PageRange }
import ../release { release }
import ../reports
import ../state { database }
import ../symbols { TableName }
import ./inputs { Ordinal }

pub fn add_routes(edit router: http.Router<Text>) {
  router.read("GET /books", list)
  router.write("POST /books", create)
  router.read("GET /books/:id", show)
  router.read("GET /books/:id/report", report)
  router.write("PUT /books/:id/chapters", replan)
  router.write("PUT /books/:id/chapters/:number/start", move_start)
  router.write("POST /books/:id/releases", release_chapters)
}

data Listed is Json { id: Text, title: Text, subject: Text }
data Books is Json { books: List<Listed>, next: Text? }

type Limit = Int where 1 <= it <= 200
data Wanted is http.Query { from: Text = "", limit: Limit = 50 }

fn list(_: SignedIn<Text>, request: Request, wanted: Wanted) -> Books {
  database.read(request, state => {
    found = state.books.all().page(wanted.from, wanted.limit, (id, book) => {
      Listed { id, title: book.title, subject: book.subject }
    })

    Books { books: found.items, next: found.next }
  })
}

data ChapterLine { number: Int, title: Text, pages: PageRange, is_released: Bool }
data VolumeLine { number: Int, pages: PageRange, sheets: Int }

data BookView is Json {
  id: Text,
  title: Text,
  subject: Text,
  table: Text,
  format: Format,
  chapters: List<ChapterLine>,
  volumes: List<VolumeLine>,
}

fn view(id: Str, book: Book) -> BookView {
  var chapters = List<ChapterLine>()
  for at, chapter in book.chapters {
    chapters.push(ChapterLine {
      number: at + 1,
      title: chapter.title,
      pages: chapter.pages,
      is_released: at < book.released_count,
    })
  }

  var volumes = List<VolumeLine>()
  for at, volume in book.volumes {
    volumes.push(VolumeLine { number: at + 1, pages: volume.pages, sheets: volume.sheets })
  }

  BookView {
    id,
    title: book.title,
    subject: book.subject,
    table: book.table,
    format: book.format,
    chapters,
    volumes,
  }
}

fn show(_: SignedIn<Text>, request: Request, id: Str) -> BookView {
  database.read(request, state => view(id, state.book(id)))
}

fn report(_: SignedIn<Text>, request: Request, id: Str) -> Response {
  http.text(200, database.read(request, state => reports.on_book(state, id)))
}

data NewBook is Json {
  title: Title,
  subject: Subject,
  table: TableName,
  format: Format = Format {},
  chapters: List<Heading>,
}

fn create(caller: Staff<Text>, request: Request, new: NewBook) -> Response {
  database.write(request, caller, (state, tx) => {
    book = Book(new.title, new.subject, new.table, new.format, new.chapters)
    _ = state.table(new.table)  // This fails if there's no such table.
    id = tx.new_id()
    state.books.insert(id, book)
    Created(view(id, book)).respond()
  })
}

data Contents is Json { chapters: List<Heading> }

fn replan(caller: Staff<Text>, request: Request, id: Str, new: Contents) -> Response {
  database.write(request, caller, (state, _) => {
    var book = state.book(id)
    book.replan(new.chapters)
    state.books.put(id, book)
    http.json_of(200, view(id, book))
  })
}

// `page` may be any number, so that one outside the book is refused in its turn, as "bad_contents".
data Start is Json { page: Int }

fn move_start(
  caller: Staff<Text>,
  request: Request,
  id: Str,
  number: Ordinal,
  new: Start,
) -> Response {
  database.write(request, caller, (state, _) => {
    book = moving.move_start(edit state, id, number - 1, new.page)
    http.json_of(200, view(id, book))
  })
}

data Release is Json { through_chapter: Ordinal }

fn release_chapters(caller: Staff<Text>, request: Request, id: Str, new: Release) -> Response {
  database.write(request, caller, (state, _) => {
    book = release(state, id, new.through_chapter)
    state.books.put(id, book)
    Created(view(id, book)).respond()
  })
}
