// Files for an embosser or a braille display.
import error
import server/http { Request, Response, SignedIn }
import server/verbs { Verbs }
import ../layout { Encoding, Sheets }
import ../page_range { PageRange }
import ../specs/files { file_of, flow }
import ../state { database, State }
import ./inputs { Ordinal }

pub fn add_routes(edit router: http.Router<Text>) {
  router.read("GET /books/:id/chapters/:number/proof", proof_copy)
  router.read("GET /books/:id/volumes/:number", show_volume)
}

data Wanted is http.Query { encoding: Encoding = :brf }

// What the touch proofreader reads. Its header has the revision that their verdict has to name.
fn proof_copy(
  _: SignedIn<Text>,
  request: Request,
  id: Str,
  number: Ordinal,
  wanted: Wanted,
) -> Response {
  (revision, text) = database.read(request, state => {
    chapter = state.book(id).chapter(number - 1)
    state.check_submitted(id, chapter.pages)
    (chapter.revision, emboss(state, id, chapter.pages, wanted.encoding, none))
  })

  http.text(200, text).header("chapter-revision", "{revision}")
}

fn show_volume(
  _: SignedIn<Text>,
  request: Request,
  id: Str,
  number: Ordinal,
  wanted: Wanted,
) -> Response {
  text = database.read(request, state => {
    book = state.book(id)
    volume = book.volumes.get(number - 1) else fail error.not_found("The book has no such volume.")
    emboss(state, id, volume.pages, wanted.encoding, number)
  })

  http.text(200, text)
}

fn emboss(
  state: State,
  id: Str,
  pages: PageRange,
  encoding: Encoding,
  volume_number: Int?,
) -> Text {
  claim succeeds == (state.books.row(id) is not none)
  claim if succeeds and state.books.row(id) is some(stored) {
    result.bytes == file_of(
      state.print_pages(id, stored, pages.first, pages.last),
      stored.format,
      encoding,
      volume_number,
    )
  }

  book = state.book(id)
  var sheets = Sheets(book.format, encoding, volume_number)
  for number in pages.first..pages.last + 1 {
    invariant sheets.lines
      == flow(state.print_pages(id, book, pages.first, number - 1), book.format)

    if book.chapters.any(chapter => chapter.pages.first == number) { sheets.end_sheet() }
    state.pages.read((id, number), page => sheets.add_page(number, page))
      else panic("only pages that have been submitted are embossed")
  }

  sheets.finish()
}
