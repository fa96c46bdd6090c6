// Comparing a book's pages again, after a symbol table has changed.
import json { Json }
import server/http { Request, Staff }
import server/verbs { Verbs }
import ../book { every_page_is_accounted_for }
import ../clearance
import ../page { same_text_loses_no_diagram }
import ../state { database, State }

pub fn add_routes(edit router: http.Router<Text>) {
  // A request may use 40 times its `cpu` in all. That has to cover 2,000 pages, each of which had
  // up to a second when it was submitted. Other requests get their turns meanwhile.
  router.with(http.Options { time_limit: 1h, cpu: 60s }, group => {
    group.write("POST /books/:id/recheck", recheck)
  })
}

data Rechecked is Json { pages: List<Int> }

// Each page is a change of its own, so other writers don't wait for the whole book, and a recheck
// that was cut short can simply be asked for again.
fn recheck(caller: Staff<Text>, request: Request, id: Str) -> Rechecked {
  submitted = database.read(request, state => {
    _ = state.book(id)  // This fails if there's no such book.
    state.pages.all().under(id).keys()
  })

  var pages = List<Int>()
  for (_, number) in submitted {
    if database.change(caller, (state, _) => recheck_page(edit state, id, number)) {
      pages.push(number)
    }
  }

  Rechecked { pages }
}

// Returns false if the page didn't need it.
fn recheck_page(edit state: State, id: Str, number: Int) -> Bool {
  if not clearance.needs_recheck(state, id, number) { return false }
  proof if state.books.row(id) is some(book) { every_page_is_accounted_for(book, number) }

  earlier = state.page(id, number)
  transcripts = earlier.transcripts()
  page = earlier.compared(transcripts, state.open_tables(transcripts))

  // This isn't an edit, so the page still fits a volume, and has all of its diagrams.
  prove page.transcripts() == earlier.transcripts()
  prove page.braille_lines() == earlier.braille_lines()
  proof same_text_loses_no_diagram(page, earlier)
  state.pages.put((id, number), page)
  true
}
