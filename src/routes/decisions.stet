// Braille readers rule on findings, and subject teachers review the descriptions of diagrams.
import json { Json }
import server/http { Request, Response, SignedIn }
import server/verbs { Verbs }
import ../access
import ../decision { Note, Verdict }
import ../page_range { PageNumber }
import ../state { database }
import ./inputs { decided, Ordinal }

pub fn add_routes(edit router: http.Router<Text>) {
  router.write("POST /books/:id/pages/:number/rulings", rule)
  router.write("POST /books/:id/pages/:number/reviews", review)
}

data Ruling is Json {
  revision: Int,
  passage: Ordinal,
  finding: Ordinal,
  verdict: Verdict,
  note: Note = "",
}

fn rule(
  caller: SignedIn<Text>,
  request: Request,
  id: Str,
  number: PageNumber,
  ruling: Ruling,
) -> Response {
  database.write(request, caller, (state, tx) => {
    access.check_proofreader(state, tx)
    book = state.book(id)
    book.chapters[book.find_open_chapter(number)].check_independent(tx.user_id)

    var page = state.page(id, number)
    page.rule(
      ruling.revision,
      ruling.passage - 1,
      ruling.finding - 1,
      decided(tx, ruling.verdict, ruling.note),
    )
    state.pages.put((id, number), page)
    http.empty(204)
  })
}

// One that leaves out `passage` is about the removal of a diagram. A null may be a client's slip,
// so it isn't taken for that.
data Review { revision: Int, passage: Ordinal?, verdict: Verdict, note: Note = "" }
Review is Json { null_is_none = false }

fn review(
  caller: SignedIn<Text>,
  request: Request,
  id: Str,
  number: PageNumber,
  new: Review,
) -> Response {
  database.write(request, caller, (state, tx) => {
    book = state.book(id)
    access.check_teacher(state, tx, book.subject)
    _ = book.find_open_chapter(number)  // This fails once the page has been released.

    var page = state.page(id, number)
    decision = decided(tx, new.verdict, new.note)
    match new.passage {
      some(passage) => page.review(new.revision, passage - 1, decision)
      none => page.review_removal(new.revision, decision)
    }

    state.pages.put((id, number), page)
    http.empty(204)
  })
}
