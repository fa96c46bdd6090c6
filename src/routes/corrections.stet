// Touch proofreaders mark corrections on a chapter's proof copy, and check them.
import json { Json }
import server/http { Created, Reply, Request, Response, SignedIn }
import server/verbs { Verbs }
import ../access
import ../braille
import ../correction { Correction, CorrectionState, Mark }
import ../decision { Decision, Note, Verdict }
import ../page_map { PageMap }
import ../page_range { PageNumber }
import ../proof_copy { Place }
import ../state { database }
import ./inputs { decided, Ordinal }

pub fn add_routes(edit router: http.Router<Text>) {
  router.write("POST /books/:id/chapters/:number/corrections", mark)
  router.write("POST /books/:id/pages/:number/checks", check_correction)
}

pub data CorrectionView {
  page: Int,
  number: Int,
  note: Text,
  by: Text,
  state: CorrectionState,
  decision: Decision?,
  braille: Text,
  passage: Int?,
  word: Int?,
}

pub CorrectionView is Json

pub fn view(page: Int, number: Int, correction: Correction) -> CorrectionView {
  Mark { line, note, by, .. } = correction.mark
  CorrectionView {
    page,
    number,
    note,
    by,
    state: correction.state,
    decision: correction.decision,
    braille: braille.to_unicode(line.cells),
    passage: line.passage.map(at => at + 1),
    word: line.word.map(at => at + 1),
  }
}

type RequiredNote = Text
  where not it.is_blank() and it.char_count() <= 2_000, "must have 1 to 2,000 characters"

data NewCorrection is Json { revision: Int, sheet: Ordinal, line: Ordinal, note: RequiredNote }

fn mark(
  caller: SignedIn<Text>,
  request: Request,
  id: Str,
  number: Ordinal,
  new: NewCorrection,
) -> Response {
  database.write(request, caller, (state, tx) => {
    access.check_proofreader(state, tx)
    book = state.book(id)
    pages = book.chapter(number - 1).pages
    state.check_submitted(id, pages)
    book.check_may_proofread(number - 1, new.revision, tx.user_id)

    place = Place { sheet: new.sheet, line: new.line }
    (page_number, offset) = proof_copy.find_line(state, id, pages, book.format, place)
    var page = state.page(id, page_number)
    line = PageMap(page_number, page, book.format.cells_per_line).lines[offset]
    at = page.add_correction(Mark { offset, line, note: new.note, by: tx.user_id })
    state.pages.put((id, page_number), page)
    Created(view(page_number, at + 1, page.corrections[at])).respond()
  })
}

data Check is Json { revision: Int, correction: Ordinal, verdict: Verdict, note: Note = "" }

fn check_correction(
  caller: SignedIn<Text>,
  request: Request,
  id: Str,
  number: PageNumber,
  new: Check,
) -> Response {
  database.write(request, caller, (state, tx) => {
    access.check_proofreader(state, tx)
    book = state.book(id)
    book.chapters[book.find_open_chapter(number)].check_independent(tx.user_id)

    var page = state.page(id, number)
    page.check_correction(new.revision, new.correction - 1, decided(tx, new.verdict, new.note))
    state.pages.put((id, number), page)
    http.empty(204)
  })
}
