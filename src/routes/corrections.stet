// Touch proofreaders mark corrections on a chapter's proof copy.
import json { Json }
import server/http { Created, Reply, Request, Response, SignedIn }
import server/verbs { Verbs }
import ../access
import ../braille
import ../correction { Correction, CorrectionState, Mark }
import ../decision { Decision }
import ../page_map { PageMap }
import ../proof_copy { Place }
import ../state { database }
import ./decisions { Ordinal }

pub fn add_routes(edit router: http.Router<Text>) {
  router.write("POST /books/:id/chapters/:number/corrections", mark)
}

pub data CorrectionView {
  page: Int,
  number: Int,
  note: Text,
  by: Text,
  state: CorrectionState,
  decision: Decision?,
  braille: Text,
  passage: Int?,
  word: Int?,
}

pub CorrectionView is Json

pub fn view(page: Int, number: Int, correction: Correction) -> CorrectionView {
  Mark { line, note, by, .. } = correction.mark
  CorrectionView {
    page,
    number,
    note,
    by,
    state: correction.state,
    decision: correction.decision,
    braille: braille.to_unicode(line.cells),
    passage: line.passage.map(at => at + 1),
    word: line.word.map(at => at + 1),
  }
}

type RequiredNote = Text
  where not it.is_blank() and it.char_count() <= 2_000, "must have 1 to 2,000 characters"

data NewCorrection is Json { revision: Int, sheet: Ordinal, line: Ordinal, note: RequiredNote }

fn mark(
  caller: SignedIn<Text>,
  request: Request,
  id: Str,
  number: Ordinal,
  new: NewCorrection,
) -> Response {
  database.write(request, caller, (state, tx) => {
    access.check_proofreader(state, tx)
    book = state.book(id)
    pages = book.chapter(number - 1).pages
    state.check_submitted(id, pages)
    book.check_may_proofread(number - 1, new.revision, tx.user_id)

    place = Place { sheet: new.sheet, line: new.line }
    (page_number, offset) = proof_copy.find_line(state, id, pages, book.format, place)
    var page = state.page(id, page_number)
    line = PageMap(page_number, page, book.format.cells_per_line).lines[offset]
    at = page.add_correction(Mark { offset, line, note: new.note, by: tx.user_id })
    state.pages.put((id, page_number), page)
    Created(view(page_number, at + 1, page.corrections[at])).respond()
  })
}
