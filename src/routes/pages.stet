// Submitting a print page with its braille, and reading what the comparison found.
import error
import json { Json }
import server/http { Request, Response, SignedIn }
import server/verbs { Verbs }
import ../access
import ../braille { Braille }
import ../clearance
import ../compare { Problem }
import ../decision { Decision }
import ../editing
import ../page { Page, Passage, PassageKind, Transcript }
import ../page_range { PageNumber }
import ../reports
import ../speech
import ../state { database }
import ../symbols { TableName }
import ./corrections { CorrectionView }

pub fn add_routes(edit router: http.Router<Text>) {
  router.read("GET /books/:id/pages/:number", show)
  router.read("GET /books/:id/pages/:number/report", report)
  router.with(http.Options { max_body: 512 << 10 }, group => {
    group.write("PUT /books/:id/pages/:number", submit)
  })
}

table problem_code(problem: Problem) -> Str {
  :unknown_cells(_, _, _)  => "unknown_cells"
  :different_word(_, _, _) => "different_word"
  :extra_word(_, _)        => "extra_word"
  :missing_words(_)        => "missing_words"
}

data FindingView { number: Int, kind: Text, text: Text, ruling: Decision? }

data PassageView {
  number: Int,
  kind: PassageKind,
  table: Text,
  print: Text,
  braille: Braille,
  findings: List<FindingView>,
  review: Decision?,
}

data PageView is Json {
  number: Int,
  revision: Int,
  passages: List<PassageView>,
  diagram_removed: Bool,
  removal_review: Decision?,
  corrections: List<CorrectionView>,
}

fn view_passage(number: Int, passage: Passage) -> PassageView {
  var findings = List<FindingView>()
  for at, finding in passage.findings {
    findings.push(FindingView {
      number: at + 1,
      kind: problem_code(finding.mismatch.problem),
      text: speech.say_mismatch(finding.mismatch),
      ruling: finding.ruling,
    })
  }

  Transcript { kind, print, braille, table } = passage.transcript
  PassageView { number, kind, table, print, braille, findings, review: passage.review }
}

fn view(number: Int, page: Page) -> PageView {
  passages = List.filled_by(page.passages.size, at => view_passage(at + 1, page.passages[at]))
  PageView {
    number,
    revision: page.revision,
    passages,
    diagram_removed: page.diagram_removed,
    removal_review: page.removal_review,
    corrections: List.filled_by(page.corrections.size, at => {
      corrections.view(number, at + 1, page.corrections[at])
    }),
  }
}

fn show(_: SignedIn<Text>, request: Request, id: Str, number: PageNumber) -> PageView {
  database.read(request, state => view(number, state.page(id, number)))
}

fn report(_: SignedIn<Text>, request: Request, id: Str, number: PageNumber) -> Response {
  text = database.read(request, state => {
    reports.on_page(number, state.page(id, number), clearance.needs_recheck(state, id, number))
  })

  http.text(200, text)
}

// `kind` has no default, since a diagram that was taken for text would never reach a teacher.
data NewPassage { kind: PassageKind, print: Text, braille: Braille, table: TableName? }

type NewPassages = List<NewPassage>
  where is_page_sized(it),
    "may have up to 200 passages, 20,000 print characters and 10,000 braille characters"

fn is_page_sized(passages: [NewPassage]) -> Bool {
  passages.size <= 200
    and passages.sum(passage => passage.print.char_count()) <= 20_000
    and passages.sum(passage => passage.braille.text().char_count()) <= 10_000
}

// `revision` is the one that this replaces, or 0 for a new page.
data NewPage is Json { passages: NewPassages, revision: Int? }

fn submit(
  caller: SignedIn<Text>,
  request: Request,
  id: Str,
  number: PageNumber,
  new: NewPage,
) -> Response {
  database.write(request, caller, (state, tx) => {
    access.check_transcriber(state, tx)
    book_table = error.found(state.books.read(id, book => book.table))
    transcripts = new.passages.map(passage => {
      NewPassage { kind, print, braille, table } = passage
      Transcript { kind, print, braille, table: table else book_table }
    })

    page = editing.submit(edit state, id, number, transcripts, new.revision, tx.user_id)
    http.json_of(200, view(number, page))
  })
}
