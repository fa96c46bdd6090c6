// Submitting a print page with its braille, and reading what the comparison found.
import error
import json { Json }
import server/http { Request, Response, SignedIn }
import server/verbs { Verbs }
import ../access
import ../braille { Braille }
import ../clearance
import ../compare { Problem }
import ../decision { Decision }
import ../layout
import ../page { Page, Passage, PassageKind, Transcript }
import ../page_range { PageNumber }
import ../reports
import ../speech
import ../state { database }
import ../symbols { TableName }
import ./corrections { CorrectionView }

pub fn add_routes(edit router: http.Router<Text>) {
  router.read("GET /books/:id/pages/:number", show)
  router.read("GET /books/:id/pages/:number/report", report)
  router.with(http.Options { max_body: 512 << 10 }, group => {
    group.write("PUT /books/:id/pages/:number", submit)
  })
}

table problem_code(problem: Problem) -> Str {
  :unknown_cells(_, _, _)  => "unknown_cells"
  :different_word(_, _, _) => "different_word"
  :extra_word(_, _)        => "extra_word"
  :missing_words(_)        => "missing_words"
}

data FindingView { number: Int, kind: Text, text: Text, ruling: Decision? }

data PassageView {
  number: Int,
  kind: PassageKind,
  table: Text,
  print: Text,
  braille: Braille,
  findings: List<FindingView>,
  review: Decision?,
}

data PageView is Json {
  number: Int,
  revision: Int,
  passages: List<PassageView>,
  diagram_removed: Bool,
  removal_review: Decision?,
  corrections: List<CorrectionView>,
}

fn view_passage(number: Int, passage: Passage) -> PassageView {
  var findings = List<FindingView>()
  for at, finding in passage.findings {
    findings.push(FindingView {
      number: at + 1,
      kind: problem_code(finding.mismatch.problem),
      text: speech.say_mismatch(finding.mismatch),
      ruling: finding.ruling,
    })
  }

  Transcript { kind, print, braille, table } = passage.transcript
  PassageView { number, kind, table, print, braille, findings, review: passage.review }
}

fn view(number: Int, page: Page) -> PageView {
  passages = List.filled_by(page.passages.size, at => view_passage(at + 1, page.passages[at]))
  PageView {
    number,
    revision: page.revision,
    passages,
    diagram_removed: page.diagram_removed,
    removal_review: page.removal_review,
    corrections: List.filled_by(page.corrections.size, at => {
      corrections.view(number, at + 1, page.corrections[at])
    }),
  }
}

fn show(_: SignedIn<Text>, request: Request, id: Str, number: PageNumber) -> PageView {
  database.read(request, state => view(number, state.page(id, number)))
}

fn report(_: SignedIn<Text>, request: Request, id: Str, number: PageNumber) -> Response {
  text = database.read(request, state => {
    reports.on_page(number, state.page(id, number), clearance.needs_recheck(state, id, number))
  })

  http.text(200, text)
}

// `kind` has no default, since a diagram that was taken for text would never reach a teacher.
data NewPassage { kind: PassageKind, print: Text, braille: Braille, table: TableName? }

type NewPassages = List<NewPassage>
  where is_page_sized(it),
    "may have up to 200 passages, 20,000 print characters and 10,000 braille characters"

fn is_page_sized(passages: [NewPassage]) -> Bool {
  passages.size <= 200
    and passages.sum(passage => passage.print.char_count()) <= 20_000
    and passages.sum(passage => passage.braille.text().char_count()) <= 10_000
}

// `revision` is the one that this replaces, or 0 for a new page.
data NewPage is Json { passages: NewPassages, revision: Int? }

fn submit(
  caller: SignedIn<Text>,
  request: Request,
  id: Str,
  number: PageNumber,
  new: NewPage,
) -> Response {
  database.write(request, caller, (state, tx) => {
    access.check_transcriber(state, tx)
    var book = state.book(id)
    transcripts = new.passages.map(passage => {
      NewPassage { kind, print, braille, table } = passage
      Transcript { kind, print, braille, table: table else book.table }
    })

    // Sending the same page again mustn't undo anyone's checking.
    earlier = state.pages.get((id, number))
    if earlier is some(same) and same.transcripts() == transcripts {
      return http.json_of(200, view(number, same))
    }

    book.record_edit(number, tx.user_id)
    spec stored = earlier else Page {}
    var replaced = earlier else Page { transcribers: List<Text>() }
    if new.revision is some(revision) { replaced.check_revision(revision) }

    replaced.record_transcriber(tx.user_id)
    page = replaced.compared(transcripts, state.open_tables(transcripts))

    // This is an edit, so each correction is left to be checked.
    prove page.corrections.is_empty() or page.transcripts() != stored.transcripts()
    prove every at, correction in page.corrections {
      correction.decision == stored.corrections[at].decision and correction.state is :to_check
    }

    layout.check_word_widths(page, book.format.cells_per_line)
    if layout.count_lines(page, book.format) > book.format.text_lines_per_volume() {
      fail error.bad_request("This page alone is longer than a volume.", code: "page_too_long")
    }

    state.books.put(id, book)
    state.pages.put((id, number), page)
    http.json_of(200, view(number, page))
  })
}
