// Editing a print page, and all that an edit does to the page and its chapter.
import error
import ./correction { Correction }
import ./layout
import ./page { OpenTable, Page, Transcript }
import ./page_range { PageNumber }
import ./state { State }

// Returns the page as it's then stored. If `revision` is given, it's the one that an edit has to
// replace. It's inline because the proofs of `State.rules` aren't found otherwise.
pub inline fn submit(
  edit state: State,
  book_id: Str,
  number: PageNumber,
  transcripts: [Transcript],
  revision: Int?,
  transcriber: Text,
) -> Page {
  earlier = state.pages.get((book_id, number)) else Page { transcribers: List<Text>() }

  // Sending the same page again mustn't undo anyone's checking. A new one is an edit, even if it's
  // blank.
  if state.pages.has((book_id, number)) and earlier.transcripts() == transcripts { return earlier }

  var book = state.book(book_id)
  book.record_edit(number, transcriber)
  if revision is some(named) { earlier.check_revision(named) }

  page = edited(earlier, transcripts, state.open_tables(transcripts), transcriber)
  layout.check_word_widths(page, book.format.cells_per_line)
  if layout.count_lines(page, book.format) > book.format.text_lines_per_volume() {
    fail error.bad_request("This page alone is longer than a volume.", code: "page_too_long")
  }

  state.books.put(book_id, book)
  state.pages.put((book_id, number), page)
  page
}

fn edited(
  earlier: Page,
  transcripts: [Transcript],
  tables: Map<Text, OpenTable>,
  transcriber: Text,
) -> Page {
  claim result.corrections.map(it => it.mark) == earlier.corrections.map(it => it.mark)
  claim result.corrections == earlier.corrections.map(it => Correction { ..it, state: :to_check })

  var page = earlier.compared(transcripts, tables)
  page.record_transcriber(transcriber)
  page.corrections = earlier.corrections.map(correction => correction.reopened())

  // A teacher's acceptance was of the page as they read it. Their send-back lasts until there's
  // another removal to judge.
  if page.has_lost_diagram(earlier) {
    page.diagram_removed = true
    page.removal_review = none
  } else if earlier.removal_review?.verdict == :accept {
    page.removal_review = none
  }

  page
}
