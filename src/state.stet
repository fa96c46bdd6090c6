// The stored data, and the rules that every change to it follows.
import error
import server/saved_state { Tx }
import server/store
import ./book { Book }
import ./duties { coordinator_role, Duties }
import ./page { OpenTable, Page, Transcript }
import ./page_range { PageRange }
import ./rules as book_rules
import ./specs/files { PrintPage }
import ./specs/sizes
import ./symbols { Reader, SymbolTable }
import ./validity

pub type State {
  pub duties: store.Table<Text, Duties> = store.Table(),       // by member id
  pub tables: store.Table<Text, SymbolTable> = store.Table(),  // by name
  pub books: store.Table<Text, Book> = store.Table(),
  pub pages: store.Table<(Text, Int), Page> = store.Table(),  // by book and print page number
}

pub State is store.Tables

pub const database = saved_state.Database<State>.new()

// Someone who hasn't been given any duties can only read.
pub fn State.duties_of(self, member_id: Str) -> Duties {
  // The rules and the routes both call this, so only this claim would notice a mistake in it.
  claim if @duties.row(member_id) is some(given) {
    result == given
  } else {
    not result.transcribes and not result.proofreads and result.teaches.is_empty()
  }

  @duties.get(member_id) else Duties {}
}

pub fn State.book(self, id: Str) -> Book { error.found(@books.get(id)) }

pub fn State.page(self, book_id: Str, number: Int) -> Page {
  error.found(@pages.get((book_id, number)))
}

pub spec fn State.print_pages(
  self,
  book_id: Str,
  book: Book,
  first: Int,
  last: Int,
) -> [PrintPage] {
  range_list(first, last + 1).map(number => @print_page(book_id, book, number))
}

pub spec fn State.print_page(self, book_id: Str, book: Book, number: Int) -> PrintPage {
  PrintPage {
    number,
    begins_chapter: book.begins_chapter(number),
    lines: if 1 <= number <= Int.max_value() and @pages.row((book_id, number)) is some(page) {
      page.braille_lines()
    } else {
      []
    },
  }
}

pub fn State.check_submitted(self, book_id: Str, wanted: PageRange) {
  for number in wanted.first..=wanted.last {
    if not @pages.has((book_id, number)) {
      fail error.conflict("Print page {number} has not been submitted yet.", code: "incomplete")
    }
  }
}

// For a table that a request's body names.
pub fn State.table(self, name: Str) -> SymbolTable {
  @tables.get(name)
    else fail error.bad_request("There is no such symbol table.", code: "no_such_table")
}

pub fn State.table_version(self, name: Str) -> Int? { @tables.read(name, saved => saved.version) }

pub fn State.open_tables(self, transcripts: [Transcript]) -> Map<Text, OpenTable> {
  claim if succeeds {
    every name, opened in result {
      @tables.row(name) is some(saved)
        and opened.version == saved.version
        and opened.reader.symbols == saved.symbols
    }
  }

  var open = Map<Text, OpenTable>()
  for transcript in transcripts {
    if open.has(transcript.table) { continue }
    saved = @table(transcript.table)
    open[transcript.table] = OpenTable { version: saved.version, reader: Reader(saved.symbols) }
  }

  open
}

pub State is saved_state.Stored {
  keeps_members = true

  // Each rule is proved for every route, and is also tested on every change.
  fn rules(before: State, after: State, edit tx: Tx) {
    // A new table won't compile until it's listed here.
    State { duties, tables, books: _, pages: _ } = after

    by_coordinator = duties.all_changes(before.duties, (_, _, _) => tx.role >= coordinator_role)
    kept_duties = tx.keeps_rule("only a coordinator gives out duties", by_coordinator)
    proved require kept_duties

    // Pages know that their findings are out of date only by this.
    version_rises = tables.all_changes(
      before.tables,
      (_, was, now) => (now?.version else 0) > (was?.version else 0),
    )
    kept_versions = tx.keeps_rule("a changed symbol table has a new version", version_rises)
    proved require kept_versions

    kept_released =
      tx.keeps_rule("released work never changes", book_rules.keeps_released_work(before, after))
    proved require kept_released

    kept_clearance = tx.keeps_rule(
      "only a cleared chapter is released",
      book_rules.releases_only_cleared(before, after),
    )
    proved require kept_clearance

    kept_edits = tx.keeps_rule(
      "an edit names its transcriber, and undoes the sign-off",
      book_rules.records_edits(before, after, tx.user_id),
    )
    proved require kept_edits

    kept_transcribers = tx.keeps_rule(
      "a chapter never forgets a transcriber",
      book_rules.keeps_transcribers(before, after),
    )
    proved require kept_transcribers

    kept_page_transcribers = tx.keeps_rule(
      "a page lists everyone who has changed it",
      book_rules.pages_know_transcribers(before, after, tx.user_id),
    )
    proved require kept_page_transcribers

    kept_proofreaders = tx.keeps_rule(
      "a touch proofreader signs for themselves",
      book_rules.only_proofreaders_sign(before, after, tx.user_id),
    )
    proved require kept_proofreaders

    kept_decisions = tx.keeps_rule(
      "rulings come from braille readers, and reviews from the subject's teachers",
      book_rules.only_proofreaders_rule_and_teachers_review(before, after, tx.user_id),
    )
    proved require kept_decisions

    kept_independence = tx.keeps_rule(
      "nobody rules on a chapter that they transcribed",
      book_rules.has_independent_rulings(before, after),
    )
    proved require kept_independence

    kept_send_backs = tx.keeps_rule(
      "a finding that was sent back stays until it's accepted or corrected",
      book_rules.no_page_loses_send_backs(before, after),
    )
    proved require kept_send_backs

    kept_removals = tx.keeps_rule(
      "a page that loses a diagram waits for a teacher",
      book_rules.records_removals(before, after),
    )
    proved require kept_removals

    kept_reviews_due = tx.keeps_rule(
      "an edit leaves no acceptance of a removal",
      book_rules.edits_need_removal_reviews(before, after),
    )
    proved require kept_reviews_due

    kept_widths = tx.keeps_rule(
      "an edit leaves no word that's wider than a line",
      book_rules.new_words_fit(before, after),
    )
    proved require kept_widths

    kept_marks = tx.keeps_rule(
      "a correction is never lost, and what was marked never changes",
      book_rules.keeps_marks(before, after),
    )
    proved require kept_marks

    kept_checks_due = tx.keeps_rule(
      "an edit leaves each of its page's corrections to be checked",
      book_rules.edits_need_checks(before, after),
    )
    proved require kept_checks_due

    kept_corrections = tx.keeps_rule(
      "corrections are marked and checked by a proofreader who didn't transcribe the chapter",
      book_rules.only_independent_proofreaders_mark_and_check(before, after, tx.user_id),
    )
    proved require kept_corrections

    raises_revisions = book_rules.raises_revisions(before, after)
    tx.guard_rule("what has changed has a new revision", raises_revisions)

    // Only the tests that break a rule on purpose skip proofs.
    if not tx.skips_proof {
      proved require if validity.counts_edits(before) { validity.counts_edits(after) }
      proved require if validity.counts_edits(before) { raises_revisions }
      proved require if sizes.pages_fit(before) { sizes.pages_fit(after) }
      proved require if sizes.pages_fit(before) { sizes.new_volumes_fit(before, after) }
      proved require sizes.keeps_files(before, after)
      proved require validity.closes_only_what_was_checked(before, after, tx.user_id)
      proved require if validity.chapters_know_transcribers(before) {
        validity.chapters_know_transcribers(after)
      }

      proved require if validity.refers_all_unknown(before) { validity.refers_all_unknown(after) }
      proved require if validity.has_released_only_accepted(before) {
        validity.has_released_only_accepted(after)
      }
    }
  }
}
