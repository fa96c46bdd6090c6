// A textbook and its chapters. Only this module can change one, so its claims hold for every route.
import error
import json { Json }
import server/store
import ./decision { Decision }
import ./duties { Subject }
import ./layout { Format }
import ./page_range { PageRange }
import ./symbols { TableName }

pub type Title = Text
  where not it.is_blank() and it.char_count() <= 200, "must have 1 to 200 characters"

// A line of a book's contents.
pub data Heading { title: Title, pages: PageRange }
  where pages.size() <= 500, "may have up to 500 pages"

pub Heading is Json

pub data Chapter {
  title: Title,
  pages: PageRange,
  revision: Int = 0,              // the book's `edit_count` when one of these pages last changed
  transcribers: List<Text> = [],  // everyone who has ever changed one
  proofreading: Decision? = none,
}

pub fn Chapter.is_signed_off(self) -> Bool { @proofreading?.verdict == :accept }

// `table` is the symbol table for passages that don't name another.
pub type Book {
  pub readonly title: Title,
  pub readonly subject: Subject,
  pub readonly table: TableName,
  pub readonly format: Format,
  pub readonly chapters: List<Chapter>,
  edit_count: Int = 0,
}
  claim @chapters.size > 0
  claim every at in 1..@chapters.size {
    @chapters[at].pages.first - 1 == @chapters[at - 1].pages.last
  }

  // Nobody has signed off their own work.
  claim every chapter in @chapters {
    if chapter.proofreading is some(decision) and decision.verdict is :accept {
      not chapter.transcribers.has(decision.by)
    }
  }

pub Book is store.Row

pub fn Book.new(
  title: Title,
  subject: Subject,
  table: TableName,
  format: Format,
  contents: [Heading],
) -> Book {
  check_contents(contents)
  Book {
    title,
    subject,
    table,
    format,
    chapters: contents.map(heading => Chapter { title: heading.title, pages: heading.pages }),
  }
}

fn check_contents(contents: [Heading]) {
  claim succeeds
    == (contents.size > 0 and every at in 1..contents.size {
      contents[at].pages.first == contents[at - 1].pages.last + 1
    })

  error.check(not contents.is_empty(), "A book needs at least one chapter.", code: "bad_contents")
  for at in 1..contents.size {
    due = contents[at - 1].pages.last + 1
    if contents[at].pages.first != due {
      fail error.bad_request(
        "Chapter {at + 1} has to begin on print page {due}, so that every page is in one chapter.",
        code: "bad_contents",
      )
    }
  }
}

pub fn Book.first_page(self) -> Int { @chapters[0].pages.first }
pub fn Book.last_page(self) -> Int { @chapters[@chapters.size - 1].pages.last }

pub fn Book.chapter(self, at: Int) -> Chapter {
  @chapters.get(at) else fail error.not_found("The book has no such chapter.")
}

// Returns the index of the chapter that has this page.
pub fn Book.find_chapter(self, page: Int) -> Size {
  @chapters.find_where(chapter => chapter.pages.has(page))
    else fail error.not_found("The book has no print page {page}.")
}

// Call this in every change to what a page says.
pub fn Book.record_edit(edit self, page: Int, transcriber: Text) {
  at = @find_chapter(page)
  @edit_count += 1
  edit chapter = @chapters[at]
  chapter.revision = @edit_count
  chapter.transcribers.push_unique(transcriber)

  // A verdict that sent the chapter back stays, since its note says what else to correct.
  if chapter.is_signed_off() { chapter.proofreading = none }
}

pub fn Book.record_proofreading(edit self, at: Int, revision: Int, decision: Decision) {
  claim if succeeds { (old @chapters)[at].revision == revision }

  chapter = @chapter(at)
  chapter.check_independent(decision.by)
  if revision != chapter.revision {
    fail error.conflict(
      "The chapter is now at revision {chapter.revision}. Read it again.",
      code: "changed",
    )
  }

  @chapters[at].proofreading = decision
}

pub fn Chapter.check_independent(self, proofreader: Text) {
  if @transcribers.has(proofreader) {
    fail error.forbidden(
      "You transcribed part of this chapter, so someone else has to check it.",
      code: "own_work",
    )
  }
}
