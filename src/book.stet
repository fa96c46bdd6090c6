// A textbook and its chapters. Only this module can change one, so its claims hold for every route.
import error
import json { Json }
import server/store
import ./duties { Subject }
import ./page_range { PageRange }
import ./symbols { TableName }

pub type Title = Text
  where not it.is_blank() and it.char_count() <= 200, "must have 1 to 200 characters"

// A line of a book's contents.
pub data Heading { title: Title, pages: PageRange }
  where pages.size() <= 500, "may have up to 500 pages"

pub Heading is Json

// `transcribers` is everyone who has ever changed one of its pages.
pub data Chapter { title: Title, pages: PageRange, transcribers: List<Text> = [] }

// `table` is the symbol table for passages that don't name another.
pub type Book {
  pub readonly title: Title,
  pub readonly subject: Subject,
  pub readonly table: TableName,
  pub readonly chapters: List<Chapter>,
}
  claim @chapters.size > 0
  claim every at in 1..@chapters.size {
    @chapters[at].pages.first - 1 == @chapters[at - 1].pages.last
  }

pub Book is store.Row

pub fn Book.new(title: Title, subject: Subject, table: TableName, contents: [Heading]) -> Book {
  check_contents(contents)
  Book {
    title,
    subject,
    table,
    chapters: contents.map(heading => Chapter { title: heading.title, pages: heading.pages }),
  }
}

fn check_contents(contents: [Heading]) {
  claim succeeds
    == (contents.size > 0 and every at in 1..contents.size {
      contents[at].pages.first == contents[at - 1].pages.last + 1
    })

  error.check(not contents.is_empty(), "A book needs at least one chapter.", code: "bad_contents")
  for at in 1..contents.size {
    due = contents[at - 1].pages.last + 1
    if contents[at].pages.first != due {
      fail error.bad_request(
        "Chapter {at + 1} has to begin on print page {due}, so that every page is in one chapter.",
        code: "bad_contents",
      )
    }
  }
}

pub fn Book.first_page(self) -> Int { @chapters[0].pages.first }
pub fn Book.last_page(self) -> Int { @chapters[@chapters.size - 1].pages.last }

// Returns the index of the chapter that has this page.
pub fn Book.find_chapter(self, page: Int) -> Size {
  @chapters.find_where(chapter => chapter.pages.has(page))
    else fail error.not_found("The book has no print page {page}.")
}

// Call this in every change to what a page says.
pub fn Book.record_edit(edit self, page: Int, transcriber: Text) {
  at = @find_chapter(page)
  @chapters[at].transcribers.push_unique(transcriber)
}

pub fn Chapter.check_independent(self, proofreader: Text) {
  if @transcribers.has(proofreader) {
    fail error.forbidden(
      "You transcribed part of this chapter, so someone else has to check it.",
      code: "own_work",
    )
  }
}
