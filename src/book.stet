// A textbook and its chapters. Only this module can change one, so its claims hold for every route.
import error
import json { Json }
import server/store
import ./decision { Decision }
import ./duties { Subject }
import ./layout { Format }
import ./page_range { PageRange }
import ./symbols { TableName }
import ./volumes { divide, each_page_once, Extent, run_through, Volume }

pub type Title = Text
  where not it.is_blank() and it.char_count() <= 200, "must have 1 to 200 characters"

const max_chapter_pages = 500

// A line of a book's contents.
pub data Heading { title: Title, pages: PageRange }
  where pages.size() <= max_chapter_pages, "may have up to 500 pages"

pub Heading is Json

pub data Chapter {
  title: Title,
  pages: PageRange,
  revision: Int = 0,  // the book's `edit_count` when its pages or their text last changed
  transcribers: List<Text> = [],  // everyone who has ever changed one
  proofreading: Decision? = none,
}

pub fn Chapter.is_signed_off(self) -> Bool { @proofreading?.verdict == :accept }

// `table` is the symbol table for passages that don't name another.
pub type Book {
  pub readonly title: Title,
  pub readonly subject: Subject,
  pub readonly table: TableName,
  pub readonly format: Format,
  pub readonly chapters: List<Chapter>,
  pub readonly released_count: Size = 0,  // Chapters are released in order.
  pub readonly volumes: List<Volume> = [],
  edit_count: Int = 0,
}
  claim @chapters.size > 0
  claim every at in 1..@chapters.size {
    @chapters[at].pages.first - 1 == @chapters[at - 1].pages.last
  }

  // Nobody has signed off their own work.
  claim every chapter in @chapters {
    if chapter.proofreading is some(decision) and decision.verdict is :accept {
      not chapter.transcribers.has(decision.by)
    }
  }

  // Every released chapter has been signed off.
  claim @released_count <= @chapters.size
  claim every at in 0..@released_count { @chapters[at].proofreading?.verdict == :accept }

  // The volumes run through the released chapters.
  claim if @released_count == 0 {
    @volumes.is_empty()
  } else {
    run_through(@volumes, @chapters[0].pages.first, @chapters[@released_count - 1].pages.last)
  }

pub Book is store.Row

// A page of a released chapter is in exactly one volume, and any other page is in none.
pub proof fn every_page_is_accounted_for(book: Book, page: Int) {
  claim book.volumes.count(volume => volume.pages.first <= page <= volume.pages.last)
    == if book.has_released(page) { 1 } else { 0 }

  if book.released_count > 0 {
    chapters_leave_no_gap(book, book.released_count, page)
    last = book.chapters[book.released_count - 1].pages.last
    each_page_once(book.volumes, book.chapters[0].pages.first, last, page)
  }
}

pub spec fn Book.has_released(self, page: Int) -> Bool {
  is_in_first_chapters(self, @released_count, page)
}

spec fn is_in_first_chapters(book: Book, count: Int, page: Int) -> Bool {
  any at, chapter in book.chapters {
    at < count and chapter.pages.first <= page <= chapter.pages.last
  }
}

proof fn chapters_leave_no_gap(book: Book, count: Int, page: Int) {
  require 1 <= count <= book.chapters.size
  claim book.chapters[0].pages.first <= book.chapters[count - 1].pages.last
  claim is_in_first_chapters(book, count, page)
    == (book.chapters[0].pages.first <= page <= book.chapters[count - 1].pages.last)

  if count > 1 { chapters_leave_no_gap(book, count - 1, page) }
}

pub proof fn chapters_are_in_order(book: Book, count: Int) {
  require 0 <= count <= book.chapters.size
  claim every later in 0..count {
    every at in 0..later {
      book.chapters[at].pages.last < book.chapters[later].pages.first
    }
  }

  if count > 0 { chapters_are_in_order(book, count - 1) }
}

pub spec fn Book.begins_chapter(self, page: Int) -> Bool {
  any chapter in @chapters { chapter.pages.first == page }
}

proof fn only_released_chapters_begin_in_volumes(book: Book) {
  claim every volume in book.volumes {
    every at in book.released_count..book.chapters.size {
      not volume.pages.has(book.chapters[at].pages.first)
    }
  }

  chapters_are_in_order(book, book.chapters.size)
  prove every at in book.released_count..book.chapters.size {
    every volume in book.volumes { not volume.pages.has(book.chapters[at].pages.first) }
  } by {
    every_page_is_accounted_for(book, book.chapters[at].pages.first)
  }
}

pub fn Book.new(
  title: Title,
  subject: Subject,
  table: TableName,
  format: Format,
  contents: [Heading],
) -> Book {
  check_contents(contents)
  Book {
    title,
    subject,
    table,
    format,
    chapters: contents.map(heading => Chapter { title: heading.title, pages: heading.pages }),
  }
}

fn check_contents(contents: [Heading]) {
  claim succeeds
    == (contents.size > 0 and every at in 1..contents.size {
      contents[at].pages.first == contents[at - 1].pages.last + 1
    })

  error.check(not contents.is_empty(), "A book needs at least one chapter.", code: "bad_contents")
  for at in 1..contents.size {
    due = contents[at - 1].pages.last + 1
    if contents[at].pages.first != due {
      fail error.bad_request(
        "Chapter {at + 1} has to begin on print page {due}, so that every page is in one chapter.",
        code: "bad_contents",
      )
    }
  }
}

// Corrects the contents. Once work on a chapter has begun, this can't change its pages, since its
// transcribers and its sign-off are about those. Only a move can, as in moving.stet.
pub fn Book.replan(edit self, contents: [Heading]) {
  // A volume's sheets break where they did.
  claim every volume in @volumes {
    every page in volume.pages.first..=volume.pages.last {
      @begins_chapter(page) == (old self).begins_chapter(page)
    }
  } by {
    only_released_chapters_begin_in_volumes(old self)
    only_released_chapters_begin_in_volumes(self)
  }

  claim every earlier in old @chapters {
    earlier.transcribers.is_empty() or any chapter in @chapters {
      chapter.pages == earlier.pages and chapter.transcribers == earlier.transcribers
    }
  } by {
    chapters_are_in_order(old self, (old @chapters).size)
  }

  check_contents(contents)
  for at, chapter in @chapters {
    is_kept = if at < @released_count {
      contents.get(at) is some(heading) and heading.pages == chapter.pages
    } else {
      chapter.transcribers.is_empty() or contents.any(heading => heading.pages == chapter.pages)
    }

    if not is_kept {
      fail error.conflict(
        "Work on chapter {at + 1} has begun, so it cannot be moved.",
        code: "chapter_begun",
      )
    }
  }

  @chapters = List.filled_by(contents.size, at => {
    Heading { title, pages } = contents[at]
    earlier = if at < @released_count {
      @chapters.get(at)
    } else {
      @chapters.first_where(chapter => chapter.pages == pages)
    }

    if earlier is some(chapter) { Chapter { ..chapter, title } } else { Chapter { title, pages } }
  })
}

// The pages that change chapter, and the indexes of the chapters that they leave and join.
pub data Move { pages: PageRange, from: Size, to: Size }

// Returns what has to move for the chapter to begin on page `first`, or none if it already does.
pub fn Book.plan_move(self, at: Int, first: Int) -> Move? {
  claim if succeeds {
    every page in @chapters[at - 1].pages.first..=@chapters[at].pages.last {
      not @has_released(page) and every volume in @volumes { not volume.pages.has(page) }
    }
  } by {
    chapters_are_in_order(self, @chapters.size)
    every_page_is_accounted_for(self, page)
  }

  pages = @chapter(at).pages
  @check_unreleased(at)
  error.check(at > 0, "Chapter 1 has no chapter before it.", code: "bad_contents")
  @check_unreleased(at - 1)

  previous = @chapters[at - 1].pages
  if not (previous.first < first <= previous.first + max_chapter_pages
      and pages.last - max_chapter_pages < first <= pages.last) {
    fail error.bad_request(
      "Chapters {at} and {at + 1} each have to be left with 1 to {max_chapter_pages} pages.",
      code: "bad_contents",
    )
  }

  if first > pages.first {
    Move { pages: PageRange { first: pages.first, last: first - 1 }, from: at, to: at - 1 }
  } else if first < pages.first {
    Move { pages: PageRange { first, last: previous.last }, from: at - 1, to: at }
  } else {
    none
  }
}

// `arriving` is the transcribers of the pages that change chapter.
pub fn Book.move_start(edit self, at: Int, first: Int, arriving: [Text]) {
  claim succeeds == (old self).may_start(at, first)
  claim if succeeds { @is_moved_from(old self, at, first) }
  claim @volumes == old @volumes and @released_count == old @released_count
  claim every index, earlier in old @chapters {
    every person in earlier.transcribers { @chapters[index].transcribers.has(person) }
  }

  // A volume's sheets break where they did.
  claim every volume in @volumes {
    every page in volume.pages.first..=volume.pages.last {
      @begins_chapter(page) == (old self).begins_chapter(page)
    }
  }

  move = @plan_move(at, first) else return
  (previous, chapter) = (@chapters[at - 1], @chapters[at])
  @chapters[at - 1] =
    previous.with_pages(PageRange { ..previous.pages, last: first - 1 }, @edit_count + 1)
  @chapters[at] = chapter.with_pages(PageRange { ..chapter.pages, first }, @edit_count + 2)
  @edit_count += 2

  edit transcribers = @chapters[move.to].transcribers
  transcribers.append(arriving.filter(id => not transcribers.has(id)))
}

pub spec fn Book.may_start(self, at: Int, first: Int) -> Bool {
  @released_count < at < @chapters.size
    and 1 <= first - @chapters[at - 1].pages.first <= 500
    and 1 <= @chapters[at].pages.last - first + 1 <= 500
}

pub spec fn Book.is_moved_from(self, earlier: Book, at: Int, first: Int) -> Bool {
  0 < at < @chapters.size
    and @chapters.size == earlier.chapters.size
    and @chapters[at].pages.first == first
    and (every page: Int {
      (@chapters[at - 1].pages.has(page) or @chapters[at].pages.has(page))
        == (earlier.chapters[at - 1].pages.has(page) or earlier.chapters[at].pages.has(page))
    })
    and every other, chapter in @chapters {
      chapter.title == earlier.chapters[other].title
        and (other == at - 1 or other == at or chapter == earlier.chapters[other])
    }
}

// The chapter has a different proof now, so its revision and its verdict go as they do in an edit.
fn Chapter.with_pages(self, pages: PageRange, revision: Int) -> Chapter {
  proofreading = if @is_signed_off() { none } else { @proofreading }
  Chapter { ..self, pages, revision, proofreading }
}

pub fn Book.chapter(self, at: Int) -> Chapter {
  @chapters.get(at) else fail error.not_found("The book has no such chapter.")
}

// Returns the index of the chapter that has this page, as long as it can still be worked on.
pub fn Book.find_open_chapter(self, page: Int) -> Size {
  claim if succeeds {
    result >= @released_count
      and @chapters.find_where(chapter => chapter.pages.has(page)) == Int(result)
  }

  claim if succeeds {
    every volume in @volumes { not volume.pages.has(page) }
  }

  at = @chapters.find_where(chapter => chapter.pages.has(page))
    else fail error.not_found("The book has no print page {page}.")

  @check_unreleased(at)
  proof every_page_is_accounted_for(self, page)
  at
}

fn Book.check_unreleased(self, at: Int) {
  if at < @released_count {
    fail error.conflict("Chapter {at + 1} has already been released.", code: "released")
  }
}

// If so, the next edit gives its chapter a revision that it has never had.
pub spec fn Book.has_counted_edits(self) -> Bool {
  @edit_count >= 0 and every chapter in @chapters { chapter.revision <= @edit_count }
}

// Call this in every change to what a page says.
pub fn Book.record_edit(edit self, page: Int, transcriber: Text) {
  claim every index, earlier in old @chapters {
    @chapters.get(index) is some(same)
      and same.pages == earlier.pages
      and every person in earlier.transcribers { same.transcribers.has(person) }
  }

  at = @find_open_chapter(page)
  @edit_count += 1
  edit chapter = @chapters[at]
  chapter.revision = @edit_count
  chapter.transcribers.push_unique(transcriber)

  // A verdict that sent the chapter back stays, since its note says what else to correct.
  if chapter.is_signed_off() { chapter.proofreading = none }
}

pub fn Book.record_proofreading(edit self, at: Int, revision: Int, decision: Decision) {
  claim if succeeds { (old @chapters)[at].revision == revision }

  @check_may_proofread(at, revision, decision.by)
  @chapters[at].proofreading = decision
}

pub fn Book.check_may_proofread(self, at: Int, revision: Int, proofreader: Text) {
  claim if succeeds {
    every page in @chapters[at].pages.first..=@chapters[at].pages.last {
      not @has_released(page) and every volume in @volumes { not volume.pages.has(page) }
    }
  } by {
    chapters_are_in_order(self, @chapters.size)
    every_page_is_accounted_for(self, page)
  }

  chapter = @chapter(at)
  @check_unreleased(at)
  chapter.check_independent(proofreader)
  if revision != chapter.revision {
    fail error.conflict(
      "The chapter is now at revision {chapter.revision}. Read it again.",
      code: "changed",
    )
  }
}

pub fn Chapter.check_independent(self, proofreader: Text) {
  if @transcribers.has(proofreader) {
    fail error.forbidden(
      "You transcribed part of this chapter, so someone else has to check it.",
      code: "own_work",
    )
  }
}

// Lays out the chapters up to `chapter_count` in new volumes. `extents` has one for each new page.
pub fn Book.release(edit self, chapter_count: Int, extents: [Extent]) {
  proved require every at in @released_count..chapter_count {
    at < @chapters.size and @chapters[at].is_signed_off()
  }

  last = @chapter(chapter_count - 1).pages.last
  @check_unreleased(chapter_count - 1)

  pages = PageRange { first: @chapters[@released_count].pages.first, last }
  @volumes.append(divide(pages, extents, @format))
  @released_count = chapter_count
}
