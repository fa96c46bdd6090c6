// Why every stored volume's file has the sheets that its book lists, and no more than it allows.
import ../book { Book }
import ../layout { Format }
import ../state { State }
import ../volumes { Extent, lines_used, Volume }
import ./files { flow, line_count, PrintPage, sheets_for }

pub spec fn pages_fit(state: State) -> Bool {
  every id: Text {
    every number: Int {
      if state.pages.row((id, number)) is some(page) {
        state.books.row(id) is some(book)
          and line_count(page.braille_lines(), book.format) <= book.format.text_lines_per_volume()
      }
    }
  }
}

pub spec fn volumes_fit(state: State) -> Bool {
  every id: Text {
    if state.books.row(id) is some(book) {
      every volume in book.volumes { has_true_size(state, id, book, volume) }
    }
  }
}

pub spec fn has_true_size(state: State, id: Str, book: Book, volume: Volume) -> Bool {
  opaque
  pages = state.print_pages(id, book, volume.pages.first, volume.pages.last)
  volume.sheets == sheets_for(flow(pages, book.format).size, book.format)
    and volume.sheets <= book.format.sheets_per_volume
}

// Whether each volume that there was is still laid out from the same pages, in the same format.
pub spec fn keeps_files(before: State, after: State) -> Bool {
  every id: Text {
    if before.books.row(id) is some(earlier) {
      every volume in earlier.volumes {
        after.books.row(id) is some(book)
          and book.format == earlier.format
          and every number in volume.pages.first..=volume.pages.last {
            after.print_page(id, book, number) == before.print_page(id, earlier, number)
          }
      }
    }
  }
}

pub spec fn new_volumes_fit(before: State, after: State) -> Bool {
  every id: Text {
    if after.books.row(id) is some(book) {
      every volume in book.volumes {
        (before.books.row(id) is some(earlier) and earlier.volumes.has(volume))
          or has_true_size(after, id, book, volume)
      }
    }
  }
}

// `State.rules` proves the last two conditions of every change.
pub proof fn volumes_always_fit(before: State, after: State) {
  require volumes_fit(before), keeps_files(before, after), new_volumes_fit(before, after)
  claim volumes_fit(after)

  prove every id: Text {
    if before.books.row(id) is some(earlier) and after.books.row(id) is some(book) {
      every volume in earlier.volumes {
        after.print_pages(id, book, volume.pages.first, volume.pages.last)
          == before.print_pages(id, earlier, volume.pages.first, volume.pages.last)
      }
    }
  }
}

pub proof fn a_new_state_fits() { claim pages_fit(State {}) and volumes_fit(State {}) }

pub spec fn measures(extents: [Extent], pages: [PrintPage], format: Format) -> Bool {
  extents.size == pages.size and every at, extent in extents {
    extent.lines == line_count(pages[at].lines, format)
      and (extent.chapter_lines is not none) == pages[at].begins_chapter
  }
}

proof fn extents_predict_the_flow(extents: [Extent], pages: [PrintPage], format: Format) {
  require measures(extents, pages, format)
  claim lines_used(extents, format) == flow(pages, format).size

  if extents.size > 0 {
    extents_predict_the_flow(extents[..extents.size - 1], pages[..pages.size - 1], format)
  }
}

pub proof fn measured_volumes_fit(
  state: State,
  id: Str,
  book: Book,
  first: Int,
  extents: [Extent],
) {
  require measures(
    extents,
    state.print_pages(id, book, first, first + extents.size - 1),
    book.format,
  )
  claim every volume: Volume {
    if volume.fits(first, extents, book.format) { has_true_size(state, id, book, volume) }
  } by {
    extents_predict_the_flow(
      extents[volume.pages.first - first..=volume.pages.last - first],
      state.print_pages(id, book, volume.pages.first, volume.pages.last),
      book.format,
    )
  }
}
