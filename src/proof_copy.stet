// Places in a chapter's proof copy, whose print pages run on from the top of its first sheet.
import error
import ./layout { Format }
import ./page_range { PageNumber, PageRange }
import ./state { State }

// Both are counted from 1.
pub data Place { sheet: Int, line: Int } where sheet >= 1 and line >= 1

// Returns the print page that has this place, and how many lines it is below that page's rule.
pub fn find_line(
  state: State,
  book_id: Str,
  pages: PageRange,
  format: Format,
  place: Place,
) -> (PageNumber, Size) {
  claim if succeeds { pages.has(result.0) }

  var offset = place.text_lines_before(format) else fail no_such_line()
  for number in pages.first..=pages.last {
    count = state.pages.read((book_id, number), page => layout.count_lines(page, format))
      else panic("a chapter with a proof has all of its pages")
    if offset < count { return (number, offset) }
    offset -= count
  }

  fail no_such_line()
}

pub fn Place.after(text_lines: Size, format: Format) -> Place {
  claim result.text_lines_before(format) == Int(text_lines)

  per_sheet = format.text_lines_per_sheet()
  Place { sheet: text_lines / per_sheet + 1, line: text_lines % per_sheet + 1 }
}

// It's none for a footer, and for a place that no proof could have.
fn Place.text_lines_before(self, format: Format) -> Int? {
  per_sheet = format.text_lines_per_sheet()
  if @line > per_sheet { return none }
  on_earlier_sheets = try (@sheet - 1).checked_mul(per_sheet)
  on_earlier_sheets.checked_add(@line - 1)
}

fn no_such_line() -> error.Error {
  error.bad_request("No print page has that line of the proof.", code: "no_such_line")
}
