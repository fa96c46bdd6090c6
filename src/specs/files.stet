// What's in an embosser's file, byte for byte, as claims describe it.
import ../braille { ascii_bytes, blank, Cell, dotted, unicode_bytes }
import ../layout { digits, Encoding, Format, number_sign, page_rule }
import ./wrapping { all_rows_of, wrapping_loses_nothing }

// All that the layout knows of a print page. `lines` are as they were submitted and checked.
pub spec data PrintPage { number: Int, begins_chapter: Bool, lines: List<List<Cell>> }

// The lines of text on the sheets, with the blank ones that put each chapter on a new sheet.
pub spec fn flow(pages: [PrintPage], format: Format) -> [List<Cell>] {
  page = pages.last() else return []
  earlier = flow(pages[..pages.size - 1], format)
  start = if page.begins_chapter { padded(earlier, format) } else { earlier }
  start + [heading(page.number, format)] + all_rows_of(page.lines, format.cells_per_line)
}

// How many lines a print page takes, with its heading.
pub spec fn line_count(lines: [List<Cell>], format: Format) -> Int {
  1 + all_rows_of(lines, format.cells_per_line).size
}

// Fills the last sheet with blank lines.
pub spec fn padded(lines: [List<Cell>], format: Format) -> [List<Cell>] {
  lines + range_list(lines.size, whole_sheets(lines.size, format)).map(_ => List<Cell>())
}

pub spec fn sheets_for(lines: Int, format: Format) -> Int {
  lines.ceil_div(format.lines_per_sheet - 1)
}

pub spec fn whole_sheets(lines: Int, format: Format) -> Int {
  sheets_for(lines, format) * (format.lines_per_sheet - 1)
}

pub spec fn heading(number: Int, format: Format) -> [Cell] {
  filled_out([], page_rule, numeral(number), format.cells_per_line)
}

pub spec fn footer(volume: Int?, sheet: Int, format: Format) -> [Cell] {
  left: [Cell] = if volume is some(number) { numeral(number) } else { [] }
  filled_out(left, blank, numeral(sheet), format.cells_per_line)
}

pub spec fn filled_out(left: [Cell], filler: Cell, right: [Cell], width: Int) -> [Cell] {
  left + range_list(0, width - left.size - right.size).map(_ => filler) + right
}

pub spec fn numeral(number: Int) -> [Cell] {
  [number_sign] + signed_decimal(number).map(digit => digits.get(digit - '0') else blank)
}

// Each sheet's last line of text is followed by its footer, and a form feed.
pub spec fn written(lines: [List<Cell>], format: Format, encoding: Encoding, volume: Int?) -> [u8] {
  line = lines.last() else return []
  text = written(lines[..lines.size - 1], format, encoding, volume) + encoded(line, encoding)
  per_sheet = format.lines_per_sheet - 1
  if lines.size % per_sheet != 0 { return text }
  text + encoded(footer(volume, lines.size / per_sheet, format), encoding) + [form_feed]
}

pub spec fn encoded(line: [Cell], encoding: Encoding) -> [u8] {
  match encoding {
    :brf => ascii_bytes(line) + ['\r', '\n']
    :unicode => unicode_bytes(line) + ['\r', '\n']
  }
}

pub const form_feed: u8 = 12

pub spec fn file_of(pages: [PrintPage], format: Format, encoding: Encoding, volume: Int?) -> [u8] {
  written(padded(flow(pages, format), format), format, encoding, volume)
}

// Footers aside, a pupil feels each page's heading and then its cells, once and in order.
pub proof fn sheets_have_every_cell(pages: [PrintPage], format: Format) {
  claim padded(flow(pages, format), format).flat_map(line => dotted(line))
    == pages.flat_map(page => {
      dotted(heading(page.number, format)) + page.lines.flat_map(line => dotted(line))
    })

  padding_has_no_dots(flow(pages, format), format)
  if pages.last() is some(page) {
    sheets_have_every_cell(pages[..pages.size - 1], format)
    wrapping_loses_nothing(page.lines, format.cells_per_line)
  }
}

proof fn padding_has_no_dots(lines: [List<Cell>], format: Format) {
  claim padded(lines, format).flat_map(line => dotted(line)) == lines.flat_map(line => dotted(line))
}

// The embosser takes a new sheet at each form feed.
pub proof fn files_have_their_sheets(
  pages: [PrintPage],
  format: Format,
  encoding: Encoding,
  volume: Int?,
) {
  claim file_of(pages, format, encoding, volume).count_of(form_feed)
    == sheets_for(flow(pages, format).size, format)

  full_sheets_are_fed(padded(flow(pages, format), format), format, encoding, volume)
}

proof fn full_sheets_are_fed(
  lines: [List<Cell>],
  format: Format,
  encoding: Encoding,
  volume: Int?,
) {
  claim written(lines, format, encoding, volume).count_of(form_feed)
    == lines.size / (format.lines_per_sheet - 1)

  if lines.last() is some(line) {
    full_sheets_are_fed(lines[..lines.size - 1], format, encoding, volume)
    no_cell_is_a_form_feed(line, encoding)
    no_cell_is_a_form_feed(
      footer(volume, lines.size / (format.lines_per_sheet - 1), format),
      encoding,
    )
  }
}

proof fn no_cell_is_a_form_feed(line: [Cell], encoding: Encoding) {
  claim encoded(line, encoding).count_of(form_feed) == 0
}
