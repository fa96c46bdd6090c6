// Lays print pages out on sheets for an embosser. A sheet is one embossed side.
import error
import json { Json }
import ./braille { blank, Cell }
import ./page { Page }
import ./page_range { PageNumber }
import ./specs/files
import ./specs/wrapping { all_rows_of, rows_of, without_trailing }

pub type LineWidth = Int where 20 <= it <= 60
pub type SheetHeight = Int where 10 <= it <= 50
pub type VolumeSize = Int where 1 <= it <= 300

pub data Format {
  cells_per_line: LineWidth = 40,
  lines_per_sheet: SheetHeight = 25,
  sheets_per_volume: VolumeSize = 80,
}

pub Format is Json

// The last line of each sheet is kept for its number.
pub fn Format.text_lines_per_sheet(self) -> Int { @lines_per_sheet - 1 }

pub fn Format.text_lines_per_volume(self) -> Int { @text_lines_per_sheet() * @sheets_per_volume }

// A word that's cut can read as something else, as the end of a number does without its sign.
pub fn check_word_widths(page: Page, width: LineWidth) {
  claim if succeeds {
    every passage in page.passages {
      every word in passage.transcript.braille.words() { word.cells.size <= width }
    }
  }

  for at, passage in page.passages {
    if passage.transcript.braille.words().find_where(word => word.cells.size > width)
        is some(index) {
      fail error.bad_request(
        "In passage {at + 1}, braille word {index + 1} is wider than a line of {width} cells. Divide it.",
        code: "word_too_long",
      )
    }
  }
}

// Breaks a line at its blanks. A word that's wider than a whole line is cut, but only a page that
// an older build saved can have one.
pub fn wrap(line: [Cell], width: LineWidth) -> List<[Cell]> {
  claim result == rows_of(without_trailing(line), width)

  var rows = List<[Cell]>(), rest = trim_end(line)
  while rest.size > width {
    invariant rows + rows_of(rest, width) == rows_of(without_trailing(line), width)

    end = rest[..=width].find_last_where(cell => cell == blank) else width
    rows.push(trim_end(rest[..end]))
    rest = trim_start(rest[end..])
  }

  rows.push(rest)
  rows
}

fn trim_start(cells: [Cell]) -> [Cell] {
  cells[(cells.find_where(cell => cell != blank) else cells.size)..]
}

fn trim_end(cells: [Cell]) -> [Cell] {
  if cells.find_last_where(cell => cell != blank) is some(last) {
    cells[..=last]
  } else {
    cells[..0]
  }
}

// These are the only cells that the layout adds. English and Bharati braille agree on them.
pub const page_rule: Cell = 0b100100                                  // dots 3 6
pub const number_sign: Cell = 0b111100                                // dots 3 4 5 6
pub const digits: [Cell; 10] = [26, 1, 3, 9, 25, 17, 11, 27, 19, 10]  // the letters j, and a to i

fn number_cells(number: Int) -> List<Cell> {
  require number >= 0
  claim result == files.numeral(number)

  var cells: List<Cell> = [number_sign]
  decimal = "{number}"
  for digit in decimal.bytes { cells.push(digits[digit - '0']) }
  cells
}

// Returns a full line, with `filler` between its two ends.
fn spread(left: [Cell], filler: Cell, right: [Cell], width: LineWidth) -> List<Cell> {
  claim result == files.filled_out(left, filler, right, width)

  left + List.filled(width - left.size - right.size, filler) + right
}

// Every print page, even a blank one, begins with a rule that ends in its number, so that a pupil
// can find the page that the class is on.
pub fn page_heading(number: PageNumber, width: LineWidth) -> List<Cell> {
  spread([], page_rule, number_cells(number), width)
}

fn wrap_page(page: Page, width: LineWidth) -> List<[Cell]> {
  claim result == all_rows_of(page.braille_lines(), width)

  var rows = List<[Cell]>()
  for at, passage in page.passages {
    invariant rows == all_rows_of(
      page.passages[..at].map(done => done.transcript).flat_map(done => done.braille.lines),
      width,
    )

    spec earlier = rows
    for index, line in passage.transcript.braille.lines {
      invariant rows == earlier + all_rows_of(passage.transcript.braille.lines[..index], width)

      rows.append(wrap(line, width))
    }
  }

  rows
}

pub fn count_lines(page: Page, format: Format) -> Size {
  claim result == files.line_count(page.braille_lines(), format)

  1 + wrap_page(page, format.cells_per_line).size
}

// `:brf` is Braille ASCII, which embossers take.
pub type Encoding = brf | unicode

// A file for an embosser, as it's written. A proof copy has no volume number.
pub type Sheets {
  pub readonly format: Format,
  pub readonly encoding: Encoding,
  pub readonly volume_number: Int?,
  text: Text = "",
  line_count: Size = 0,  // Footers aren't counted.
  pub readonly lines: ProofOnly<List<List<Cell>>> = proof_only([]),
}
  claim @line_count == @lines.size
  claim @text.bytes == files.written(@lines, @format, @encoding, @volume_number)

pub fn Sheets.new(format: Format, encoding: Encoding, volume_number: Int?) -> Sheets {
  Sheets { format, encoding, volume_number }
}

pub fn Sheets.add_page(edit self, number: PageNumber, page: Page) {
  claim @lines
    == old @lines
      + [files.heading(number, @format)]
      + all_rows_of(page.braille_lines(), @format.cells_per_line)

  @add_line(page_heading(number, @format.cells_per_line))
  for row in wrap_page(page, @format.cells_per_line) { @add_line(row) }
}

// Does nothing if the sheet is still empty.
pub fn Sheets.end_sheet(edit self) {
  claim @lines == files.padded(old @lines, @format)

  for at in @line_count..@line_count.round_up(@format.text_lines_per_sheet()) {
    invariant @lines == old @lines + range_list(old @line_count, at).map(_ => List<Cell>())

    @add_line([])
  }
}

pub fn Sheets.finish(take self) -> Text {
  @end_sheet()
  @text
}

fn Sheets.add_line(edit self, cells: [Cell]) {
  claim @lines == old @lines + [cells]

  write_line(edit @text, cells, @encoding)
  @line_count += 1
  @lines = proof_only(@lines + [cells])

  per_sheet = @format.text_lines_per_sheet()
  if @line_count % per_sheet == 0 {
    write_line(edit @text, footer(@volume_number, @line_count / per_sheet, @format), @encoding)
    @text.add("\u{c}")
  }
}

fn footer(volume_number: Int?, sheet_number: Int, format: Format) -> List<Cell> {
  claim result == files.footer(volume_number, sheet_number, format)

  volume = volume_number.map(number => number_cells(number)) else List<Cell>()
  spread(volume, blank, number_cells(sheet_number), format.cells_per_line)
}

fn write_line(edit text: Text, cells: [Cell], encoding: Encoding) {
  claim text.bytes == (old text).bytes + files.encoded(cells, encoding)

  text.add(match encoding {
    :brf => braille.to_ascii(cells)
    :unicode => braille.to_unicode(cells)
  })

  text.add("\r\n")
}
