import json
import random { Rng }
import server/scenarios
import ../braille { blank, Braille, Cell, Sequence, to_ascii }
import ../layout { Format }
import ../samples { brailled, numeral }
import ../school { chapter_ranges, passage, refusal, School, with_server }
import ../symbols { Symbol }

with scenarios

test "a proofreader gets a whole chapter to emboss, with its revision" {
  with_server(() => {
    school = School.open([(1, 2)])
    path = "/chapters/1/proof"
    _ = school.submit(1, [passage("A cat.", "⠠⠁ ⠉⠁⠞⠲")])
    expect refusal(school.fetch(path, school.proofreader)) == "409 incomplete"

    _ = school.submit(2, [])
    proof_copy = school.fetch(path, school.proofreader)
    rule = "-".repeat(38)
    expect proof_copy.body.starts_with("{rule}#A\r\n,A CAT4\r\n{rule}#B\r\n")
    expect proof_copy.header("chapter-revision") == "2"
    expect school.fetch("{path}?encoding=unicode", school.proofreader).contains("⠠⠁\u{2800}⠉⠁⠞⠲")
  })
}

// The rest of this file reads the files back as a pupil would, knowing nothing of the layout's
// code.
type DrawnPage = List<Braille>
type DrawnChapter = List<DrawnPage>

test "volumes and proof copies have each page's words, whatever its cells and the format" (
  seed: u64,
) {
  set_time_limit(120s)
  var rng = random.new(seed)
  format = Format {
    cells_per_line: 20 + rng.below(41),
    lines_per_sheet: 10 + rng.below(3),
    sheets_per_volume: 6 + rng.below(2),
  }

  chapters = List.filled_by(1 + rng.below(3), _ => draw_chapter(edit rng))
  with_server(() => {
    school = release_all(chapters, format)
    book = school.fetch("")
    var rows = Deque<Row>()
    for at in 0..book.int_at("volumes.size") {
      sheets = fetch_sheets(school, "volumes/{at + 1}")
      expect sheets.size == book.int_at("volumes.{at}.sheets")
      expect sheets.size <= format.sheets_per_volume
      add_rows(edit rows, sheets, format, numeral(at + 1))
    }

    var first = 1
    for at, chapter in chapters {
      expect_chapter(edit rows, chapter, first, format)

      var proof_rows = Deque<Row>()
      add_rows(edit proof_rows, fetch_sheets(school, "chapters/{at + 1}/proof"), format, "")
      expect_chapter(edit proof_rows, chapter, first, format)
      expect proof_rows.is_empty()
      first += chapter.size
    }

    expect rows.is_empty()
  })
}

fn draw_chapter(edit rng: Rng) -> DrawnChapter {
  List.filled_by(1 + rng.below(14), _ => List.filled_by(rng.below(4), _ => {
    Braille { lines: List.filled_by(1 + rng.below(2), _ => draw_line(edit rng)) }
  }))
}

// Some lines have indents and runs of blanks, and some have words that are wider than a sheet.
fn draw_line(edit rng: Rng) -> List<Cell> {
  spacing = [2, 6, 60][rng.below(3)]
  List.filled_by(rng.below(81), _ => if rng.below(spacing) == 0 {
    blank
  } else {
    Cell(rng.below(64))
  })
}

// Each cell stands for a letter of its own, so that any braille can match its print.
fn as_print(cells: [Cell]) -> Text {
  cells.map(cell => if cell == blank { Text(" ") } else { "{Char(0xc0 + cell)}" }).join("")
}

fn release_all(chapters: [DrawnChapter], format: Format) -> School {
  ranges = chapter_ranges(chapters.map(chapter => chapter.size))
  school = School.open_in_format(ranges, format)
  symbols = List.filled_by(63, at => {
    cells: List<Cell> = [Cell(at + 1)]
    Symbol { braille: Sequence { cells }, print: as_print(cells) }
  })

  _ = school.coordinator.put("/tables/english", json.object().put("symbols", symbols).finish())

  for at, chapter in chapters {
    for offset, page in chapter {
      submit_and_divide(school, ranges[at].0 + offset, page, format.cells_per_line)
    }

    _ = school.proofread(at + 1)
  }

  expect school.release(chapters.size).status() == 201
  school
}

// Submits the page as a transcriber would, who divides each word that's refused for its width.
fn submit_and_divide(school: School, number: Int, page: DrawnPage, width: Int) {
  for at, cells in page {
    index = cells.words().find_where(word => word.cells.size > width) else continue
    refused = school.submit(number, as_passages(page))
    expect refusal(refused) == "400 word_too_long"
    expect refused.contains("passage {at + 1}, braille word {index + 1} ")
    break
  }

  divided = page.map(cells => Braille { lines: cells.lines.map(line => divide_words(line, width)) })
  expect school.submit(number, as_passages(divided)).status() == 200
}

fn divide_words(line: [Cell], width: Int) -> List<Cell> {
  var divided = List<Cell>(), word_size = 0
  for cell in line {
    word_size = if cell == blank { 0 } else { word_size + 1 }
    if word_size > width {
      divided.push(blank)
      word_size = 1
    }

    divided.push(cell)
  }

  divided
}

fn as_passages(page: DrawnPage) -> List<Text> {
  page.map(cells => passage(cells.lines.map(line => as_print(line)).join(" "), cells.text()))
}

// Returns each sheet's lines in Braille ASCII, and expects the same cells in Unicode.
fn fetch_sheets(school: School, path: Str) -> List<List<Text>> {
  sheets = split_file(school.fetch("/{path}").body)
  patterns = split_file(school.fetch("/{path}?encoding=unicode").body)
  expect sheets == patterns.map(sheet => sheet.map(line => to_ascii(brailled(line).lines[0])))
  sheets
}

fn split_file(file: Str) -> List<List<Text>> {
  sheet_end = "\r\n\u{c}"
  expect file.ends_with(sheet_end)
  file.trim_suffix(sheet_end)
    .split_text(sheet_end)
    .map(sheet => sheet.split_text("\r\n").map(line => Text(line)))
}

data Row { text: Text, is_at_top: Bool }

// Checks each sheet's shape and footer, and adds its other lines, but for the blank ones.
fn add_rows(edit rows: Deque<Row>, sheets: [List<Text>], format: Format, volume: Str) {
  for at, sheet in sheets {
    expect sheet.size == format.lines_per_sheet
    expect sheet.last() == volume + numeral(at + 1).pad_start(format.cells_per_line - volume.size)
    for line, text in sheet[..sheet.size - 1] {
      expect text.size <= format.cells_per_line
      if not text.is_blank() { rows.push_back(Row { text, is_at_top: line == 0 }) }
    }
  }
}

// Takes the chapter's rows from the front.
fn expect_chapter(edit rows: Deque<Row>, chapter: DrawnChapter, first: Int, format: Format) {
  width = format.cells_per_line
  for offset, page in chapter {
    heading = rows.pop_front() else panic("a page is missing")
    expect heading.text == numeral(first + offset).pad_start(width, '-')
    expect offset > 0 or heading.is_at_top

    for line in page.flat_map(cells => cells.lines) {
      // Words end just where the transcriber ended them, and two lines never share a row.
      expected = line
        .split_where(cell => cell == blank)
        .flat_map(word => word.chunks(width).map(cells => to_ascii(cells)))
      var felt = List<Text>()
      while felt.size < expected.size {
        row = rows.pop_front() else panic("a line is missing")
        for word in row.text.words() { felt.push(word) }
      }

      expect felt == expected
    }
  }
}
