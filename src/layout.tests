import ./braille { Braille }
import ./samples { brailled, page_of }

fn wrapped(line: Str) -> List<Text> {
  wrap(brailled(line).lines[0], 20).map(row => braille.to_ascii(row))
}

expect wrapped("") == [""]
expect wrapped("  ⠉⠁⠞⠎ ⠁⠝⠙ ⠙⠕⠛⠎ ⠓⠁⠧⠑ ⠋⠥⠗ ") == ["  CATS AND DOGS HAVE", "FUR"]
expect wrapped("⠁".repeat(20) + "  ") == ["A".repeat(20)]
expect wrapped("⠃ " + "⠁".repeat(21)) == ["B", "A".repeat(20), "A"]

// A word that fits on a line isn't cut just because it's indented.
expect wrapped("  " + "⠁".repeat(19)) == ["", "A".repeat(19)]

test "wrapping loses no cell, and no line is too wide" (words: List<List<Cell>>, width: LineWidth) {
  line = words.flat_map(word => word + [blank])
  var kept = List<Cell>()
  for row in wrap(line, width) {
    expect row.size <= width
    kept.extend(row)
  }

  expect kept.filter(cell => cell != blank) == line.filter(cell => cell != blank)
}

// Pages that an older build saved may have such words.
test "a word is cut only if it's wider than a line, and then after each full line" (
  runs: List<(u8, Cell)>,
  width: LineWidth,
) {
  line = runs.flat_map(((size, cell)) => List.filled(Int(size), cell) + [blank])
  words = Braille { lines: [line] }.words()
  rows = Braille { lines: wrap(line, width).map(row => copy row) }
  expect rows.words().map(word => word.cells)
    == words.flat_map(word => word.cells.chunks(width).map(cells => copy cells))
}

test "print pages run on, under their own numbers, and each sheet ends with its number" {
  var sheets = Sheets(Format { cells_per_line: 20, lines_per_sheet: 10 }, :brf, 2)
  sheets.add_page(9, page_of("⠉⠁⠞\n\n⠙⠕⠛"))
  sheets.add_page(10, Page {})
  sheets.add_page(11, page_of("⠁\n⠃\n⠉\n⠙"))
  first = [
    "------------------#I",
    "CAT",
    "",
    "DOG",
    "-----------------#AJ",
    "-----------------#AA",
    "A",
    "B",
    "C",
    "#B                #A",
  ]
  second = ["D", "", "", "", "", "", "", "", "", "#B                #B"]
  expect sheets.finish() == "{first.join("\r\n")}\r\n\u{c}{second.join("\r\n")}\r\n\u{c}"
}

expect braille.to_ascii(number_cells(1234567890)) == "#ABCDEFGHIJ"
