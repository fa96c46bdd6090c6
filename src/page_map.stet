// Which passage and word each embossed line of a print page has. A line's offset is how many lines
// it is below the page's rule.
import ./braille { blank, Braille, Cell }
import ./layout { LineWidth }
import ./page { Page }
import ./page_range { PageNumber }

// `passage` is an index, and so is `word`, for the passage's first word that's on the line, even in
// part. An empty line has no word, and a page's rule has no passage either.
pub data Line { cells: List<Cell>, passage: Size?, word: Size? }

pub type PageMap { pub readonly lines: List<Line> }

pub fn PageMap.new(number: PageNumber, page: Page, width: LineWidth) -> PageMap {
  rule = Line { cells: layout.page_heading(number, width), passage: none, word: none }
  var map = PageMap { lines: [rule] }
  for at, passage in page.passages { map.add_passage(at, passage.transcript.braille, width) }
  map
}

// Wrapping keeps every dotted cell, so counting those finds each word, even one that was cut.
fn PageMap.add_passage(edit self, passage: Size, braille: Braille, width: LineWidth) {
  words = braille.words()
  var begun: Size = 0, carried_cells = 0
  for cells in braille.lines.flat_map(line => layout.wrap(line, width)) {
    first_word = if carried_cells > 0 { begun - 1 } else { begun }
    carried_cells -= cells.count(cell => cell != blank)
    while carried_cells < 0 {
      carried_cells += words[begun].cells.size
      begun += 1
    }

    @lines.push(Line { cells, passage, word: if cells.is_empty() { none } else { first_word } })
  }
}
