// Which passage and word each embossed line of a print page has. A line's offset is how many lines
// it is below the page's rule.
import ./braille { blank, Braille, Cell }
import ./compare { Mismatch }
import ./correction { Mark }
import ./layout { LineWidth }
import ./page { Page }
import ./page_range { PageNumber }
import ./specs/wrapping { all_rows_of }

// `passage` is an index, and so is `word`, for the passage's first word that's on the line, even in
// part. An empty line has no word, and a page's rule has no passage either.
pub data Line { cells: List<Cell>, passage: Size?, word: Size? }

// The offsets of the lines on which a passage begins, and each of its words.
data Starts { passage: Size, words: List<Size> = [] }

pub type PageMap { pub readonly lines: List<Line>, starts: List<Starts> = [] }

pub fn PageMap.new(number: PageNumber, page: Page, width: LineWidth) -> PageMap {
  claim result.lines.map(line => line.cells)
    == [layout.page_heading(number, width)] + all_rows_of(page.braille_lines(), width)

  rule = Line { cells: layout.page_heading(number, width), passage: none, word: none }
  var map = PageMap { lines: [rule] }
  for at, passage in page.passages { map.add_passage(at, passage.transcript.braille, width) }
  map
}

// Wrapping keeps every dotted cell, so counting those finds each word, even one that was cut.
fn PageMap.add_passage(edit self, passage: Size, braille: Braille, width: LineWidth) {
  claim @lines.map(line => line.cells)
    == (old @lines).map(line => line.cells) + all_rows_of(braille.lines, width)

  words = braille.words()
  var starts = Starts { passage: @lines.size }, carried_cells = 0
  for cells in braille.lines.flat_map(line => layout.wrap(line, width)) {
    first_word = if carried_cells > 0 { starts.words.size - 1 } else { starts.words.size }
    carried_cells -= cells.count(cell => cell != blank)
    while carried_cells < 0 {
      carried_cells += words[starts.words.size].cells.size
      starts.words.push(@lines.size)
    }

    @lines.push(Line { cells, passage, word: if cells.is_empty() { none } else { first_word } })
  }

  @starts.push(starts)
}

// Missing words go with the braille word before them, or else on their passage's first line.
pub fn PageMap.offset_of_finding(self, passage: Size, mismatch: Mismatch) -> Size {
  starts = @starts[passage]
  if mismatch.problem is not :missing_words(_) { return starts.words[mismatch.word] }
  if mismatch.word == 0 { starts.passage } else { starts.words[mismatch.word - 1] }
}

// An edit may have left the page too short for the line that was marked.
pub fn PageMap.offset_of_mark(self, mark: Mark) -> Size { min(mark.offset, @lines.size - 1) }
