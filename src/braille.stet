// Six-dot braille. In requests and replies it's text in Unicode's braille patterns.

// Dot 1 is the lowest bit, as in Unicode.
pub type Cell = u8 where it < 64

pub const blank: Cell = 0

const first_pattern = 0x2800

pub fn cell_of(pattern: Char) -> Cell? { Cell.of(try u8.of(Int(pattern) - first_pattern)) }

// U+2800 and the 63 patterns after it, in UTF-8.
pub spec fn unicode_bytes(cells: [Cell]) -> [u8] {
  cells.flat_map(cell => [0xe2, 0xa0, u8(0x80 + cell)])
}

pub fn to_unicode(cells: [Cell]) -> Text {
  claim result.bytes == unicode_bytes(cells)

  var text = ""
  for cell in cells {
    text.push_char(Char.of(first_pattern + u32(cell)) else panic("every cell has a pattern"))
  }

  text
}

// Braille ASCII, in the order of the cells' values.
const ascii = ` A1B'K2L@CIF/MSP"E3H9O6R^DJG>NTQ,*5<-U8V.%[$+X!&;:4\0Z7(_?W]#Y)=`

pub spec fn ascii_bytes(cells: [Cell]) -> [u8] { cells.map(cell => ascii[cell]) }

pub fn to_ascii(cells: [Cell]) -> Text {
  claim result.bytes == ascii_bytes(cells)

  var text = ""
  for cell in cells { text.push_char(Char(ascii[cell])) }
  text
}

// One or more cells, with no blank among them.
pub data Sequence { cells: List<Cell> } where not cells.is_empty() and not cells.has(blank)

pub Sequence is Shown {
  fn text(self) -> Text { to_unicode(@cells) }
}

pub Sequence is FromText {
  misfit = "must be one or more six-dot Unicode braille cells, with no blank"

  fn read(text: Str) -> Sequence? {
    cells = try read_line(text)
    if cells.is_empty() or cells.has(blank) { none } else { Sequence { cells } }
  }
}

// Braille as a transcriber wrote it, with their indents and line breaks.
pub data Braille { lines: List<List<Cell>> }

pub Braille is Shown {
  fn text(self) -> Text { @lines.map(line => to_unicode(line)).join("\n") }
}

pub Braille is FromText {
  misfit = "must have only six-dot Unicode braille cells, spaces and line breaks"

  fn read(text: Str) -> Braille? {
    var lines = List<List<Cell>>()
    for line in text.split('\n') { lines.push(try read_line(line.trim_suffix("\r"))) }
    Braille { lines }
  }
}

fn read_line(line: Str) -> List<Cell>? {
  var cells = List<Cell>()
  for pattern in line.chars {
    cells.push(if pattern == ' ' { blank } else { try cell_of(pattern) })
  }

  cells
}

// The cells that a finger can feel.
pub spec fn dotted(cells: [Cell]) -> [Cell] { cells.filter(cell => cell != blank) }

// A word ends at a blank cell, or at the end of its line, and nowhere else.
pub spec fn words_in(lines: [List<Cell>]) -> [List<Cell>] {
  lines.flat_map(
    line => line.split_where(cell => cell == blank).filter(cells => not cells.is_empty())
  )
}

pub fn Braille.words(self) -> List<Sequence> {
  claim result.map(word => word.cells) == words_in(@lines)

  var words = List<Sequence>()
  for line in @lines {
    for cells in line.split_where(cell => cell == blank) {
      if not cells.is_empty() { words.push(Sequence { cells }) }
    }
  }

  words
}

// No cell that has a dot escapes the comparison.
pub proof fn words_have_every_cell(lines: [List<Cell>]) {
  claim words_in(lines).flat_map(cells => cells) == lines.flat_map(line => dotted(line))

  if lines.last() is some(line) {
    words_have_every_cell(lines[..lines.size - 1])
    splitting_drops_only_blanks(line)
    filter_flat_map(
      line.split_where(cell => cell == blank),
      cells => not cells.is_empty(),
      cells => cells,
    )
  }
}

proof fn splitting_drops_only_blanks(line: [Cell]) {
  decreases line.size
  claim line.split_where(cell => cell == blank).flat_map(cells => cells) == dotted(line)

  if line.find_where(cell => cell == blank) is some(end) {
    splitting_drops_only_blanks(line[end + 1..])
    filter_all(line[..end], cell => cell != blank)
  }
}
