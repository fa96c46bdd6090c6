// Six-dot braille. In requests and replies it's text in Unicode's braille patterns.

// Dot 1 is the lowest bit, as in Unicode.
pub type Cell = u8 where it < 64

pub const blank: Cell = 0

const first_pattern = 0x2800

pub fn cell_of(pattern: Char) -> Cell? { Cell.of(try u8.of(Int(pattern) - first_pattern)) }

pub fn to_unicode(cells: [Cell]) -> Text {
  var text = ""
  for cell in cells {
    text.push_char(Char.of(first_pattern + u32(cell)) else panic("every cell has a pattern"))
  }

  text
}

// Braille ASCII, in the order of the cells' values.
const ascii = ` A1B'K2L@CIF/MSP"E3H9O6R^DJG>NTQ,*5<-U8V.%[$+X!&;:4\0Z7(_?W]#Y)=`

pub fn to_ascii(cells: [Cell]) -> Text {
  var text = ""
  for cell in cells { text.push_char(Char(ascii[cell])) }
  text
}

// One or more cells, with no blank among them.
pub data Sequence { cells: List<Cell> } where not cells.is_empty() and not cells.has(blank)

pub Sequence is Shown {
  fn text(self) -> Text { to_unicode(@cells) }
}

pub Sequence is FromText {
  misfit = "must be one or more six-dot Unicode braille cells, with no blank"

  fn read(text: Str) -> Sequence? {
    cells = try read_line(text)
    if cells.is_empty() or cells.has(blank) { none } else { Sequence { cells } }
  }
}

// Braille as a transcriber wrote it, with their indents and line breaks.
pub data Braille { lines: List<List<Cell>> }

pub Braille is Shown {
  fn text(self) -> Text { @lines.map(line => to_unicode(line)).join("\n") }
}

pub Braille is FromText {
  misfit = "must have only six-dot Unicode braille cells, spaces and line breaks"

  fn read(text: Str) -> Braille? {
    var lines = List<List<Cell>>()
    for line in text.split('\n') { lines.push(try read_line(line.trim_suffix("\r"))) }
    Braille { lines }
  }
}

fn read_line(line: Str) -> List<Cell>? {
  var cells = List<Cell>()
  for pattern in line.chars {
    cells.push(if pattern == ' ' { blank } else { try cell_of(pattern) })
  }

  cells
}

// A word ends at a blank cell, or at the end of its line.
pub fn Braille.words(self) -> List<Sequence> {
  var words = List<Sequence>()
  for line in @lines {
    for cells in line.split_where(cell => cell == blank) {
      if not cells.is_empty() { words.push(Sequence { cells }) }
    }
  }

  words
}
