// The school's symbol tables, and how braille is read back through one.
import json { Json }
import ./braille { Cell, Sequence }
import ./print

const max_symbol_cells = 16

// A name that a table gives to a class of its symbols, such as "consonant" or "digit".
pub type Kind = Text where 1 <= it.size <= 64

// What the first symbol of a word comes after.
const start_of_word = "start"

// Every symbol stands for some print. A sign such as the number sign is listed together with the
// cell that follows it, so that a stray one is unknown and can't pass as nothing.
pub type Meaning = Text where is_meaning(it), "must have 1 to 64 visible characters, and no space"

fn is_meaning(text: Str) -> Bool {
  text.char_count() <= 64
    and not print.normalize(text).is_empty()
    and not text.char_list().any(letter => letter.is_space())
}

// If `after` lists any kinds, the symbol applies only straight after one of those. That's how the
// same cell is a vowel or a vowel sign in Bharati braille, and a letter or a digit in any code.
pub data Symbol { braille: Sequence, print: Meaning, kind: Kind = "other", after: List<Kind> = [] }
  where braille.cells.size <= max_symbol_cells and after.size <= 16,
    "may have up to 16 cells, and come after up to 16 kinds"

pub Symbol is Json

pub type TableName = Text
  where 1 <= it.size <= 64 and it.bytes.all(byte => byte is 'a'..='z' | '0'..='9' | '-'),
    "must have 1 to 64 small letters, digits and hyphens"

// `version` goes up whenever the symbols change.
pub data SymbolTable { version: Int, symbols: List<Symbol> }

// Returns the position of the first symbol that applies to the same cells in the same place as an
// earlier one, so that the table wouldn't say which to read.
pub fn find_clash(symbols: [Symbol]) -> Size? {
  var seen = Set<(List<Cell>, Text)>()
  for at, symbol in symbols {
    places: List<Text> = if symbol.after.is_empty() {
      [""]
    } else {
      Set.of(symbol.after).map(kind => Text(kind))
    }

    for place in places {
      if not seen.add((copy symbol.braille.cells, place)) { return at }
    }
  }

  none
}

// A table that's been indexed for reading.
pub type Reader { pub readonly symbols: List<Symbol>, positions: Map<List<Cell>, List<Size>> }
  claim every cells, found in @positions {
    every at in found { at < @symbols.size and @symbols[at].braille.cells == cells }
  }

pub fn Reader.new(symbols: [Symbol]) -> Reader {
  claim result.symbols == symbols

  var positions = Map<List<Cell>, List<Size>>()
  for at, symbol in symbols { positions.get_or_insert(symbol.braille.cells, []).push(at) }
  Reader { symbols, positions }
}

// Finds the symbol that `cells` begin with. The longest wins, and among those with the same cells,
// one that names the previous kind wins over one that applies anywhere.
fn Reader.find_symbol(self, cells: [Cell], previous: Str?) -> Size? {
  claim if result is some(at) { at < @symbols.size and begins_with(cells, @symbols[at]) }

  for size in reverse 1..=min(cells.size, max_symbol_cells) {
    candidates = @positions.get(cells[..size]) else continue
    for at in candidates {
      if @symbols[at].after.any(kind => previous == kind[..]) { return at }
    }

    for at in candidates {
      if @symbols[at].after.is_empty() { return at }
    }
  }

  none
}

spec fn begins_with(cells: [Cell], symbol: Symbol) -> Bool {
  size = symbol.braille.cells.size
  size <= cells.size and cells[..size] == symbol.braille.cells
}

// Whether `cells` are nothing but symbols of the table, end to end.
pub spec fn is_in_table(symbols: [Symbol], cells: [Cell]) -> Bool {
  cells.is_empty() or any symbol in symbols {
    begins_with(cells, symbol) and is_in_table(symbols, cells[symbol.braille.cells.size..])
  }
}

// A word with any unknown cells has no text at all, so it can never be taken for its print.
pub type Reading = text(Text) | unknown(List<Sequence>)

pub fn Reader.read(self, word: Sequence) -> Reading {
  claim if not is_in_table(@symbols, word.cells) { result is :unknown(_) }

  var text = "", unknown = List<Sequence>(), rest = word.cells[..]
  var previous: Str? = start_of_word  // It's none after an unknown cell.
  while not rest.is_empty() {
    invariant if unknown.is_empty() and is_in_table(@symbols, rest) {
      is_in_table(@symbols, word.cells)
    }

    if @find_symbol(rest, previous) is some(at) {
      symbol = @symbols[at]
      text.add(symbol.print)
      previous = symbol.kind
      rest = rest[symbol.braille.cells.size..]
    } else {
      if previous is none and edit unknown.last() is some(run) {
        run.cells.push(rest[0])
      } else {
        unknown.push(Sequence { cells: [rest[0]] })
      }

      previous = none
      rest = rest[1..]
    }
  }

  if unknown.is_empty() { :text(print.normalize(text)) } else { :unknown(unknown) }
}
