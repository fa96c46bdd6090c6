// The school's symbol tables, and how braille is read back through one.
import json { Json }
import ./braille { Cell, Sequence }
import ./print

const max_symbol_cells = 16

// A name that a table gives to a class of its symbols, such as "consonant" or "digit".
pub type Kind = Text where 1 <= it.size <= 64

// What the first symbol of a word comes after.
const start_of_word = "start"

// Every symbol stands for some print. A sign such as the number sign is listed together with the
// cell that follows it, so that a stray one is unknown and can't pass as nothing.
pub type Meaning = Text where is_meaning(it), "must have 1 to 64 visible characters, and no space"

fn is_meaning(text: Str) -> Bool {
  text.char_count() <= 64
    and not print.normalize(text).is_empty()
    and not text.char_list().any(letter => letter.is_space())
}

// If `after` lists any kinds, the symbol applies only straight after one of those. That's how the
// same cell is a vowel or a vowel sign in Bharati braille, and a letter or a digit in any code.
pub data Symbol { braille: Sequence, print: Meaning, kind: Kind = "other", after: List<Kind> = [] }
  where braille.cells.size <= max_symbol_cells and after.size <= 16,
    "may have up to 16 cells, and come after up to 16 kinds"

pub Symbol is Json

pub type TableName = Text
  where 1 <= it.size <= 64 and it.bytes.all(byte => byte is 'a'..='z' | '0'..='9' | '-'),
    "must have 1 to 64 small letters, digits and hyphens"

// `version` goes up whenever the symbols change.
pub data SymbolTable { version: Int, symbols: List<Symbol> }

// Returns the position of the first symbol that applies to the same cells in the same place as an
// earlier one, so that the table wouldn't say which to read.
pub fn find_clash(symbols: [Symbol]) -> Size? {
  var seen = Set<(List<Cell>, Text)>()
  for at, symbol in symbols {
    places: List<Text> = if symbol.after.is_empty() {
      [""]
    } else {
      Set.of(symbol.after).map(kind => Text(kind))
    }

    for place in places {
      if not seen.add((copy symbol.braille.cells, place)) { return at }
    }
  }

  none
}

// A table that's been indexed for reading.
pub type Reader { pub readonly symbols: List<Symbol>, positions: Map<List<Cell>, List<Size>> }
  claim every cells, found in @positions {
    every at in found { at < @symbols.size and @symbols[at].braille.cells == cells }
  }

  claim every at, symbol in @symbols {
    @positions.get(symbol.braille.cells) is some(found) and found.has(at)
  }

  claim every _, found in @positions {
    every later in 0..found.size {
      every earlier in 0..later { found[earlier] < found[later] }
    }
  }

pub fn Reader.new(symbols: [Symbol]) -> Reader {
  claim result.symbols == symbols

  var positions = Map<List<Cell>, List<Size>>()
  for at, symbol in symbols {
    invariant every _, found in positions {
      every earlier in found { earlier < at }
    }

    positions.get_or_insert(symbol.braille.cells, []).push(at)
  }

  Reader { symbols, positions }
}

spec fn may_follow(symbol: Symbol, previous: Str?) -> Bool {
  symbol.after.is_empty() or any kind in symbol.after { previous == kind[..] }
}

// Whether `cells` begin with this symbol, and its table allows it after the kind `previous`.
spec fn applies(symbol: Symbol, cells: [Cell], previous: Str?) -> Bool {
  size = symbol.braille.cells.size
  size <= cells.size and cells[..size] == symbol.braille.cells and may_follow(symbol, previous)
}

// The longest symbol wins, and then one that names the previous kind.
spec fn rank(symbol: Symbol) -> Int {
  2 * symbol.braille.cells.size + if symbol.after.is_empty() { 0 } else { 1 }
}

// Only symbols that clash can tie, and then the first is read.
spec fn wins(symbols: [Symbol], at: Int, cells: [Cell], previous: Str?) -> Bool {
  0 <= at < symbols.size
    and applies(symbols[at], cells, previous)
    and every other, rival in symbols {
      if applies(rival, cells, previous) {
        rank(rival) < rank(symbols[at]) or (rank(rival) == rank(symbols[at]) and at <= other)
      }
    }
}

// The print that the table gives these cells, or none if reading comes to a place where no symbol
// applies.
spec fn spelling(symbols: [Symbol], cells: [Cell], previous: Str?) -> [u8]? {
  decreases cells.size

  if cells.is_empty() { return [] }
  at = try range_list(0, symbols.size).find_where(at => wins(symbols, at, cells, previous))
  symbol = symbols[at]
  symbol.print.bytes + try spelling(symbols, cells[symbol.braille.cells.size..], symbol.kind)
}

pub spec fn is_in_table(symbols: [Symbol], word: [Cell]) -> Bool {
  spelling(symbols, word, start_of_word) is not none
}

pub spec fn reads_as(symbols: [Symbol], word: Sequence, text: Text) -> Bool {
  any spelled: Text {
    spelling(symbols, word.cells, start_of_word) == spelled.bytes
      and print.normalize(spelled) == text
  }
}

fn Reader.find_symbol(self, cells: [Cell], previous: Str?) -> Size? {
  claim if result is some(at) {
    wins(@symbols, at, cells, previous)
  } else {
    every symbol in @symbols { not applies(symbol, cells, previous) }
  }

  for size in reverse 1..min(cells.size, max_symbol_cells) + 1 {
    invariant every symbol in @symbols {
      if applies(symbol, cells, previous) { symbol.braille.cells.size < size }
    }

    if @find_exactly(cells[..size], previous) is some(at) { return at }
  }

  none
}

// Chooses among the symbols that have just these cells.
fn Reader.find_exactly(self, cells: [Cell], previous: Str?) -> Size? {
  claim if result is some(at) {
    at < @symbols.size
      and @symbols[at].braille.cells == cells
      and may_follow(@symbols[at], previous)
  }

  claim every other, rival in @symbols {
    if rival.braille.cells == cells and may_follow(rival, previous) {
      result is some(at)
        and (rank(rival) < rank(@symbols[at])
          or (rank(rival) == rank(@symbols[at]) and at <= other))
    }
  }

  candidates = try @positions.get(cells)
  for at in candidates {
    if @symbols[at].after.any(kind => previous == kind[..]) { return at }
  }

  for at in candidates {
    if @symbols[at].after.is_empty() { return at }
  }

  none
}

// A word with any unknown cells has no text at all, so it can never be taken for its print.
pub type Reading = text(Text) | unknown(List<Sequence>)

pub fn Reader.read(self, word: Sequence) -> Reading {
  claim (result is :text(_)) == is_in_table(@symbols, word.cells)
  claim if result is :text(reads) { reads_as(@symbols, word, reads) }

  var text = "", unknown = List<Sequence>(), rest = word.cells[..]
  var previous: Str? = start_of_word  // It's none after an unknown cell.
  while not rest.is_empty() {
    invariant if unknown.is_empty() and spelling(@symbols, rest, previous) is some(ending) {
      spelling(@symbols, word.cells, start_of_word) == text.bytes + ending
    } else {
      spelling(@symbols, word.cells, start_of_word) is none
    }

    if @find_symbol(rest, previous) is some(at) {
      proof winner_is_spelled(@symbols, at, rest, previous)
      symbol = @symbols[at]
      text.add(symbol.print)
      previous = symbol.kind
      rest = rest[symbol.braille.cells.size..]
    } else {
      if previous is none and edit unknown.last() is some(run) {
        run.cells.push(rest[0])
      } else {
        unknown.push(Sequence { cells: [rest[0]] })
      }

      previous = none
      rest = rest[1..]
    }
  }

  if unknown.is_empty() { :text(print.normalize(text)) } else { :unknown(unknown) }
}

proof fn winner_is_spelled(symbols: [Symbol], at: Int, cells: [Cell], previous: Str?) {
  require wins(symbols, at, cells, previous)
  claim if spelling(symbols, cells[symbols[at].braille.cells.size..], symbols[at].kind)
      is some(ending) {
    spelling(symbols, cells, previous) == symbols[at].print.bytes + ending
  } else {
    spelling(symbols, cells, previous) is none
  }

  find_at(range_list(0, symbols.size), other => wins(symbols, other, cells, previous), at)
}
