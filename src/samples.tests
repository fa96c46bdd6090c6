// The sample tables, and helpers for writing braille in tests.
import json { Json }
import ./braille { Braille, Sequence }
import ./page { Page, Passage, Transcript }
import ./symbols { Reader, Symbol }

pub const english_table: Str = embed "../tables/english.json"
pub const hindi_table: Str = embed "../tables/hindi.json"

data TableFile is Json { symbols: List<Symbol> }

pub fn symbols_in(table: Str) -> List<Symbol> { json.decode<TableFile>(table).symbols }
pub fn english() -> Reader { Reader(symbols_in(english_table)) }
pub fn hindi() -> Reader { Reader(symbols_in(hindi_table)) }

pub fn sequence(text: Str) -> Sequence { Sequence.read(text) else panic("it isn't a sequence") }
pub fn brailled(text: Str) -> Braille { Braille.read(text) else panic("it isn't braille") }

// A number as it's embossed, in Braille ASCII.
pub fn numeral(number: Int) -> Text {
  "#" + "{number}".bytes.map(digit => "{Char("JABCDEFGHI"[digit - '0'])}").join("")
}

// A page with one passage of text, and no findings.
pub fn page_of(cells: Str) -> Page {
  transcript = Transcript { kind: :text, print: "", braille: brailled(cells), table: "english" }
  Page {
    revision: 1,
    passages: [Passage { transcript, table_version: 1, findings: [], review: none }],
  }
}
