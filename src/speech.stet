// Puts cells, print and mismatches into words that can be read aloud. Screen readers skip braille
// patterns and most punctuation, and say "Cat" as they do "cat", so all of those are spelled out.
import unicode
import ./braille { blank, Cell, cell_of, Sequence }
import ./compare { Mismatch }

fn say_cell(cell: Cell) -> Text {
  if cell == blank { return "blank cell" }
  var dots = List<Text>()
  for dot in 1..=6 {
    if (cell >> (dot - 1)) % 2 == 1 { dots.push("{dot}") }
  }

  if dots.size == 1 { "dot {dots[0]}" } else { "dots {dots.join(" ")}" }
}

fn say_cells(sequence: Sequence) -> Text {
  sequence.cells.map(cell => say_cell(cell)).join(", then ")
}

table sign_name(sign: Char) -> Str? {
  '.'        => "full stop"
  ','        => "comma"
  ';'        => "semicolon"
  ':'        => "colon"
  '?'        => "question mark"
  '!'        => "exclamation mark"
  '।'        => "danda"
  '॥'        => "double danda"
  '\''       => "apostrophe"
  '"'        => "straight quote"
  '\u{2018}' => "opening single quote"
  '\u{2019}' => "closing single quote"
  '\u{201c}' => "opening double quote"
  '\u{201d}' => "closing double quote"
  '-'        => "hyphen"
  '\u{2013}' => "en dash"
  '\u{2014}' => "em dash"
  '…'        => "ellipsis"
  '('        => "opening bracket"
  ')'        => "closing bracket"
  '['        => "opening square bracket"
  ']'        => "closing square bracket"
  '/'        => "slash"
  '_'        => "underscore"
  '*'        => "asterisk"
  '&'        => "ampersand"
  '+'        => "plus sign"
  '\u{2212}' => "minus sign"
  '×'        => "multiplication sign"
  '÷'        => "division sign"
  '='        => "equals sign"
  '<'        => "less than sign"
  '>'        => "greater than sign"
  '%'        => "percent sign"
  '°'        => "degree sign"
  '₹'        => "rupee sign"
  else       => none
}

fn is_mark(letter: Char) -> Bool { unicode.category(letter) is :nonspacing_mark | :spacing_mark }

fn is_pronounced(letter: Char) -> Bool {
  (unicode.is_letter(letter) or unicode.is_digit(letter) or is_mark(letter))
    and not unicode.is_default_ignorable(letter)
}

fn say_code(character: Char) -> Text { "symbol number {Int(character)}" }

fn say_sign(sign: Char) -> Text {
  if cell_of(sign) is some(cell) { return "braille {say_cell(cell)}" }
  if sign_name(sign) is some(name) { name } else { say_code(sign) }
}

// `:written` is said as it stands, and has no white space.
type Phrase = written(Text) | sign(Char)

// Picks out each character that wouldn't be heard. A pause is heard only after part of its word,
// and a vowel sign only after a letter.
fn into_phrases(text: Str, is_pause: fn(Char) -> Bool) -> List<Phrase> {
  var phrases = List<Phrase>()
  for word in unicode.words(text) {
    var has_begun = false, follows_letter = false
    for letter in word.chars {
      if unicode.is_default_ignorable(letter) { continue }
      is_heard = is_pronounced(letter) and (follows_letter or not is_mark(letter))
      if not is_heard and not (has_begun and is_pause(letter)) {
        phrases.push(:sign(letter))
      } else if has_begun and edit phrases.last() is some(:written(run)) {
        run.push_char(letter)
      } else {
        phrases.push(:written("{letter}"))
      }

      has_begun = has_begun or not is_pause(letter)
      follows_letter = is_heard
    }
  }

  phrases
}

fn is_break(letter: Char) -> Bool { letter is '.' | ',' | ';' | ':' | '?' | '!' | '।' }

fn spell_out(text: Str, is_pause: fn(Char) -> Bool) -> Text {
  var spoken = "", follows_number = false
  for phrase in into_phrases(text, is_pause) {
    words = match phrase {
      :written(run) => run
      :sign(sign) => say_sign(sign)
    }

    // Without a comma, "dots 1 2" and then "for" would be heard as dots 1 2 4.
    if follows_number and not words.char_list().all(is_break) { spoken.push(',') }
    if not spoken.is_empty() { spoken.push(' ') }
    spoken.add(words)
    follows_number = phrase is :sign(_) and words[words.size - 1].is_digit()
  }

  spoken
}

// For a book's own text, in which every sign matters.
fn say_print(text: Str) -> Text { spell_out(text, _ => false) }

// For a title or a note, whose punctuation is mostly there to pace the voice.
pub fn say_prose(text: Str) -> Text {
  spell_out(text, letter => is_break(letter) or letter is '\'' | '\u{2019}' | '-')
}

// A vowel sign may be silent when it stands alone, and an italic or a wide letter may be said as
// the plain one is, so those get their Unicode numbers too.
fn say_character(character: Char?) -> Text {
  letter = character else return "nothing"
  if not is_pronounced(letter) { return say_sign(letter) }
  if is_mark(letter) { return "the sign {letter}, {say_code(letter)}" }
  is_plain = unicode.nfkc("{letter}") == "{letter}"
  if is_plain { say_letter(letter) } else { "{say_letter(letter)}, {say_code(letter)}" }
}

fn say_letter(letter: Char) -> Text {
  script = unicode.script(letter)
  is_usual = script is :latin | :common
  script_name = script.name.replace("_", " ")
  if unicode.is_upper(letter) {
    return if is_usual { "capital {letter}" } else { "the {script_name} capital {letter}" }
  }

  kind = if unicode.is_digit(letter) { "digit" } else { "letter" }
  if is_usual { "the {kind} {letter}" } else { "the {script_name} {kind} {letter}" }
}

// Two spellings often sound alike, so this says where they part.
fn say_difference(print: Str, reads: Str) -> Text {
  (printed, read_back) = (print.char_list(), reads.char_list())
  var at: Size = 0
  while at < printed.size and printed.get(at) == read_back.get(at) { at += 1 }
  "At character {at + 1}, the print has {say_character(printed.get(at))}, "
    + "and the braille has {say_character(read_back.get(at))}."
}

pub fn say_mismatch(mismatch: Mismatch) -> Text {
  word = "Braille word {mismatch.word + 1}"
  match mismatch.problem {
    :unknown_cells(cells, unknown, print) => {
      runs = unknown.map(run => say_cells(run)).join(". Also missing: ")
      expected = print.map(text => say_print(text)) else "no word there"
      "{word} has cells that are missing from the symbol table: {runs}. "
        + "The whole word is {say_cells(cells)}. The print has: {expected}."
    }
    :different_word(cells, reads, print) => {
      "{word} reads: {say_print(reads)}. The print has: {say_print(print)}. "
        + "{say_difference(print, reads)} The cells are {say_cells(cells)}."
    }
    :extra_word(cells, reads) => {
      "{word} is not in the print. It reads: {say_print(reads)}. The cells are {say_cells(cells)}."
    }
    :missing_words(words) => {
      place: Text = if mismatch.word == 0 {
        "At the start"
      } else {
        "After braille word {mismatch.word}"
      }

      "{place}, the braille leaves out: {say_print(words.join(" "))}."
    }
  }
}
