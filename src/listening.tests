// What a listener needs of any text, and texts that might not meet it. None of this uses
// speech.stet.
import unicode

fn is_heard(letter: Char) -> Bool {
  label = unicode.category(letter).label
  (label.starts_with("L") or label == "Nd") and not unicode.is_default_ignorable(letter)
}

fn is_accent(letter: Char) -> Bool {
  unicode.category(letter).label is "Mn" | "Mc" and not unicode.is_default_ignorable(letter)
}

fn is_stop(letter: Char) -> Bool { letter is '.' | '?' | '!' | '।' }

fn is_break(letter: Char) -> Bool { is_stop(letter) or letter is ',' | ';' | ':' }

fn is_pause(letter: Char) -> Bool { is_break(letter) or letter is ' ' | '-' | '\'' | '\u{2019}' }

// Whether a pause or the end of the text follows each cell's dots, and each symbol's number.
// Otherwise a digit, or a word such as "to" or "for", would be heard as one more.
fn ends_its_numbers(text: Str) -> Bool {
  words = text.words().list()
  for at, word in words {
    if word is not "dot" | "dots" | "number" { continue }
    var end = at + 1
    while words.get(end)?.to_u64() is not none { end += 1 }
    if end == at + 1 { continue }
    if word != "dots" and end > at + 2 { return false }

    next = words.get(end) else continue
    before_pause = unicode.split_suffix_where(next, letter => is_break(letter)).0
    is_last_dot = word == "dots" and before_pause.size == 1 and before_pause[0].is_digit()
    if not before_pause.is_empty() and not is_last_dot { return false }
  }

  true
}

// Whether it has only letters, digits and pauses, and no number runs on. A vowel sign needs a
// letter to be heard with, or else its number.
pub fn is_speakable(text: Str) -> Bool {
  letters = text.char_list()
  ends_its_numbers(text) and every at, letter in letters {
    if is_accent(letter) {
      (at > 0 and not is_pause(letters[at - 1]))
        or text.contains("{letter}, symbol number {Int(letter)}")
    } else {
      is_heard(letter) or is_pause(letter)
    }
  }
}

pub fn expect_speakable_report(report: Str) {
  expect report.ends_with("\n")
  for line in report.trim_suffix("\n").split('\n') {
    letters = line.char_list()
    expect is_speakable(line)
    expect letters.any(letter => is_heard(letter)) and is_stop(letters[letters.size - 1])

    // What's announced isn't followed by silence.
    for lead in ["says: ", "reads: ", "has: ", "leaves out: "] {
      if line.cut_text(lead).1 is some(rest) {
        expect rest.char_list().any(letter => is_heard(letter)) and not rest.starts_with(". ")
      }
    }
  }
}

pub table Awkward | text: Str {
  word            | "cat"
  hindi_word      | "नदियाँ"
  vowel_sign      | "\u{940}"
  space           | " "
  no_break_space  | "\u{a0}"
  line_break      | "\r\n"
  full_stop       | "."
  comma           | ","
  question_mark   | "?"
  markup          | "<b>*"
  pattern         | "⠮"
  blank_pattern   | "\u{2800}"
  joiner          | "\u{200d}"
  emoji           | "\u{2714}\u{fe0f}"
  control         | "\u{1b}"
}

pub type Piece = awkward(Awkward) | other(Char)
pub type Drawn = List<Piece> where it.size <= 8

pub fn text_of(drawn: Drawn) -> Text {
  var text = ""
  for piece in drawn {
    match piece {
      :awkward(awkward) => text.add(awkward.text)
      :other(letter) => text.push_char(letter)
    }
  }

  text
}
