// What a listener needs of any text, and texts that might not meet it. None of this uses
// speech.stet.
import unicode

fn is_heard(letter: Char) -> Bool {
  label = unicode.category(letter).label
  (label.starts_with("L") or label == "Nd") and not unicode.is_default_ignorable(letter)
}

fn is_accent(letter: Char) -> Bool {
  unicode.category(letter).label is "Mn" | "Mc" and not unicode.is_default_ignorable(letter)
}

fn is_stop(letter: Char) -> Bool { letter is '.' | '?' | '!' | '।' }

fn is_pause(letter: Char) -> Bool {
  is_stop(letter) or letter is ' ' | ',' | ';' | ':' | '-' | '\'' | '\u{2019}'
}

// Whether it has only letters, digits and pauses. A vowel sign needs a letter to be heard with, or
// else its number.
pub fn is_speakable(text: Str) -> Bool {
  letters = text.char_list()
  every at, letter in letters {
    if is_accent(letter) {
      (at > 0 and not is_pause(letters[at - 1]))
        or text.contains("{letter}, symbol number {Int(letter)}")
    } else {
      is_heard(letter) or is_pause(letter)
    }
  }
}

pub fn expect_speakable_report(report: Str) {
  expect report.ends_with("\n")
  for line in report.trim_suffix("\n").split('\n') {
    letters = line.char_list()
    expect is_speakable(line)
    expect letters.any(letter => is_heard(letter)) and is_stop(letters[letters.size - 1])

    // What's announced isn't followed by silence.
    for lead in ["says: ", "reads: ", "has: ", "leaves out: "] {
      if line.cut_text(lead).1 is some(rest) {
        expect rest.char_list().any(letter => is_heard(letter)) and not rest.starts_with(". ")
      }
    }
  }
}

pub table Awkward | text: Str {
  word            | "cat"
  hindi_word      | "नदियाँ"
  vowel_sign      | "\u{940}"
  space           | " "
  no_break_space  | "\u{a0}"
  line_break      | "\r\n"
  full_stop       | "."
  comma           | ","
  question_mark   | "?"
  markup          | "<b>*"
  pattern         | "⠮"
  blank_pattern   | "\u{2800}"
  joiner          | "\u{200d}"
  emoji           | "\u{2714}\u{fe0f}"
  control         | "\u{1b}"
}

pub type Piece = awkward(Awkward) | other(Char)
pub type Drawn = List<Piece> where it.size <= 8

pub fn text_of(drawn: Drawn) -> Text {
  var text = ""
  for piece in drawn {
    match piece {
      :awkward(awkward) => text.add(awkward.text)
      :other(letter) => text.push_char(letter)
    }
  }

  text
}
