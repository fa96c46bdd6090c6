import ./braille { Braille }
import ./listening { is_speakable }
import ./print as print_text
import ./samples { brailled, english, hindi }
import ./symbols { Reader }

fn heard(reader: Reader, text: Str, cells: Braille) -> List<Text> {
  compare.compare(reader, print_text.words(text), cells.words()).map(found => say_mismatch(found))
}

expect heard(english(), "Hi", brailled("⠓⠊")) == [
  "Braille word 1 reads: hi. The print has: Hi. "
    + "At character 1, the print has capital H, and the braille has the letter h. "
    + "The cells are dots 1 2 5, then dots 2 4.",
]

expect heard(english(), "a.", brailled("⠁")) == [
  "Braille word 1 reads: a. The print has: a full stop. "
    + "At character 2, the print has full stop, and the braille has nothing. The cells are dot 1.",
]

expect heard(english(), "a fork", brailled("⠁ ⠿⠅")) == [
  "Braille word 2 has cells that are missing from the symbol table: dots 1 2 3 4 5 6. "
    + "The whole word is dots 1 2 3 4 5 6, then dots 1 3. The print has: fork.",
]

expect heard(english(), "a √2", brailled("⠁"))
  == ["After braille word 1, the braille leaves out: symbol number 8730, 2."]

expect heard(english(), "", brailled("⠃"))
  == ["Braille word 1 is not in the print. It reads: b. The cells are dots 1 2."]

test "spellings that sound alike are told apart" {
  expect heard(hindi(), "की", brailled("⠅⠊"))[0]
    .contains("the print has the sign ी, symbol number 2368,")
  expect heard(hindi(), "१", brailled("⠼⠁"))[0]
    .contains("the devanagari digit १, and the braille has the digit 1.")
}

test "letters that look alike are told apart" {
  (text, cells, difference) = each(
    ("\u{410}", "⠠⠁", "the cyrillic capital \u{410}, and the braille has capital A."),
    ("𝑥", "⠭", "the letter 𝑥, symbol number 119909, and the braille has the letter x."),
  )
  expect heard(english(), text, brailled(cells))[0].contains(difference)
}

expect say_prose("Use ⠼,\n\tnot #.") == "Use braille dots 3 4 5 6 , not symbol number 35 ."

test "a cell's dots don't run into the word after them" {
  expect say_prose("Use ⠃ 3 times") == "Use braille dots 1 2, 3 times"
  expect say_prose("Use ⠃ for b") == "Use braille dots 1 2, for b"
}

test "a vowel sign or a pause that stands alone is named" {
  expect heard(hindi(), "", brailled("⠠"))
    == ["Braille word 1 is not in the print. It reads: symbol number 2307. The cells are dot 6."]
  expect say_prose("Add \u{940} to नदी.") == "Add symbol number 2368, to नदी."
  expect say_prose("Change , to ;") == "Change comma to semicolon"
  expect say_prose(".\u{940}") == "full stop symbol number 2368"
}

test "invisible characters are left out, and a blank cell isn't" {
  expect say_prose("\u{2714}\u{fe0f} क्\u{200d}षि \u{2800}")
    == "symbol number 10004, क्षि braille blank cell"
}

test "a finding has only letters, digits, spaces and pauses" (letters: List<Char>, cells: Braille) {
  text = letters.map(letter => "{letter}").join("")
  for sentence in heard(hindi(), text, cells) {
    expect sentence.char_list().all(letter => {
      label = unicode.category(letter).label
      label.starts_with("L")
        or label.starts_with("M")
        or label == "Nd"
        or letter is ' ' | '.' | ',' | ':'
    })
  }
}

fn assigned_characters() -> List<Char> {
  var assigned = List<Char>()
  for code in u32(0)..0x110000 {
    letter = Char.of(code) else continue
    if unicode.category(letter).label is not "Cn" | "Co" { assigned.push(letter) }
  }

  assigned
}

test "every character that Unicode has assigned can be spoken" {
  set_time_limit(120s)
  for letter in assigned_characters() {
    text = "{letter} a{letter}"
    expect is_speakable("{say_prose(text)}, {say_print(text)}, {say_character(letter)}")
  }
}

// A voice may say a letter's italic, wide and plain forms alike, and doesn't say its script.
test "no two characters are named alike" {
  set_time_limit(120s)
  var named = Map<Text, Char>()
  for letter in assigned_characters() {
    name = say_character(letter)
    expect named.get_or_insert(unicode.nfkc(name), letter) == letter

    script = unicode.script(letter)
    if script is not :latin | :common and name.contains("{letter}") {
      expect name.contains(script.name.replace("_", " ")) or name.contains("number {Int(letter)}")
    }
  }
}
