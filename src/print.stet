// Print text, in the form in which it's compared with braille.
import unicode

// Indian scripts have several ways to type the same letter, and invisible joiners that only choose
// its shape. Braille shows neither, so both are evened out.
pub fn normalize(text: Str) -> Text {
  var visible = ""
  for letter in text.chars {
    if not unicode.is_default_ignorable(letter) { visible.push_char(letter) }
  }

  unicode.nfc(visible)
}

pub fn words(text: Str) -> List<Text> {
  normal = normalize(text)
  var found = List<Text>()
  for word in unicode.words(normal) { found.push(word) }
  found
}

expect words(" a\u{a0}b,\nc \u{200b} ") == ["a", "b,", "c"]
expect words("\u{95b}रा क्\u{200d}ष") == ["\u{91c}\u{93c}रा", "क्ष"]
