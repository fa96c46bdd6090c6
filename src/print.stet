// Print text, in the form in which it's compared with braille.
import unicode

// Letters with a second spelling that Unicode's normal forms don't know. Without its joiner, such a
// spelling would be another letter.
const respellings: [(Str, Str); 9] = [
  ("ണ്\u{200d}", "ൺ"),  // the Malayalam chillus
  ("ന്\u{200d}", "ൻ"),
  ("ര്\u{200d}", "ർ"),
  ("ല്\u{200d}", "ൽ"),
  ("ള്\u{200d}", "ൾ"),
  ("ക്\u{200d}", "ൿ"),
  ("ൻ\u{d4d}റ", "ന്റ"),  // Malayalam nta, once its chillu has been respelled
  ("ত্\u{200d}", "ৎ"),   // Bengali khanda ta
  ("र्\u{200d}", "ऱ्"),   // Marathi eyelash ra
]

// Indian scripts have several ways to type the same letter, and invisible joiners that mostly just
// choose its shape. Braille shows neither, so both are evened out.
pub fn normalize(text: Str) -> Text {
  var respelled = Text(text)
  for (typed, usual) in respellings {
    if respelled.contains(typed) { respelled = respelled.replace(typed, usual) }
  }

  var visible = ""
  for letter in respelled.chars {
    if not unicode.is_default_ignorable(letter) { visible.push_char(letter) }
  }

  unicode.nfc(visible)
}

pub fn words(text: Str) -> List<Text> {
  normal = normalize(text)
  var found = List<Text>()
  for word in unicode.words(normal) { found.push(word) }
  found
}

expect words(" a\u{a0}b,\nc \u{200b} ") == ["a", "b,", "c"]
expect words("\u{95b}रा क्\u{200d}ष") == ["\u{91c}\u{93c}रा", "क्ष"]
