// The claims about comparing take `normalize` as it is, so these say what it has to do.

// Each row is a different letter or syllable, with the ways that it's typed. U+200D is the joiner,
// and U+200C the non-joiner. See chapter 12 of the Unicode Standard.
table Letter        | spellings: Str {
  e                 | "e e\u{ad}"
  e_acute           | "\u{e9} e\u{301}"
  hindi_ja          | "ज"
  hindi_za          | "\u{95b} ज\u{93c}"
  hindi_ksha        | "क्ष क्\u{200d}ष क्\u{200c}ष"
  hindi_r           | "र् र्\u{200c}"
  marathi_eyelash_r | "\u{931}\u{94d} \u{931}\u{94d}\u{200d} र\u{93c}\u{94d} र्\u{200d}"
  bengali_t         | "ত্ ত্\u{200c}"
  bengali_khanda_ta | "ৎ ত্\u{200d}"
  tamil_ko          | "க\u{bca} க\u{bc6}\u{bbe}"
  malayalam_nn      | "ണ് ണ്\u{200c}"
  malayalam_n       | "ന് ന്\u{200c}"
  malayalam_r       | "ര് ര്\u{200c}"
  malayalam_l       | "ല് ല്\u{200c}"
  malayalam_ll      | "ള് ള്\u{200c}"
  malayalam_k       | "ക് ക്\u{200c}"
  malayalam_rra     | "റ"
  malayalam_nta     | "ന്റ ൻ\u{d4d}റ ന്\u{200d}\u{d4d}റ"
  chillu_nn         | "ൺ ണ്\u{200d}"
  chillu_n          | "ൻ ൻ\u{200d} ന്\u{200d}"
  chillu_rr         | "ർ ര്\u{200d}"
  chillu_l          | "ൽ ല്\u{200d}"
  chillu_ll         | "ൾ ള്\u{200d}"
  chillu_k          | "ൿ ക്\u{200d}"
}

test "two spellings match only if they're of the same letter" {
  (letter, other) = (each(Letter.all), each(Letter.all))
  for spelling in letter.spellings.words() {
    for other_spelling in other.spellings.words() {
      expect (words(spelling) == words(other_spelling)) == (letter == other)
    }
  }
}

test "a letter's spellings match whichever letter comes before or after it" {
  (first, second) = (each(Letter.all), each(Letter.all))
  for start in first.spellings.words() {
    for ending in second.spellings.words() {
      expect words(start + ending) == words(first.typed(0) + second.typed(0))
    }
  }
}

fn Letter.typed(self, choice: u8) -> Text {
  ways = @spellings.words().list()
  ways[Int(choice) % ways.size]
}

test "a word is the same however each of its letters is typed" (letters: List<(Letter, u8)>) {
  usual = letters.map(((letter, _)) => letter.typed(0)).join("")
  varied = letters.map(((letter, choice)) => letter.typed(choice)).join("")
  expect words(varied) == words(usual)
}
