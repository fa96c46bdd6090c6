import ./print
import ./samples { brailled, english, hindi, sequence }

fn in_english(text: Str, cells: Str) -> List<Mismatch> {
  compare(english(), print.words(text), brailled(cells).words())
}

expect in_english("A cat,\n12 dogs.", "  ⠠⠁ ⠉⠁⠞⠂ ⠼⠁⠃\n⠙⠕⠛⠎⠲") == []
expect in_english("", "") == []

expect in_english("a cat sat", "⠁ ⠉⠕⠞ ⠎⠁⠞")
  == [Mismatch { word: 1, problem: :different_word(sequence("⠉⠕⠞"), "cot", "cat") }]

expect in_english("a big red cat", "⠁ ⠉⠁⠞")
  == [Mismatch { word: 1, problem: :missing_words(["big", "red"]) }]

expect in_english("a cat", "") == [Mismatch { word: 0, problem: :missing_words(["a", "cat"]) }]

expect in_english("cat", "⠁ ⠉⠁⠞")
  == [Mismatch { word: 0, problem: :extra_word(sequence("⠁"), "a") }]

test "unknown cells are reported even if the rest of the word matches, or the print has the same cells" {
  text = each("cat", "cat⠿", "⠉⠁⠞⠿")
  expect in_english(text, "⠉⠁⠞⠿")
    == [Mismatch { word: 0, problem: :unknown_cells(sequence("⠉⠁⠞⠿"), [sequence("⠿")], text) }]
}

test "Hindi matches however its nukta was typed" {
  text = each("पे\u{95c} हरा है।", "पेड\u{93c} हरा है।")
  expect compare(hindi(), print.words(text), brailled("⠏⠑⠻ ⠓⠗⠜ ⠓⠌⠲").words()) == []
}

test "a Malayalam chillu that's typed with a joiner isn't taken for another letter" {
  malayalam = Reader([
    Symbol { braille: sequence("⠁⠧"), print: "അവ" },
    Symbol { braille: sequence("⠝⠈"), print: "ൻ" },
    Symbol { braille: sequence("⠈⠝"), print: "ന്" },
  ])

  he = print.words("അവന്\u{200d}")
  to_him = sequence("⠁⠧⠈⠝")
  expect compare(malayalam, he, [to_him])
    == [Mismatch { word: 0, problem: :different_word(to_him, "അവന്", "അവൻ") }]
  expect compare(malayalam, he, [sequence("⠁⠧⠝⠈")]) == []
}

test "a chillu that's typed with a joiner is still one before Malayalam rra" {
  letters = [
    ("⠓", "ഹ"),
    ("⠢", "\u{d46}"),
    ("⠼", "ൻ"),
    ("⠝", "ന"),
    ("⠈", "\u{d4d}"),
    ("⠻", "റ"),
    ("⠊", "\u{d3f}"),
  ]
  malayalam =
    Reader(letters.map(((cells, letter)) => Symbol { braille: sequence(cells), print: letter }))
  (with_chillu, with_nta) = (sequence("⠓⠢⠼⠻⠊"), sequence("⠓⠢⠝⠈⠻⠊"))

  henry = print.words("ഹെന്\u{200d}റി")
  expect compare(malayalam, henry, [with_chillu]) == []
  expect compare(malayalam, henry, [with_nta])
    == [Mismatch { word: 0, problem: :different_word(with_nta, "ഹെന്റി", "ഹെൻറി") }]

  unjoined = print.words("ഹെന്റി")
  expect compare(malayalam, unjoined, [with_nta]) == []
  expect compare(malayalam, unjoined, [with_chillu])
    == [Mismatch { word: 0, problem: :different_word(with_chillu, "ഹെൻറി", "ഹെന്റി") }]
}

table Word | cells: Str {
  cat      | "⠉⠁⠞"
  dog      | "⠙⠕⠛"
  hen      | "⠓⠑⠝"
  the      | "⠮"  // a contraction, which the sample table doesn't have
}

test "the mismatches account for every word on both sides" (
  printed: List<Word>,
  written: List<Word>,
) {
  found = compare(
    english(),
    printed.map(word => Text(word.name)),
    written.map(word => sequence(word.cells)),
  )

  // Correcting the braille as the mismatches say has to give the print.
  var corrected = List<Text>()
  for at in 0..=written.size {
    var word = written.get(at).map(it => Text(it.name))
    for mismatch in found.filter(it => it.word == at) {
      match mismatch.problem {
        :missing_words(words) => corrected.extend(words)
        :unknown_cells(_, _, expected) => word = expected
        :different_word(_, _, expected) => word = expected
        :extra_word(_, _) => word = none
      }
    }

    if word is some(text) { corrected.push(text) }
  }

  expect corrected == printed.map(word => Text(word.name))
  expect found.is_empty() == (printed == written and not written.has(:the))
}
