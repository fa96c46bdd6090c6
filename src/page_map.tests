import ./samples { page_of, sequence }

fn page_with(passages: [Str]) -> Page {
  Page { passages: passages.flat_map(cells => page_of(cells).passages) }
}

fn described(passages: [Str]) -> List<(Text, Size?, Size?)> {
  PageMap(7, page_with(passages), 20).lines
    .map(line => { (braille.to_ascii(line.cells), line.passage, line.word) })
}

expect described([]) == [("------------------#G", none, none)]

test "words are counted through a passage's lines, and an empty line has none" {
  expect described(["  ⠉⠁⠞⠎ ⠁⠝⠙ ⠙⠕⠛⠎ ⠓⠁⠧⠑ ⠋⠥⠗\n \n⠞⠕⠕", "", "  " + "⠁".repeat(19)])[1..] == [
    ("  CATS AND DOGS HAVE", 0, 0),
    ("FUR", 0, 4),
    ("", 0, none),
    ("TOO", 0, 5),
    ("", 1, none),
    ("", 2, none),
    ("A".repeat(19), 2, 0),
  ]
}

// Pages that an older build saved may have such words.
test "a word that's cut is the first on each line that it runs on to" {
  expect described(["⠃ {"⠁".repeat(41)} ⠉\n{"⠁".repeat(40)} ⠙"])[1..] == [
    ("B", 0, 0),
    ("A".repeat(20), 0, 1),
    ("A".repeat(20), 0, 1),
    ("A C", 0, 1),
    ("A".repeat(20), 0, 3),
    ("A".repeat(20), 0, 3),
    ("D", 0, 4),
  ]
}

test "a finding is where its word begins, and missing words go with the word before" {
  map = PageMap(7, page_with(["⠁", "\n⠃ {"⠁".repeat(41)} ⠉"]), 20)
  extra = [0, 1, 2].map(word => {
    map.offset_of_finding(1, Mismatch { word, problem: :extra_word(sequence("⠁"), "a") })
  })

  missing = [0, 1, 2, 3].map(word => {
    map.offset_of_finding(1, Mismatch { word, problem: :missing_words(["a"]) })
  })

  expect extra == [3, 4, 6]
  expect missing == [2, 3, 4, 6]
}
