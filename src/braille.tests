fn words_of(text: Str) -> List<Text>? {
  Braille.read(text).map(it => it.words().map(word => word.text()))
}

expect words_of("\u{2800}\u{2800}⠁⠃ ⠉\u{2800}\u{2800}⠙\r\n⠑\n") == ["⠁⠃", "⠉", "⠙", "⠑"]
expect words_of(" \n") == []

test "print letters and eight-dot cells aren't braille" {
  expect Braille.read(each("⠁b", "⡁", "⠁\t⠃", "\u{27ff}")) is none
}

test "a sequence has cells, and no blank" {
  expect Sequence.read("⠿⠁")?.cells == [63, 1]
  expect Sequence.read(each("", "⠁ ⠃", "\u{2800}", "⠁\n")) is none
}

test "braille reads back as it was written" (first: List<Cell>, rest: List<List<Cell>>) {
  braille = Braille { lines: [first] + rest }
  expect Braille.read(braille.text()) == braille
}

test "every cell that has a dot is in a word, in order" (braille: Braille) {
  expect braille.words().flat_map(word => word.cells)
    == braille.lines.flat_map(line => line.filter(cell => cell != blank))
}
