fn words_of(text: Str) -> List<Text>? {
  Braille.read(text).map(it => it.words().map(word => word.text()))
}

expect words_of("\u{2800}\u{2800}⠁⠃ ⠉\u{2800}\u{2800}⠙\r\n⠑\n") == ["⠁⠃", "⠉", "⠙", "⠑"]
expect words_of(" \n") == []

test "print letters and eight-dot cells aren't braille" {
  expect Braille.read(each("⠁b", "⡁", "⠁\t⠃", "\u{27ff}")) is none
}

test "a sequence has cells, and no blank" {
  expect Sequence.read("⠿⠁")?.cells == [63, 1]
  expect Sequence.read(each("", "⠁ ⠃", "\u{2800}", "⠁\n")) is none
}

test "braille reads back as it was written" (first: List<Cell>, rest: List<List<Cell>>) {
  braille = Braille { lines: [first] + rest }
  expect Braille.read(braille.text()) == braille
}

test "every cell that has a dot is in a word, in order" (braille: Braille) {
  expect braille.words().flat_map(word => word.cells)
    == braille.lines.flat_map(line => line.filter(cell => cell != blank))
}

// Each character of Braille ASCII but the space, and its dots. These came from glibc's BRF
// character set, and not from our own string.
const ascii_chart = """
  ! 2346    " 5       # 3456    $ 1246    % 146     & 12346   ' 3       ( 12356   ) 23456
  * 16      + 346     , 6       - 36      . 46      / 34      0 356     1 2       2 23
  3 25      4 256     5 26      6 235     7 2356    8 236     9 35      : 156     ; 56
  < 126     = 123456  > 345     ? 1456    @ 4       A 1       B 12      C 14      D 145
  E 15      F 124     G 1245    H 125     I 24      J 245     K 13      L 123     M 134
  N 1345    O 135     P 1234    Q 12345   R 1235    S 234     T 2345    U 136     V 1236
  W 2456    X 1346    Y 13456   Z 1356    [ 246     \\ 1256    ] 12456   ^ 45      _ 456
  """

test "all 64 cells are embossed as Braille ASCII has them" {
  var cells = Set.of([blank])
  expect to_ascii([blank]) == " "

  entries = ascii_chart.words().list()
  for entry in entries.chunks(2) {
    cell = Cell(entry[1].bytes.sum(dot => 1 << (dot - '1')))
    expect to_ascii([cell]) == entry[0]
    cells.add(cell)
  }

  expect cells.size == 64
}

test "all 64 cells have Unicode's patterns" {
  expect to_unicode(List.filled_by(64, value => Cell(value)))
    == "\u{2800}⠁⠂⠃⠄⠅⠆⠇⠈⠉⠊⠋⠌⠍⠎⠏⠐⠑⠒⠓⠔⠕⠖⠗⠘⠙⠚⠛⠜⠝⠞⠟⠠⠡⠢⠣⠤⠥⠦⠧⠨⠩⠪⠫⠬⠭⠮⠯⠰⠱⠲⠳⠴⠵⠶⠷⠸⠹⠺⠻⠼⠽⠾⠿"
}
