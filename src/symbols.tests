import ./samples { english, english_table, hindi, hindi_table, sequence, symbols_in }

test "English has capitals, and digits after a number sign" {
  (cells, text) = each(("⠠⠉⠁⠞⠂", "Cat,"), ("⠁⠃", "ab"), ("⠼⠁⠃", "12"), ("⠼⠉⠲⠁⠙⠅⠛", "3.14kg"))
  expect english().read(sequence(cells)) == :text(text)
}

test "in Hindi, a vowel after a consonant is its sign, and the halant comes first" {
  (cells, text) = each(
    ("⠜⠍", "आम"),
    ("⠍⠜", "मा"),
    ("⠅⠔", "की"),
    ("⠅⠁⠔", "कई"),
    ("⠈⠅⠽⠜", "क्या"),
    ("⠛⠼⠊⠞", "गणित"),
    ("⠼⠊", "9"),
  )
  expect hindi().read(sequence(cells)) == :text(text)
}

test "each run of unknown cells is reported" {
  expect english().read(sequence("⠿⠯⠁⠿")) == :unknown([sequence("⠿⠯"), sequence("⠿")])
  expect Reader([]).read(sequence("⠁")) == :unknown([sequence("⠁")])
}

test "a stray capital or number sign is unknown" {
  sign = each("⠠", "⠼")
  expect english().read(sequence("⠁{sign}")) == :unknown([sequence(sign)])
}

test "a symbol is unknown where its table doesn't allow it" {
  reader = Reader([Symbol { braille: sequence("⠦"), print: "(", after: ["start"] }])
  expect reader.read(sequence("⠦")) == :text("(")
  expect reader.read(sequence("⠦⠦")) == :unknown([sequence("⠦")])
}

test "two symbols clash if they have the same cells and place" {
  letter = Symbol { braille: sequence("⠁"), print: "a" }
  digit = Symbol { braille: sequence("⠁"), print: "1", after: ["digit", "point"] }
  expect find_clash([letter, digit]) is none
  expect find_clash([letter, digit, Symbol { ..letter, print: "b" }]) == 2
  expect find_clash([digit, Symbol { ..letter, after: ["point"] }]) == 1
  expect find_clash(symbols_in(each(english_table, hindi_table))) is none
}
