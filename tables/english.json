{"symbols": [
  {"braille": "⠁", "print": "a"},
  {"braille": "⠃", "print": "b"},
  {"braille": "⠉", "print": "c"},
  {"braille": "⠙", "print": "d"},
  {"braille": "⠑", "print": "e"},
  {"braille": "⠋", "print": "f"},
  {"braille": "⠛", "print": "g"},
  {"braille": "⠓", "print": "h"},
  {"braille": "⠊", "print": "i"},
  {"braille": "⠚", "print": "j"},
  {"braille": "⠅", "print": "k"},
  {"braille": "⠇", "print": "l"},
  {"braille": "⠍", "print": "m"},
  {"braille": "⠝", "print": "n"},
  {"braille": "⠕", "print": "o"},
  {"braille": "⠏", "print": "p"},
  {"braille": "⠟", "print": "q"},
  {"braille": "⠗", "print": "r"},
  {"braille": "⠎", "print": "s"},
  {"braille": "⠞", "print": "t"},
  {"braille": "⠥", "print": "u"},
  {"braille": "⠧", "print": "v"},
  {"braille": "⠺", "print": "w"},
  {"braille": "⠭", "print": "x"},
  {"braille": "⠽", "print": "y"},
  {"braille": "⠵", "print": "z"},
  {"braille": "⠠⠁", "print": "A"},
  {"braille": "⠠⠃", "print": "B"},
  {"braille": "⠠⠉", "print": "C"},
  {"braille": "⠠⠙", "print": "D"},
  {"braille": "⠠⠑", "print": "E"},
  {"braille": "⠠⠋", "print": "F"},
  {"braille": "⠠⠛", "print": "G"},
  {"braille": "⠠⠓", "print": "H"},
  {"braille": "⠠⠊", "print": "I"},
  {"braille": "⠠⠚", "print": "J"},
  {"braille": "⠠⠅", "print": "K"},
  {"braille": "⠠⠇", "print": "L"},
  {"braille": "⠠⠍", "print": "M"},
  {"braille": "⠠⠝", "print": "N"},
  {"braille": "⠠⠕", "print": "O"},
  {"braille": "⠠⠏", "print": "P"},
  {"braille": "⠠⠟", "print": "Q"},
  {"braille": "⠠⠗", "print": "R"},
  {"braille": "⠠⠎", "print": "S"},
  {"braille": "⠠⠞", "print": "T"},
  {"braille": "⠠⠥", "print": "U"},
  {"braille": "⠠⠧", "print": "V"},
  {"braille": "⠠⠺", "print": "W"},
  {"braille": "⠠⠭", "print": "X"},
  {"braille": "⠠⠽", "print": "Y"},
  {"braille": "⠠⠵", "print": "Z"},
  {"braille": "⠼⠁", "print": "1", "kind": "digit"},
  {"braille": "⠼⠃", "print": "2", "kind": "digit"},
  {"braille": "⠼⠉", "print": "3", "kind": "digit"},
  {"braille": "⠼⠙", "print": "4", "kind": "digit"},
  {"braille": "⠼⠑", "print": "5", "kind": "digit"},
  {"braille": "⠼⠋", "print": "6", "kind": "digit"},
  {"braille": "⠼⠛", "print": "7", "kind": "digit"},
  {"braille": "⠼⠓", "print": "8", "kind": "digit"},
  {"braille": "⠼⠊", "print": "9", "kind": "digit"},
  {"braille": "⠼⠚", "print": "0", "kind": "digit"},
  {"braille": "⠁", "print": "1", "kind": "digit", "after": ["digit"]},
  {"braille": "⠃", "print": "2", "kind": "digit", "after": ["digit"]},
  {"braille": "⠉", "print": "3", "kind": "digit", "after": ["digit"]},
  {"braille": "⠙", "print": "4", "kind": "digit", "after": ["digit"]},
  {"braille": "⠑", "print": "5", "kind": "digit", "after": ["digit"]},
  {"braille": "⠋", "print": "6", "kind": "digit", "after": ["digit"]},
  {"braille": "⠛", "print": "7", "kind": "digit", "after": ["digit"]},
  {"braille": "⠓", "print": "8", "kind": "digit", "after": ["digit"]},
  {"braille": "⠊", "print": "9", "kind": "digit", "after": ["digit"]},
  {"braille": "⠚", "print": "0", "kind": "digit", "after": ["digit"]},
  {"braille": "⠂", "print": ","},
  {"braille": "⠲", "print": "."},
  {"braille": "⠦", "print": "?"},
  {"braille": "⠖", "print": "!"},
  {"braille": "⠆", "print": ";"},
  {"braille": "⠒", "print": ":"},
  {"braille": "⠄", "print": "'"},
  {"braille": "⠤", "print": "-"},
  {"braille": "⠐⠣", "print": "("},
  {"braille": "⠐⠜", "print": ")"},
  {"braille": "⠐⠖", "print": "+"},
  {"braille": "⠐⠶", "print": "="},
  {"braille": "⠲", "print": ".", "kind": "digit", "after": ["digit"]},
  {"braille": "⠂", "print": ",", "kind": "digit", "after": ["digit"]}
]}
