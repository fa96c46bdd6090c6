{"symbols": [
  {"braille": "⠁", "print": "अ"},
  {"braille": "⠜", "print": "आ"},
  {"braille": "⠜", "print": "ा", "after": ["consonant"]},
  {"braille": "⠁⠜", "print": "आ", "after": ["consonant"]},
  {"braille": "⠊", "print": "इ"},
  {"braille": "⠊", "print": "ि", "after": ["consonant"]},
  {"braille": "⠁⠊", "print": "इ", "after": ["consonant"]},
  {"braille": "⠔", "print": "ई"},
  {"braille": "⠔", "print": "ी", "after": ["consonant"]},
  {"braille": "⠁⠔", "print": "ई", "after": ["consonant"]},
  {"braille": "⠥", "print": "उ"},
  {"braille": "⠥", "print": "ु", "after": ["consonant"]},
  {"braille": "⠁⠥", "print": "उ", "after": ["consonant"]},
  {"braille": "⠳", "print": "ऊ"},
  {"braille": "⠳", "print": "ू", "after": ["consonant"]},
  {"braille": "⠁⠳", "print": "ऊ", "after": ["consonant"]},
  {"braille": "⠐⠗", "print": "ऋ"},
  {"braille": "⠐⠗", "print": "ृ", "after": ["consonant"]},
  {"braille": "⠁⠐⠗", "print": "ऋ", "after": ["consonant"]},
  {"braille": "⠑", "print": "ए"},
  {"braille": "⠑", "print": "े", "after": ["consonant"]},
  {"braille": "⠁⠑", "print": "ए", "after": ["consonant"]},
  {"braille": "⠌", "print": "ऐ"},
  {"braille": "⠌", "print": "ै", "after": ["consonant"]},
  {"braille": "⠁⠌", "print": "ऐ", "after": ["consonant"]},
  {"braille": "⠕", "print": "ओ"},
  {"braille": "⠕", "print": "ो", "after": ["consonant"]},
  {"braille": "⠁⠕", "print": "ओ", "after": ["consonant"]},
  {"braille": "⠪", "print": "औ"},
  {"braille": "⠪", "print": "ौ", "after": ["consonant"]},
  {"braille": "⠁⠪", "print": "औ", "after": ["consonant"]},
  {"braille": "⠅", "print": "क", "kind": "consonant"},
  {"braille": "⠨", "print": "ख", "kind": "consonant"},
  {"braille": "⠛", "print": "ग", "kind": "consonant"},
  {"braille": "⠣", "print": "घ", "kind": "consonant"},
  {"braille": "⠬", "print": "ङ", "kind": "consonant"},
  {"braille": "⠉", "print": "च", "kind": "consonant"},
  {"braille": "⠡", "print": "छ", "kind": "consonant"},
  {"braille": "⠚", "print": "ज", "kind": "consonant"},
  {"braille": "⠴", "print": "झ", "kind": "consonant"},
  {"braille": "⠒", "print": "ञ", "kind": "consonant"},
  {"braille": "⠾", "print": "ट", "kind": "consonant"},
  {"braille": "⠺", "print": "ठ", "kind": "consonant"},
  {"braille": "⠫", "print": "ड", "kind": "consonant"},
  {"braille": "⠿", "print": "ढ", "kind": "consonant"},
  {"braille": "⠼", "print": "ण", "kind": "consonant"},
  {"braille": "⠞", "print": "त", "kind": "consonant"},
  {"braille": "⠹", "print": "थ", "kind": "consonant"},
  {"braille": "⠙", "print": "द", "kind": "consonant"},
  {"braille": "⠮", "print": "ध", "kind": "consonant"},
  {"braille": "⠝", "print": "न", "kind": "consonant"},
  {"braille": "⠏", "print": "प", "kind": "consonant"},
  {"braille": "⠖", "print": "फ", "kind": "consonant"},
  {"braille": "⠃", "print": "ब", "kind": "consonant"},
  {"braille": "⠘", "print": "भ", "kind": "consonant"},
  {"braille": "⠍", "print": "म", "kind": "consonant"},
  {"braille": "⠽", "print": "य", "kind": "consonant"},
  {"braille": "⠗", "print": "र", "kind": "consonant"},
  {"braille": "⠇", "print": "ल", "kind": "consonant"},
  {"braille": "⠧", "print": "व", "kind": "consonant"},
  {"braille": "⠩", "print": "श", "kind": "consonant"},
  {"braille": "⠯", "print": "ष", "kind": "consonant"},
  {"braille": "⠎", "print": "स", "kind": "consonant"},
  {"braille": "⠓", "print": "ह", "kind": "consonant"},
  {"braille": "⠟", "print": "क्ष", "kind": "consonant"},
  {"braille": "⠱", "print": "ज्ञ", "kind": "consonant"},
  {"braille": "⠻", "print": "ड़", "kind": "consonant"},
  {"braille": "⠐⠻", "print": "ढ़", "kind": "consonant"},
  {"braille": "⠈⠅", "print": "क्"},
  {"braille": "⠈⠨", "print": "ख्"},
  {"braille": "⠈⠛", "print": "ग्"},
  {"braille": "⠈⠣", "print": "घ्"},
  {"braille": "⠈⠬", "print": "ङ्"},
  {"braille": "⠈⠉", "print": "च्"},
  {"braille": "⠈⠡", "print": "छ्"},
  {"braille": "⠈⠚", "print": "ज्"},
  {"braille": "⠈⠴", "print": "झ्"},
  {"braille": "⠈⠒", "print": "ञ्"},
  {"braille": "⠈⠾", "print": "ट्"},
  {"braille": "⠈⠺", "print": "ठ्"},
  {"braille": "⠈⠫", "print": "ड्"},
  {"braille": "⠈⠿", "print": "ढ्"},
  {"braille": "⠈⠼", "print": "ण्"},
  {"braille": "⠈⠞", "print": "त्"},
  {"braille": "⠈⠹", "print": "थ्"},
  {"braille": "⠈⠙", "print": "द्"},
  {"braille": "⠈⠮", "print": "ध्"},
  {"braille": "⠈⠝", "print": "न्"},
  {"braille": "⠈⠏", "print": "प्"},
  {"braille": "⠈⠖", "print": "फ्"},
  {"braille": "⠈⠃", "print": "ब्"},
  {"braille": "⠈⠘", "print": "भ्"},
  {"braille": "⠈⠍", "print": "म्"},
  {"braille": "⠈⠽", "print": "य्"},
  {"braille": "⠈⠗", "print": "र्"},
  {"braille": "⠈⠇", "print": "ल्"},
  {"braille": "⠈⠧", "print": "व्"},
  {"braille": "⠈⠩", "print": "श्"},
  {"braille": "⠈⠯", "print": "ष्"},
  {"braille": "⠈⠎", "print": "स्"},
  {"braille": "⠈⠓", "print": "ह्"},
  {"braille": "⠈⠟", "print": "क्ष्"},
  {"braille": "⠈⠱", "print": "ज्ञ्"},
  {"braille": "⠰", "print": "ं"},
  {"braille": "⠠", "print": "ः"},
  {"braille": "⠄", "print": "ँ"},
  {"braille": "⠲", "print": "।"},
  {"braille": "⠂", "print": ","},
  {"braille": "⠦", "print": "?"},
  {"braille": "⠤", "print": "-"},
  {"braille": "⠼⠁", "print": "1", "kind": "digit", "after": ["start"]},
  {"braille": "⠼⠃", "print": "2", "kind": "digit", "after": ["start"]},
  {"braille": "⠼⠉", "print": "3", "kind": "digit", "after": ["start"]},
  {"braille": "⠼⠙", "print": "4", "kind": "digit", "after": ["start"]},
  {"braille": "⠼⠑", "print": "5", "kind": "digit", "after": ["start"]},
  {"braille": "⠼⠋", "print": "6", "kind": "digit", "after": ["start"]},
  {"braille": "⠼⠛", "print": "7", "kind": "digit", "after": ["start"]},
  {"braille": "⠼⠓", "print": "8", "kind": "digit", "after": ["start"]},
  {"braille": "⠼⠊", "print": "9", "kind": "digit", "after": ["start"]},
  {"braille": "⠼⠚", "print": "0", "kind": "digit", "after": ["start"]},
  {"braille": "⠁", "print": "1", "kind": "digit", "after": ["digit"]},
  {"braille": "⠃", "print": "2", "kind": "digit", "after": ["digit"]},
  {"braille": "⠉", "print": "3", "kind": "digit", "after": ["digit"]},
  {"braille": "⠙", "print": "4", "kind": "digit", "after": ["digit"]},
  {"braille": "⠑", "print": "5", "kind": "digit", "after": ["digit"]},
  {"braille": "⠋", "print": "6", "kind": "digit", "after": ["digit"]},
  {"braille": "⠛", "print": "7", "kind": "digit", "after": ["digit"]},
  {"braille": "⠓", "print": "8", "kind": "digit", "after": ["digit"]},
  {"braille": "⠊", "print": "9", "kind": "digit", "after": ["digit"]},
  {"braille": "⠚", "print": "0", "kind": "digit", "after": ["digit"]}
]}
