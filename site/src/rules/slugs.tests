test "apostrophes are dropped, and other punctuation becomes single hyphens" {
  expect slug_of("  Driver's cab: FIRE / smoke (bay #2)! ") == "drivers-cab-fire-smoke-bay-2"
  expect slug_of("‘Rock ’n’ roll’ -- a_b\\c.txt\n") == "rock-n-roll-a-b-c-txt"
  expect slug_of(each("", "???", " ' - ’ ")) == ""
}

test "letters of any script stay, with their accents, however those were typed" {
  title = "../Échelle cassée à l’entrepôt"
  expect slug_of(each(title, unicode.nfd(title))) == "échelle-cassée-à-lentrepôt"
  expect slug_of("ПОЖАР, ΟΔΟΣ, Straße") == "пожар-οδος-straße"
  expect slug_of("सीढ़ी गिरी ३") == "सीढ़ी-गिरी-३"
  expect slug_of("棚が倒れた。บันไดล้ม") == "棚が倒れた-บันไดล้ม"
}

test "a symbol's marks and invisible characters aren't taken for letters" {
  expect slug_of("⚠\u{fe0f} Bay 1\u{fe0f}\u{20e3} 2\u{301} \u{301}fire") == "bay-1-2-fire"
  expect slug_of("a\u{202e}b\u{3164}c\u{fe0f}") == "a-b-c"
}

test "as many whole words are kept as fit in 40 characters" {
  rest = "fell from the top rack beside the loading dock"
  expect slug_of("Pallet {rest}") == "pallet-fell-from-the-top-rack-beside-the"
  expect slug_of("Pallets {rest}") == "pallets-fell-from-the-top-rack-beside"
  expect slug_of("a {"x".repeat(45)} b") == "a"
}

test "a first word that's too long is cut at 40 characters, and not at 40 bytes" {
  (typed, letter) = each(("x", "x"), ("É", "é"), ("e\u{301}", "é"), ("𠮷", "𠮷"))
  expect slug_of("{typed.repeat(each(40, 41, 45))} fell") == letter.repeat(40)
}

test "a cut never parts a letter from its vowel sign" {
  expect slug_of("क" + "कि".repeat(20)) == "क" + "कि".repeat(19)
}

// Each is something that could be typed, and what's left of it in a slug. A space parts words.
const keys: List<(Text, Text)> = [
  ("a", "a"),
  ("Shelf", "shelf"),
  ("WAREHOUSEMAN", "warehouseman"),
  ("É", "é"),
  ("Ж", "ж"),
  ("7", "7"),
  ("'", ""),
  ("’", ""),
  (" ", " "),
  ("-", " "),
  ("../", " "),
  ("🔥", " "),
]

type Key = Int where 0 <= it < 12

test "a slug matches a plain reading of the rule" (typed: List<Key>) {
  words = typed.map(key => keys[key].1).join("").words().list().map(word => "{word}")
  var expected: Text = unicode.first_graphemes(words.first() else "", 40)
  for count in 1..=words.size {
    joined = words[..count].join("-")
    if joined.char_count() <= 40 { expected = joined }
  }

  expect slug_of(typed.map(key => keys[key].0).join("")) == expected
}
