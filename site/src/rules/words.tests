expect words_of("Dana's cart, (DANA) dana2") == ["dana", "cart", "dana", "dana", "2"]
expect words_of("Mary-Jane O’Neil") == ["mary", "jane", "o", "neil"]
expect words_of("Don’t tell 'Tom' or 'Sam'") == ["don't", "tell", "tom", "or", "sam"]
expect words_of("ask 'T' and 'D'") == ["ask", "t", "and", "d"]
expect words_of("王伟摔倒") == ["王", "伟", "摔", "倒"]
expect words_of(" … ").is_empty()

test "a name has one key, however it was typed" {
  expect words_of(
    each("José", "JOSE", "Jose\u{301}", "Jo\u{ad}sé", "Ｊｏｓｅ", "\u{200e}José\u{200b}")
  ) == ["jose"]
  expect words_of("Weiß IŞIK İpek") == words_of("WEISS Işık ipek")
  expect words_of("Łukasz Søren") == ["lukasz", "soren"]
}

test "cutting a text into tokens loses nothing" (text: Text) {
  expect text_of(tokens_of(text)) == text
}

// The proof only covers the letters A to Z, so these try the rest of Unicode's first two planes.
fn chars_where(is_wanted: fn(Char) -> Bool) -> List<Char> {
  var chars = List<Char>()
  for code in 0..0x2_0000 {
    if Char.of(u32(code)) is some(char) and is_wanted(char) { chars.push(char) }
  }

  chars
}

test "any space, punctuation or symbol ends a name" {
  breaks = chars_where(char => char.is_space() or unicode.is_punctuation_or_symbol(char))
  expect breaks.filter(char => words_of("Ann{char}Lee") is not ["ann", .., "lee"]) == []
}

test "no letter from a script without capitals becomes part of a name beside it" {
  letters = chars_where(char => unicode.category(char) is :other_letter | :modifier_letter)
  expect letters.count(char => not words_of("{char}Ann{char}").has("ann")) == 0
}

test "every mark that's typed for an apostrophe gives the same words" {
  for mark in "’‘ʼʻʽʹʾʿ`´′".chars { expect words_of("{mark}Ka{mark}imi") == ["ka", "imi"] }
}

test "no invisible character hides a name" {
  invisible = chars_where(char => unicode.is_default_ignorable(char))
  expect invisible.filter(char => words_of("{char}Mar{char}ta{char}") != ["marta"]) == []
}

test "a name in any script has words, which don't depend on case or on how accents are stored" {
  set_time_limit(2m)
  letters = chars_where(char => unicode.is_letter(char) and not unicode.is_default_ignorable(char))
  odd = letters.filter(char => {
    name = "{char}{char}"
    words = words_of(name)
    words.is_empty()
      or [unicode.upper(name), unicode.lower(name), unicode.nfd(name)].any(
        typed => typed != name and words_of(typed) != words
      )
  })

  // Unicode calls these letters, but they're apostrophes, an "n" and an "a" whose capitals have
  // one, and the strokes that stretch Arabic words.
  expect odd
    == "ŉʹ\u{02ba}ʻʼʽʾʿ\u{374}\u{640}ẚ\u{fcf2}\u{fcf3}\u{fcf4}\u{fe71}\u{fe77}\u{fe79}\u{fe7b}\u{fe7d}\u{fe7f}".chars.list()
}
