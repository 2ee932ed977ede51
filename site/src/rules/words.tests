expect words_of("Dana's cart, (DANA) dana2") == ["dana", "cart", "dana", "dana", "2"]
expect words_of("Mary-Jane O’Neil") == ["mary", "jane", "o", "neil"]
expect words_of("Don’t tell 'Tom' or 'Sam'") == ["don't", "tell", "tom", "or", "sam"]
expect words_of("ask 'T' and 'D'") == ["ask", "t", "and", "d"]
expect words_of("王伟摔倒") == ["王", "伟", "摔", "倒"]
expect words_of(" … ").is_empty()

test "a name has one key, however it was typed" {
  expect words_of(
    each("José", "JOSE", "Jose\u{301}", "Jo\u{ad}sé", "Ｊｏｓｅ", "\u{200e}José\u{200b}")
  ) == ["jose"]
  expect words_of("Weiß IŞIK İpek") == words_of("WEISS Işık ipek")
  expect words_of("Łukasz Søren") == ["lukasz", "soren"]
}

test "cutting a text into tokens loses nothing" (text: Text) {
  expect text_of(tokens_of(text)) == text
}
