// The steps by which `tokens_of` is shown to find every plain word.
part of words

// Each plain word that ends before `end` is among the tokens.
spec fn has_words_before(tokens: [Token], chars: [Char], end: Int) -> Bool {
  every from in 0..end {
    every to in 0..end {
      if stands_alone(chars, from, to) { has_key(tokens, spelling(chars[from..to]).lower_ascii()) }
    }
  }
}

spec fn has_key(tokens: [Token], key: [u8]) -> Bool {
  any token in tokens { token.is_word() and token.key == key }
}

// A run of letters doesn't go past a break, and inside a plain word, the run began with that word.
spec fn run_follows_words(chars: [Char], start: Int, at: Int, run_kind: Kind) -> Bool {
  require 0 <= at <= chars.size

  (run_kind != :letter
      or (at > 0 and (not is_break(chars[at - 1]) or ending_after(chars, at - 1) == 't')))
    and every from in 0..at {
      every to in at..=chars.size {
        if stands_alone(chars, from, to) { start == from and run_kind == :letter }
      }
    }
}

proof fn kinds_at_a_word(chars: [Char], at: Size) {
  require at < chars.size
  claim every from in 0..=at {
    every to in at..=chars.size {
      if stands_alone(chars, from, to) {
        if at < to { kind_at(chars, at) == :letter } else { kind_at(chars, at) is :gap | :digit }
      }
    }
  }
}

proof fn run_is_kept(tokens: [Token], chars: [Char], start: Int, at: Int, run: Str, kind: Kind) {
  require 0 <= start <= at <= chars.size, run == spelling(chars[start..at])
  require run_follows_words(chars, start, at, kind), has_words_before(tokens, chars, at)
  claim if run.is_empty() { has_words_before(tokens, chars, at + 1) }
  claim if token_of(run, kind) returns token { has_words_before(tokens + [token], chars, at + 1) }

  if stands_alone(chars, start, at) { letters_are_bytes(chars[start..at]) }
}

proof fn letters_are_bytes(chars: [Char]) {
  require every char in chars { is_a_to_z(char) }
  claim spelling(chars).size == chars.size and every byte in spelling(chars) { byte < 128 }
}

proof fn plain_word_has_a_token(text: Str, word: Text, tokens: [Token]) {
  require has_words_before(tokens, text.chars.list(), text.chars.list().size + 1)
  claim if has_plain_word(text, word) { has_key(tokens, word.bytes) }

  unfold has_plain_word(text, word)
}
