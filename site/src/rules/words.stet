// Cuts text into words, so that a name is recognized however it was typed.
import text_search
import unicode

part proofs/words

// A word, or the gap between two words. A word's key ignores case and accents, and a gap's is
// empty.
pub data Token { text: Text, key: Text }

pub fn Token.is_word(self) -> Bool { not @key.is_empty() }

pub fn Token.is_capitalized(self) -> Bool {
  first_char(@text) is some(first) and unicode.is_upper(first)
}

pub fn Token.is_lower_case(self) -> Bool {
  first_char(@text) is some(first) and unicode.is_lower(first)
}

fn first_char(text: Str) -> Char? {
  for char in text.chars { return char }
  none
}

// A `lone` character is a word by itself, and an `attached` one joins whatever comes before it. A
// `caseless` letter, such as a Hebrew prefix, is no part of a Latin name that it touches.
type Kind = letter | caseless | digit | lone | attached | gap

// The range has the marks in names such as Kaʻimi and ʿAli, which Unicode counts as letters.
pub fn is_apostrophe(char: Char) -> Bool { char is '\'' | '’' | '‘' | '\u{2b9}'..='\u{2bf}' }

// These scripts put no space after a name, so one can end at any character.
fn is_unspaced(char: Char) -> Bool {
  unicode.script(char) is :han | :hiragana | :katakana | :hangul | :thai | :lao | :khmer | :myanmar
}

// A Korean syllable can be stored whole, or as a consonant that's followed by its other letters.
fn continues_syllable(chars: [Char], at: Size) -> Bool {
  chars.get(at) is some('\u{1161}'..='\u{11ff}')
    and chars.get(at - 1) is some(before)
    and unicode.script(before) == :hangul
}

fn kind_of(char: Char) -> Kind {
  if char is 'a'..='z' | 'A'..='Z' { return :letter }
  if unicode.is_digit(char) { return :digit }
  if Int(char) < 128 or is_apostrophe(char) { return :gap }
  if unicode.mark_category(char) is not none or unicode.is_default_ignorable(char) {
    return :attached
  }

  if is_unspaced(char) or unicode.category(char) == :other_symbol { return :lone }
  if unicode.category(char) is :other_letter | :modifier_letter { return :caseless }
  if unicode.is_word_char(char) { :letter } else { :gap }
}

// Returns the single letter that ends a word after this apostrophe, such as the s of "Dana's".
fn ending_after(chars: [Char], at: Int) -> Char? {
  if not is_apostrophe(try chars.get(at)) or kind_of(try chars.get(at - 1)) == :gap { return none }
  if chars.get(at + 2) is some(next) and kind_of(next) == :letter { return none }
  (try chars.get(at + 1)).lower_ascii()
}

// "Don's" has the word "Don" and no other, but "don't" is one word that isn't about Don.
fn kind_at(chars: [Char], at: Size) -> Kind {
  if ending_after(chars, at) == 't' or continues_syllable(chars, at) { return :attached }
  if ending_after(chars, at - 1) is some('s' | 'd' | 'm') { return :gap }
  kind_of(chars[at])
}

fn key_of(word: Str) -> Text {
  if word.bytes.all(byte => byte < 128) { return word.lower_ascii() }

  var visible = ""
  for char in word.chars {
    if is_apostrophe(char) {
      visible.push('\'')
    } else if not unicode.is_default_ignorable(char) {
      visible.push_char(char)
    }
  }

  text_search.fold(unicode.fold_full(unicode.nfkc(visible)))
}

fn token_of(text: Str, kind: Kind) -> Token {
  claim result.text == text
  claim if kind == :letter and every byte in text.bytes { byte < 128 } {
    result.key == text.lower_ascii()
  }

  Token { text, key: if kind == :gap { "" } else { key_of(text) } }
}

pub fn tokens_of(text: Str) -> List<Token> {
  claim result.flat_map(token => token.text.bytes) == text
  claim has_words_before(result, text.chars.list(), text.chars.list().size + 1)

  chars = text.chars.list()
  prove spelling(chars) == text
  var tokens = List<Token>(), run = "", run_kind = Kind.gap
  spec var start = 0
  for at, char in chars {
    invariant tokens.flat_map(token => token.text.bytes) + run.bytes == spelling(chars[..at])
    invariant 0 <= start <= at and run == spelling(chars[start..at])
    invariant run_follows_words(chars, start, at, run_kind)
    invariant has_words_before(tokens, chars, at)

    kind = kind_at(chars, at)
    proof kinds_at_a_word(chars, at)
    if kind == :lone or (kind != :attached and kind != run_kind) {
      proof run_is_kept(tokens, chars, start, at, run, run_kind)
      if not run.is_empty() { tokens.push(token_of(run, run_kind)) }
      (run, run_kind) = ("", kind)
      spec start = at
    }

    run.push_char(char)
  }

  proof run_is_kept(tokens, chars, start, chars.size, run, run_kind)
  if not run.is_empty() { tokens.push(token_of(run, run_kind)) }
  tokens
}

pub fn text_of(tokens: [Token]) -> Text {
  claim result == tokens.flat_map(token => token.text.bytes)

  tokens.map(token => token.text).join("")
}

spec fn spelling(chars: [Char]) -> [u8] { chars.flat_map(char => "{char}".bytes) }

// What follows says what a word is in plain English text, without any of the code above.

spec fn is_a_to_z(char: Char) -> Bool { char is 'a'..='z' | 'A'..='Z' }

spec fn is_break(char: Char) -> Bool { (Int(char) < 128 and not is_a_to_z(char)) or char == '’' }

// These are two or more letters, with a break or the text's edge on each side and no "'t" after.
spec fn stands_alone(chars: [Char], from: Int, to: Int) -> Bool {
  0 <= from
    and from + 2 <= to <= chars.size
    and (every at in from..to { is_a_to_z(chars[at]) })
    and (from == 0 or is_break(chars[from - 1]))
    and (to == chars.size or is_break(chars[to]))
    and not (to + 1 < chars.size and chars[to] is '\'' | '’' and chars[to + 1] is 't' | 'T')
}

// The word is given in lower case, and the text may have it in any.
pub spec fn has_plain_word(text: Str, word: Text) -> Bool {
  opaque
  chars = text.chars.list()
  any from in 0..chars.size {
    any to in 0..=chars.size {
      stands_alone(chars, from, to) and spelling(chars[from..to]).lower_ascii() == word
    }
  }
}

// The keys of some words, in order.
pub type Phrase = List<Text>

pub fn words_of(text: Str) -> Phrase {
  claim if text.is_empty() { result.is_empty() }
  claim every word: Text {
    if has_plain_word(text, word) { result.has(word) }
  }

  tokens = tokens_of(text)
  prove every word: Text {
    if has_plain_word(text, word) { has_key(tokens, word.bytes) }
  } by {
    plain_word_has_a_token(text, word, tokens)
  }

  tokens.filter(token => token.is_word()).map(token => token.key)
}

// Returns a place where the phrase begins among the words. An empty phrase is nowhere.
pub fn find_phrase(words: [Text], phrase: [Text]) -> Size? {
  claim (result is none) == not has_phrase(words, phrase)

  if phrase.is_empty() { return none }
  for at in 0..words.size - phrase.size + 1 {
    if words[at..at + phrase.size] == phrase { return at }
  }

  none
}

pub spec fn has_phrase(words: [Text], phrase: [Text]) -> Bool {
  phrase.size > 0
    and any at in 0..words.size - phrase.size + 1 { words[at..at + phrase.size] == phrase }
}
