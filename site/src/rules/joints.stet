// Where a word that a reader sees, such as "V-belts" or "Sa'd", is more than one token.
import ./withheld { is_initial }
import ./words { Token, is_apostrophe, tokens_of }

pub fn is_joining_mark(char: Char) -> Bool { char is '-' | '‐' | '‑' or is_apostrophe(char) }

// This gap is the mark inside a word such as "V-belts" or "O'Brien". That of "she'll" isn't one.
fn is_joint(tokens: [Token], at: Int) -> Bool {
  0 < at < tokens.size - 1
    and tokens[at].text.chars.list() is [mark]
    and is_joining_mark(mark)
    and not (is_apostrophe(mark) and tokens[at + 1].key is "ll" | "ve" | "re")
}

// This is enough for "Ka'i'ulani" or "Abd-al-Rahman", and keeps a long chain of hyphens cheap.
const most_joints = 3

// The keys of the longer words that this token begins, each with the place where it ends. For
// "O'Brien-led", they're "obrien" and "obrienled".
pub fn joined_words(tokens: [Token], start: Int) -> List<(Text, Int)> {
  claim every word in result { start < word.1 <= tokens.size }

  var words = List<(Text, Int)>(), end = start + 1
  while words.size < most_joints and is_joint(tokens, end) {
    end += 2
    words.push((tokens[start..end].map(token => token.key).join(""), end))
  }

  words
}

// The token is a single letter that belongs with what follows it, as in "V-belts", "A4" or "A/C".
pub fn is_joined_to_next(tokens: [Token], at: Int) -> Bool {
  is_initial(tokens[at].key) and joins_a_letter(tokens, at + 1, beyond: at + 2)
}

// The token is a single letter that belongs with what comes before it, as in "size-T" or "4B".
pub fn is_joined_to_previous(tokens: [Token], at: Int) -> Bool {
  is_initial(tokens[at].key) and joins_a_letter(tokens, at - 1, beyond: at - 2)
}

// The token beside a letter is a number, a joint, or a mark that has another letter beyond it.
fn joins_a_letter(tokens: [Token], at: Int, beyond: Int) -> Bool {
  beside = tokens.get(at) else return false
  beside.key.parse_digits(10) is not none
    or is_joint(tokens, at)
    or (beside.text is "/" | "&" | "."
      and tokens.get(beyond) is some(next)
      and is_initial(next.key))
}

// A word's key, and the letter after its apostrophe. "Sa'd" is cut just as "Tom'd" is, with that
// letter in the gap, so only the list of people can tell the two apart.
pub data Ending { word: Text, letter: Char }

// Returns the ending that this gap gives the word before it, and how many bytes it takes.
fn ending_in(word: Token, gap: Token) -> (Ending, Size)? {
  if gap.is_word() { return none }
  [mark, letter, ..] = gap.text.chars.list() else return none
  if not is_apostrophe(mark) or letter.lower_ascii() is not 'a'..='z' { return none }
  (Ending { word: word.key, letter: letter.lower_ascii() }, "{mark}{letter}".size)
}

// The endings that are part of these names. An s is a possessive if its word is also listed without
// it, as when Tom Lee is known as "Tom's boy".
pub fn endings_of(names: [Text]) -> List<Ending> {
  var endings = List<Ending>(), bare = List<Text>()
  for name in names {
    tokens = tokens_of(name)
    for at, word in tokens {
      if tokens.get(at + 1) is some(gap) and ending_in(word, gap) is some((ending, _)) {
        endings.push(ending)
      } else {
        bare.push(word.key)
      }
    }
  }

  endings.filter(ending => ending.letter != 's' or not bare.has(ending.word))
}

// Moves each of these endings from its gap into its word, which keeps its key.
pub fn with_endings(tokens: [Token], endings: [Ending]) -> List<Token> {
  claim result.flat_map(token => token.text.bytes) == tokens.flat_map(token => token.text.bytes)

  var moved = List<Token>()
  for at, token in tokens {
    invariant moved.flat_map(done => done.text.bytes)
      == tokens[..at].flat_map(done => done.text.bytes)

    if edit moved.last() is some(word)
        and ending_in(word, token) is some((ending, size))
        and endings.has(ending) {
      word.text.add(token.text[..size])
      if size < token.text.size { moved.push(Token { text: token.text[size..], key: "" }) }
    } else {
      moved.push(token)
    }
  }

  moved
}
