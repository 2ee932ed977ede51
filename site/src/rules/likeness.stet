// Whether a word is close enough to a name to be worth a question.
import ./english
import ./words { Token }

// A word in lower case has to be near a long name, or every "same" would be taken for Sam.
pub fn resembles(token: Token, name: Str) -> Bool {
  word = token.key
  if word == name or english.common_words.has(word) { return false }
  if name.size >= 6 and (word.contains(name) or is_one_slip_apart(word, name)) { return true }
  if not token.is_capitalized() { return false }
  if english.are_forms_of_one_name(word, name) { return true }
  if word.size < 3 or name.size < 3 { return false }
  name.starts_with(word)
    or name.ends_with(word)
    or word.starts_with(name)
    or is_one_slip_apart(word, name)
}

// A slip adds, drops or changes one letter, or swaps two neighbors.
fn is_one_slip_apart(one: Str, other: Str) -> Bool {
  // One slip can't change both ends of a name, and this rules out most words cheaply.
  if one.bytes.first() != other.bytes.first() and one.bytes.last() != other.bytes.last() {
    return false
  }

  (a, b) = (one.chars.list(), other.chars.list())
  var start = 0, a_end = a.size, b_end = b.size
  while start < min(a_end, b_end) and a[start] == b[start] { start += 1 }
  while start < min(a_end, b_end) and a[a_end - 1] == b[b_end - 1] {
    a_end -= 1
    b_end -= 1
  }

  match (a_end - start, b_end - start) {
    (0, 1) | (1, 0) | (1, 1) => true
    (2, 2) => a[start] == b[start + 1] and a[start + 1] == b[start]
    else => false
  }
}
