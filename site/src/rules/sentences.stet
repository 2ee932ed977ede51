// Where a sentence begins and ends, and where a word has a capital whether or not it's a name.
import unicode
import ./titles { Title }
import ./withheld { is_initial }
import ./words { Token }

// The part of a sentence that comes before this token.
pub fn sentence_before(tokens: [Token], start: Int) -> [Token] {
  var from = start
  while from > 0 and not ends_sentence(tokens, from - 1) { from -= 1 }
  tokens[from..start]
}

// The part of a sentence that comes after the tokens up to `end`.
pub fn sentence_after(tokens: [Token], end: Int) -> [Token] {
  var to = end
  while to < tokens.size and not ends_sentence(tokens, to - 1) { to += 1 }
  tokens[end..to]
}

fn ends_sentence(tokens: [Token], at: Int) -> Bool {
  text = tokens[at].text
  text.has('\n')
    or (text.bytes.any(byte => byte is '.' | '!' | '?')
      and text.has(' ')
      and not is_abbreviation_dot(tokens, at))
}

// This gap is the full stop of "J. Garcia" or "Dr. Garcia".
pub fn is_abbreviation_dot(tokens: [Token], at: Int) -> Bool {
  word = tokens.get(at - 1) else return false
  unicode.trim(tokens[at].text) == "."
    and word.is_capitalized()
    and (is_initial(word.key) or (Title.from_name(word.key) is some(title) and title.has_inner_dot))
}

// Any word has a capital at the start of a sentence, a quotation or an item in a list.
pub fn expects_capital(before: [Token]) -> Bool {
  not before.any(token => token.is_word()) or before[before.size - 1].text.trim() is not "" | ","
}

// A sentence may also begin after a list's number, a colon or an opening quotation mark.
pub fn opens_sentence(before: [Token]) -> Bool {
  if before.all(token => not token.is_word() or token.key.parse_digits(10) is not none) {
    return true
  }

  gap = before[before.size - 1].text
  gap.bytes.any(byte => byte is '.' | '!' | '?' | ':')
    or gap.chars.list().last() is some('"' | '“' | '‘' | '\'')
}
