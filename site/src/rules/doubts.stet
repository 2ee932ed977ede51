// Decides which matches to ask about, and why.
import unicode
import ./english
import ./fits { Fit, is_gap_in_name }
import ./report { PersonNumber }
import ./roster { Roster }
import ./sentences { expects_capital, is_abbreviation_dot, opens_sentence }
import ./titles { Title, title_in }
import ./withheld { is_initial }
import ./words { Token }

pub table Doubt | explanation: Str {
  shared        | "More than one listed person goes by this."
  similar       | "This is close to a listed name."
  initials      | "These are a listed person's initials."
  ordinary      | "This is a listed name, but could be an ordinary word."
  namesake      | "With the word beside it, this could be someone else's name."
  overruled     | "You answered about a name here, and the text or the people have changed since."
  nickname      | "This is a nickname, but at the start of a sentence it could be an ordinary word."
}

// Returns the first reason to ask about a match, or none if it's certain. `before` is the part of
// its sentence that comes before it.
pub fn doubt_about(
  fit: Fit,
  candidates: [PersonNumber],
  tokens: [Token],
  before: [Token],
  roster: Roster,
) -> Doubt? {
  claim if result is none { candidates.size <= 1 }

  if fit.doubt is some(spelling_doubt) { return spelling_doubt }
  if candidates.size > 1 { return :shared }
  if could_be_ordinary(before, tokens[fit.start..fit.end], roster) { return :ordinary }

  own_titles = candidates.flat_map(number => roster.titles[number])
  (start, end) = with_own_titles(tokens, fit.start, fit.end, own_titles)
  if has_other_title(tokens, start, end, own_titles) { return :namesake }
  if not fit.is_whole and could_be_in_longer_name(tokens, start, end) { return :namesake }

  follows_own_title = start < fit.start
  if fit.is_lone_nickname and not follows_own_title and opens_sentence(before) { return :nickname }
  none
}

// A match that rests on one telling word is only certain if its sentence suggests nothing else.
fn could_be_ordinary(before: [Token], words: [Token], roster: Roster) -> Bool {
  if words.count(word => roster.names.has(word.key)) > 1 { return false }
  last = words.last_where(word => word.is_word() and title_in(:after_name, word.key) is none)
    else words[0]
  if last.is_lower_case() { return true }
  [word] = words else return false
  if english.calendar_words.has(word.key) { return true }

  is_everyday = english.everyday_names.has(word.key) or english.common_words.has(word.key)
  is_everyday and (expects_capital(before) or word.text == unicode.upper(word.text))
}

// Returns the title that's just before this token.
fn title_before(tokens: [Token], start: Int) -> Title? {
  title = try title_in(:before_name, (try tokens.get(start - 2)).key)
  if is_space_or(".", tokens[start - 1]) { title } else { none }
}

// Returns the title that's just after the tokens up to `end`.
fn title_after(tokens: [Token], end: Int) -> Title? {
  title = try title_in(:after_name, (try tokens.get(end + 1)).key)
  if is_space_or(".,", tokens[end]) { title } else { none }
}

fn is_space_or(marks: Str, gap: Token) -> Bool {
  gap.text.chars.list()
    .all(char => char.is_space() or unicode.is_default_ignorable(char) or marks.contains("{char}"))
}

// Widens a match over the titles beside it that its person is listed with.
fn with_own_titles(tokens: [Token], start: Int, end: Int, own: [Title]) -> (Int, Int) {
  has_before = title_before(tokens, start) is some(title) and own.has(title)
  has_after = title_after(tokens, end) is some(title) and own.has(title)
  (if has_before { start - 2 } else { start }, if has_after { end + 2 } else { end })
}

// "Mrs. Garcia" needn't be Mr. Garcia, nor "John Smith Sr." John Smith. A match may have taken in
// the title that it begins with.
fn has_other_title(tokens: [Token], start: Int, end: Int, own: [Title]) -> Bool {
  (title_in(:before_name, tokens[start].key) is some(title) and not own.has(title))
    or (title_before(tokens, start) is some(title) and not own.has(title))
    or (title_after(tokens, end) is some(title) and not own.has(title))
}

// "Pedro Garcia", "P. Garcia" and "Dr. Maria Ruiz" needn't be Maria Garcia.
fn could_be_in_longer_name(tokens: [Token], start: Int, end: Int) -> Bool {
  (is_gap_in_name(tokens, start - 1) and is_name_or_initial(tokens, start - 2))
    or (is_gap_in_name(tokens, end) and is_name_or_initial(tokens, end + 1))
}

fn is_name_or_initial(tokens: [Token], at: Int) -> Bool {
  token = tokens.get(at) else return false
  if token.text is "A" | "I" {
    return at + 1 < tokens.size and is_abbreviation_dot(tokens, at + 1)
  }

  could_be_name(token) or (token.is_capitalized() and is_initial(token.key))
}

pub fn could_be_name(token: Token) -> Bool {
  token.is_capitalized()
    and token.text != unicode.upper(token.text)
    and not english.common_words.has(token.key)
    and not english.calendar_words.has(token.key)
}
