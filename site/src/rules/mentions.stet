// Finds the listed people in a text, and says which matches are uncertain.
import unicode
import ./english
import ./fits { Fit, best_fits, is_gap_in_name }
import ./joints { with_endings }
import ./report { PersonNumber }
import ./roster { Form, Roster }
import ./sentences {
  expects_capital, is_abbreviation_dot, opens_sentence, sentence_after, sentence_before,
}
import ./titles { Title, title_in }
import ./withheld { is_initial }
import ./words { Token, text_of, tokens_of }

pub table Doubt | explanation: Str {
  shared        | "More than one listed person goes by this."
  similar       | "This is close to a listed name."
  initials      | "These are a listed person's initials."
  ordinary      | "This is a listed name, but could be an ordinary word."
  namesake      | "With the word beside it, this could be someone else's name."
  overruled     | "You answered about a name here, and the text or the people have changed since."
  nickname      | "This is a nickname, but at the start of a sentence it could be an ordinary word."
}

// `before` and `after` are the rest of the sentence.
pub data Mention {
  before: Text,
  text: Text,
  after: Text,
  candidates: List<PersonNumber>,
  doubt: Doubt?,
}

pub type Segment = prose(Text) | mention(Mention)

pub spec fn Segment.written(self) -> [u8] {
  match self {
    :prose(text) => text.bytes
    :mention(mention) => mention.text.bytes
  }
}

pub fn segments_of(text: Str, roster: Roster, extra_forms: [Form] = []) -> List<Segment> {
  claim result.flat_map(segment => segment.written()) == text
  claim every segment in result {
    if segment is :mention(mention) and mention.doubt is none { mention.candidates.size <= 1 }
  }

  endings = roster.endings + extra_forms.flat_map(form => form.endings)
  tokens = with_endings(tokens_of(text), endings)
  var segments = List<Segment>(), done = 0
  for start in 0..tokens.size {
    invariant segments.flat_map(segment => segment.written())
      == tokens[..done].flat_map(token => token.text.bytes)

    if start < done { continue }
    fits = best_fits(tokens, start, roster, extra_forms)
    if fits.is_empty() { continue }
    if done < start { segments.push(:prose(text_of(tokens[done..start]))) }
    segments.push(:mention(mention_of(tokens, fits, roster)))
    done = fits[0].end
  }

  if done < tokens.size { segments.push(:prose(text_of(tokens[done..]))) }
  segments
}

fn mention_of(tokens: [Token], fits: [Fit], roster: Roster) -> Mention {
  require not fits.is_empty(), 0 <= fits[0].start <= fits[0].end <= tokens.size
  claim result.text == tokens[fits[0].start..fits[0].end].flat_map(token => token.text.bytes)
  claim if result.doubt is none { result.candidates.size <= 1 }

  (start, end) = (fits[0].start, fits[0].end)
  (before, words) = (sentence_before(tokens, start), tokens[start..end])
  candidates = Map.of(fits.filter_map(fit => fit.person), person => (person, true)).keys().sorted()
  own_titles = candidates.flat_map(number => roster.titles[number])
  (first, last) = with_own_titles(tokens, start, end, own_titles)
  doubt: Doubt? = if fits[0].doubt is some(found) {
    found
  } else if candidates.size > 1 {
    :shared
  } else if words.count(word => roster.names.has(word.key)) <= 1
      and could_be_ordinary(before, words) {
    :ordinary
  } else if has_other_title(tokens, first, last, own_titles)
      or (not fits[0].is_whole and could_be_in_longer_name(tokens, first, last)) {
    :namesake
  } else if fits[0].is_lone_nickname and first == start and opens_sentence(before) {
    :nickname
  } else {
    none
  }

  Mention {
    before: text_of(before),
    text: text_of(words),
    after: text_of(sentence_after(tokens, end)).trim_end(),
    candidates,
    doubt,
  }
}

// A match that rests on one telling word is only certain if its sentence suggests nothing else.
fn could_be_ordinary(before: [Token], words: [Token]) -> Bool {
  last = words.last_where(word => word.is_word() and title_in(:after_name, word.key) is none)
    else words[0]
  if last.is_lower_case() { return true }
  [word] = words else return false
  if english.calendar_words.has(word.key) { return true }

  is_everyday = english.everyday_names.has(word.key) or english.common_words.has(word.key)
  is_everyday and (expects_capital(before) or word.text == unicode.upper(word.text))
}

// Returns the title that's just before this token.
fn title_before(tokens: [Token], start: Int) -> Title? {
  title = try title_in(:before_name, (try tokens.get(start - 2)).key)
  if is_space_or(".", tokens[start - 1]) { title } else { none }
}

// Returns the title that's just after the tokens up to `end`.
fn title_after(tokens: [Token], end: Int) -> Title? {
  title = try title_in(:after_name, (try tokens.get(end + 1)).key)
  if is_space_or(".,", tokens[end]) { title } else { none }
}

fn is_space_or(marks: Str, gap: Token) -> Bool {
  gap.text.chars.list()
    .all(char => char.is_space() or unicode.is_default_ignorable(char) or marks.contains("{char}"))
}

// Widens a match over the titles beside it that its person is listed with.
fn with_own_titles(tokens: [Token], start: Int, end: Int, own: [Title]) -> (Int, Int) {
  has_before = title_before(tokens, start) is some(title) and own.has(title)
  has_after = title_after(tokens, end) is some(title) and own.has(title)
  (if has_before { start - 2 } else { start }, if has_after { end + 2 } else { end })
}

// "Mrs. Garcia" needn't be Mr. Garcia, nor "John Smith Sr." John Smith. A match may have taken in
// the title that it begins with.
fn has_other_title(tokens: [Token], start: Int, end: Int, own: [Title]) -> Bool {
  (title_in(:before_name, tokens[start].key) is some(title) and not own.has(title))
    or (title_before(tokens, start) is some(title) and not own.has(title))
    or (title_after(tokens, end) is some(title) and not own.has(title))
}

// "Pedro Garcia", "P. Garcia" and "Dr. Maria Ruiz" needn't be Maria Garcia.
fn could_be_in_longer_name(tokens: [Token], start: Int, end: Int) -> Bool {
  (is_gap_in_name(tokens, start - 1) and is_name_or_initial(tokens, start - 2))
    or (is_gap_in_name(tokens, end) and is_name_or_initial(tokens, end + 1))
}

fn is_name_or_initial(tokens: [Token], at: Int) -> Bool {
  token = tokens.get(at) else return false
  if token.text is "A" | "I" {
    return at + 1 < tokens.size and is_abbreviation_dot(tokens, at + 1)
  }

  could_be_name(token) or (token.is_capitalized() and is_initial(token.key))
}

pub fn could_be_name(token: Token) -> Bool {
  token.is_capitalized()
    and token.text != unicode.upper(token.text)
    and not english.common_words.has(token.key)
    and not english.calendar_words.has(token.key)
}
