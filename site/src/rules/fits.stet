// Fits the ways in which people might be written about to the words at one place in a text.
import unicode
import ./doubts { Doubt }
import ./english
import ./joints { is_joined_to_next, is_joined_to_previous, joined_words }
import ./likeness { resembles }
import ./report { PersonNumber }
import ./roster { Form, Roster, spelling_as_name }
import ./sentences { expects_capital, is_abbreviation_dot }
import ./words { Token, is_apostrophe }

// A form that fits the tokens from `start` up to `end`. Its doubt is about how they're spelled.
pub data Fit {
  person: PersonNumber?,
  start: Int,
  end: Int,
  doubt: Doubt?,
  is_whole: Bool,
  is_lone_nickname: Bool,
}

// The higher rank wins, and each field only counts if those before it are equal. So a fit that
// leaves the V of "Tom V-belts" beats one that takes it, then the longest wins, and then one that's
// spelled exactly.
data Rank { leaves_next_word_whole: Bool, end: Int, is_exact: Bool }

Rank is Ordered

fn Fit.rank(self, tokens: [Token]) -> Rank {
  Rank {
    leaves_next_word_whole: not is_joined_to_next(tokens, @end - 1),
    end: @end,
    is_exact: @doubt is none,
  }
}

// There's more than one if several forms fit equally well, as when two people are called Sam.
pub fn best_fits(tokens: [Token], start: Int, roster: Roster, extra_forms: [Form]) -> List<Fit> {
  claim every fit in result { start == fit.start <= fit.end <= tokens.size }

  if not tokens[start].is_word() { return [] }

  var fits = List<Fit>()
  for first in possible_words(tokens, start, roster) {
    forms = roster.forms.get(first) else continue
    fits.append(forms.filter_map(form => fit_of(form, tokens, start)))
  }

  fits.append(extra_forms.filter_map(form => fit_of(form, tokens, start)))
  fits.retain(fit => not fit.has_false_initial(tokens, roster))
  best = fits.map(fit => fit.rank(tokens)).max() else return []
  fits.filter(fit => fit.rank(tokens) == best)
}

// The words that a token could stand for: a name that it's close to, itself, or a longer word that
// it begins, such as "O'Brien".
fn possible_words(tokens: [Token], at: Int, roster: Roster) -> List<Text> {
  similar = roster.names.filter(
    name => resembles(tokens[at], name) and not is_common_word_by_chance(tokens, at, name)
  )
  similar + [tokens[at].key] + joined_words(tokens, at).map(word => word.0)
}

// The token is a common word that happens to be this name with an "s", in a place where any word
// would have a capital. So "Does it lock?" isn't about Doe, though "it hit Does cart" is.
fn is_common_word_by_chance(tokens: [Token], at: Int, name: Str) -> Bool {
  tokens[at].key.strip_suffix("s") == name
    and english.is_common_with_s(name)
    and expects_capital(tokens[..at])
}

// The fit takes the last letter of another word for an initial, as with the B of "bay 4B Garcia".
// Garcia is found without it.
fn Fit.has_false_initial(self, tokens: [Token], roster: Roster) -> Bool {
  @end != @start + 1
    and is_joined_to_previous(tokens, @start)
    and not is_joined_to_next(tokens, @start)
    and tokens.get(@start + 2) is some(next)
    and roster.names.has(next.key)
}

fn fit_of(form: Form, tokens: [Token], start: Int) -> Fit? {
  claim if result is some(fit) and start <= tokens.size {
    start == fit.start <= fit.end <= tokens.size
  }

  var end = start
  var doubt = form.doubt
  for i, word in form.words {
    if i > 0 and is_gap_in_name(tokens, end) { end += 1 }
    token = try tokens.get(end)
    if form.doubt == :initials and token.text != unicode.upper(token.text) { return none }
    if form.spelling is not none and spelling_as_name(token) != form.spelling { return none }
    if token.text == "a" and form.words.size > 1 { return none }
    if token.key == word {
      end += 1
      continue
    }

    doubt = :similar
    if joined_words(tokens, end).first_where(joined => joined.0 == word) is some((_, word_end)) {
      end = word_end
    } else if token.is_lower_case() == tokens[start].is_lower_case() and resembles(token, word) {
      end += 1
    } else {
      return none  // "Sam turned" is Sam and a verb, even if he's Sam Turner.
    }
  }

  Fit {
    person: form.person,
    start,
    end,
    doubt,
    is_whole: form.is_whole,
    is_lone_nickname: form.is_lone_nickname,
  }
}

// This gap could come between two words of one name.
pub fn is_gap_in_name(tokens: [Token], at: Int) -> Bool {
  gap = tokens.get(at) else return false
  if gap.is_word() or gap.text.has('\n') { return false }
  match unicode.trim(gap.text).chars.list() {
    [] => true
    [mark] => mark == '-' or is_apostrophe(mark) or is_abbreviation_dot(tokens, at)
    else => false
  }
}
