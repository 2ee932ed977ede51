// The words in a name that point to nobody by themselves, as in "Dr. Patel" or "Anne of Ayr". The
// censor prints all of these, so `is_anonymous` in withheld.stet lists them again, as a check.

pub type Place = before_name | after_name

// A title that `joins_match` is matched together with anyone's name, even if they aren't listed
// with it. So a label replaces all of "Mrs. Garcia", but leaves the Miss of "Miss Garcia".
//
// The full stop after one that `has_inner_dot` doesn't end a sentence, as in "We told Dr. Garcia".
// Miss is no abbreviation, and a sentence may well end with Jr. or Sr.
pub table Title | place: Place | joins_match: Bool | has_inner_dot: Bool {
  mr            | :before_name | true              | true
  mrs           | :before_name | true              | true
  ms            | :before_name | true              | true
  dr            | :before_name | true              | true
  miss          | :before_name | false             | false
  jr            | :after_name  | false             | false
  sr            | :after_name  | false             | false
}

// Each of these functions takes a word's key, which is in lower case.
pub fn is_title(word: Str) -> Bool { Title.from_name(word) is not none }

// Returns the title that this word is, if it's one that goes in that place.
pub fn title_in(place: Place, word: Str) -> Title? {
  title = try Title.from_name(word)
  if title.place == place { title } else { none }
}

pub fn is_small_word(word: Str) -> Bool { word is "the" | "of" | "and" }

pub fn is_title_or_small_word(word: Str) -> Bool { is_title(word) or is_small_word(word) }
