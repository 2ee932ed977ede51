// The ways in which the listed people might be written about.
import unicode
import ./doubts { Doubt }
import ./english
import ./joints { Ending, endings_of }
import ./report { Person, PersonNumber, Report }
import ./titles { Title, is_small_word, is_title, is_title_or_small_word }
import ./withheld { is_initial, telling_words }
import ./words { Phrase, Token, is_apostrophe, tokens_of, words_of }

pub data Form {
  // This is none for words that were overruled, which are found even if nobody goes by them now.
  person: PersonNumber?,
  words: Phrase,
  doubt: Doubt? = none,
  // If this is given, the form only fits a word with just these accents.
  spelling: Text? = none,
  // It has both the first name and the last.
  is_whole: Bool = false,
  // It's one word, which only a nickname has.
  is_lone_nickname: Bool = false,
  // Words that were overruled bring their own, since the roster may no longer have them.
  endings: List<Ending> = [],
}

// `forms` is keyed by each form's first word, and `names` has everyone's telling words. `titles`
// has those that are in each person's name or nicknames.
pub type Roster {
  pub readonly forms: Map<Text, List<Form>> = Map(),
  pub readonly names: List<Text> = [],
  pub readonly titles: Map<PersonNumber, List<Title>> = Map(),
  pub readonly endings: List<Ending> = [],
}

// This is enough for "van der Berg". A longer stretch of a name is found in several parts.
const longest_part = 3
const joining_titles = Title.all.filter(title => title.joins_match)

pub fn Roster.new(report: Report) -> Roster {
  var roster = Roster { endings: endings_of(report.listed_names()) }
  for number, person in report.people {
    roster.names.extend(telling_words(person))
    name = words_of(person.name)
    listed = name + person.nicknames.flat_map(nickname => words_of(nickname))
    roster.titles[number] = listed.filter_map(word => Title.from_name(word))
    for words in spellings(person) {
      is_lone_nickname = words is [word] and not name.has(word)
      roster.add(Form {
        person: number,
        words,
        is_whole: is_whole_name(words, person),
        is_lone_nickname,
      })
    }

    for words in initials(person) { roster.add(Form { person: number, words, doubt: :initials }) }
    for word in run_together(person) + with_s_added(person) + with_apostrophe_and_s(person) {
      roster.add(Form { person: number, words: [word], doubt: :similar })
    }

    for token in lookalikes(person.name) {
      spelling = spelling_as_name(token) else continue
      roster.add(Form { person: number, words: [token.key], doubt: :ordinary, spelling })
    }
  }

  roster
}

fn Roster.add(edit self, form: Form) {
  if form.words.first() is some(first) { @forms.get_or_insert(first, []).push(form) }
}

// "Okafor, Sam" is spoken of as Sam Okafor.
fn spoken_name(person: Person) -> Phrase {
  (before, after) = person.name.cut(',')
  words_of(after else "") + words_of(before)
}

fn is_whole_name(words: Phrase, person: Person) -> Bool {
  spoken_name(person).filter(word => not is_title_or_small_word(word)) is [first, .., last]
    and words.size > 1
    and words.has(first)
    and words.has(last)
}

fn spellings(person: Person) -> List<Phrase> {
  nicknames = person.nicknames.map(nickname => words_of(nickname))
  name = spoken_name(person)
  telling = telling_words(person)
  shorter =
    parts_of(name) + nicknames.flat_map(nickname => parts_of(nickname)) + pairings(name, nicknames)
  nicknames
    + [words_of(person.name)]
    + shorter.filter(words => words.any(word => telling.has(word)))
}

// No part ends in "the", which would be lost from "I gave Mike the keys".
fn parts_of(name: [Text]) -> List<Phrase> {
  var parts = List<Phrase>()
  for start in 0..name.size {
    for end in start + 1..=min(start + longest_part, name.size) {
      if not is_small_word(name[end - 1]) { parts.push(name[start..end]) }
    }
  }

  parts
}

// These are forms such as "Sam O.", "S. Okafor", "Mr. Okafor" and "Sammy Okafor". Any word after
// the first may be the surname. If Jose Garcia Lopez had no "Mr. Garcia", that would be taken for
// another Garcia without a question.
fn pairings(spoken: Phrase, nicknames: List<Phrase>) -> List<Phrase> {
  name = without_leading_titles(spoken)
  var pairs = List<Phrase>()
  for part in parts_of(name) {
    for title in joining_titles { pairs.push([title.name] + part) }
  }

  first = name.first() else return []
  for word in name[1..] {
    if initial_of(word) != "i" { pairs.push([first, initial_of(word)]) }
  }

  given: List<Phrase> = [[first], [initial_of(first)]]
  leads = given + nicknames
  for part in parts_of(name[1..]) {
    for lead in leads { pairs.push(lead + part) }
  }

  pairs
}

// "Jr." leads too, once "Sam Okafor, Jr." has been turned round at its comma.
fn without_leading_titles(name: Phrase) -> Phrase {
  start = name.find_where(word => not is_title(word))
  name[(start else name.size)..]
}

// These are forms such as "ONeil", "MJ" for M.J., and the "sokafor" of an email address. Sam E. is
// left out, since that would be "same".
fn run_together(person: Person) -> List<Text> {
  spellings(person)
    .filter(
      words => words.size > 1 and (is_initial(words[0]) or not is_initial(words[words.size - 1]))
    )
    .map(words => words.join(""))
    .filter(word => not english.common_words.has(word))
}

// Each word that's withheld by itself, as it's written in "martas cart".
pub fn with_s_added(person: Person) -> List<Text> {
  whole = (person.nicknames + [person.name]).map(name => words_of(name))
  (telling_words(person) + whole.filter(words => words.size == 1).map(words => words[0]))
    .filter(word => not english.is_common_with_s(word))
    .map(word => "{word}s")
}

// These are the keys of "Sa'ds" and "O'Briens", once their parts are joined.
fn with_apostrophe_and_s(person: Person) -> List<Text> {
  (person.nicknames + [person.name])
    .flat_map(name => unicode.words(name).map(word => word.chars.list()))
    .filter(chars => chars.any(char => is_apostrophe(char)))
    .map(chars => chars.filter(char => not is_apostrophe(char)).map(char => "{char}").join(""))
    .map(word => "{words_of(word).join("")}s")
    .filter(word => not is_initial(word) and not english.common_words.has(word))
}

// The censor takes the O of Sandra O for an initial and Thế for "the", so they have to be found
// here. The O of "Sam O." or O'Neil isn't a name by itself.
fn lookalikes(name: Str) -> List<Token> {
  tokens = tokens_of(name)
  var found = List<Token>()
  for at, token in tokens {
    is_abbreviated = tokens.get(at + 1) is some(gap)
      and gap.text.chars.list() is [mark, ..]
      and (mark == '.' or is_apostrophe(mark))
    if (is_initial(token.key) or is_title_or_small_word(token.key)) and not is_abbreviated {
      found.push(token)
    }
  }

  found
}

// The word with its accents, unless it's written as a title or a small word would be, like "Dr" or
// "A".
pub fn spelling_as_name(token: Token) -> Text? {
  capitals = unicode.upper(unicode.nfc(token.text))
  has_accents = token.text.lower_ascii() != token.key
  is_in_capitals = token.is_capitalized() and token.text == capitals
  if has_accents or (is_in_capitals and not english.common_words.has(token.key)) {
    capitals
  } else {
    none
  }
}

// "DJ" may be written "D.J.", and the other way round.
fn initials(person: Person) -> List<Phrase> {
  var forms = List<Phrase>()
  capitalized = tokens_of(person.name).filter(token => token.is_capitalized())
  for word in person.nicknames + capitalized.map(token => token.text) {
    letters = words_of(word.chars.list().map(char => "{char}.").join(""))
    if letters.size > 1 and word == unicode.upper(word) { forms.push(letters) }
  }

  listed = words_of(person.name).filter(word => is_initial(word))
  if listed.size > 1 { forms += [listed, [listed.join("")]] }

  [first, .., last] = spoken_name(person).map(word => initial_of(word)) else return forms
  forms.push([first, last])
  forms.push([first + last])
  forms
}

fn initial_of(word: Str) -> Text { "{word.chars.list()[0]}" }
