// The last thing that every line of a shared copy goes through. It knows nothing of who was meant,
// or of the supervisor's answers, so no mistake in those can let a listed name out.
import ./blanking { has_only_blanked, is_blanked_from, keeps_other_tokens, text_in }
import ./lines { Line, Piece }
import ./report { Person, Report }
import ./titles { is_title_or_small_word }
import ./words { Phrase, find_phrase, has_phrase, has_plain_word, tokens_of, words_of }

// In a nickname, these don't point to anyone by themselves, as in "Big Mike".
const epithets: List<Text> = ["big", "little", "old", "young"]

pub fn is_initial(word: Str) -> Bool { word.size == 1 }

fn is_telling(word: Str) -> Bool {
  claim result == not is_anonymous(word)

  not is_initial(word) and not is_title_or_small_word(word) and word.parse_digits(10) is none
}

// The words that give a person away even alone, such as a first name or a surname.
pub fn telling_words(person: Person) -> List<Text> {
  claim every word: Text {
    if gives_away(word, person) { result.has(word) }
  }

  claim every word in result { gives_away(word, person) }

  (words_of(person.name) + nickname_words(person)).filter(word => is_telling(word))
}

fn nickname_words(person: Person) -> List<Text> {
  claim every word: Text {
    if is_in_nickname(word, person) { result.has(word) }
  }

  claim every word in result { is_in_nickname(word, person) }

  person.nicknames.flat_map(nickname => words_of(nickname)).filter(word => not epithets.has(word))
}

// Any word of a name or a nickname gives its owner away, with these exceptions. They're written out
// again here, so that adding to titles.stet or `epithets` can't let a name out unnoticed.
pub spec fn gives_away(word: Text, person: Person) -> Bool {
  not is_anonymous(word) and (words_of(person.name).has(word) or is_in_nickname(word, person))
}

pub spec fn is_anonymous(word: Str) -> Bool {
  opaque
  word.size == 1
    or word.parse_digits(10) is not none
    or word is "mr" | "mrs" | "ms" | "miss" | "dr" | "jr" | "sr" | "the" | "of" | "and"
}

spec fn is_epithet(word: Str) -> Bool { word is "big" | "little" | "old" | "young" }

spec fn is_in_nickname(word: Text, person: Person) -> Bool {
  opaque
  not is_epithet(word) and any nickname in person.nicknames { words_of(nickname).has(word) }
}

// The text has this name's words in a row, whatever their case, accents and punctuation.
pub spec fn shows_name(text: Str, name: Str) -> Bool { has_phrase(words_of(text), words_of(name)) }

pub spec fn names_nobody(text: Str, report: Report) -> Bool {
  every _, person in report.people {
    not shows_name(text, person.name)
      and (every nickname in person.nicknames { not shows_name(text, nickname) })
      and every word in words_of(text) { not gives_away(word, person) }
  }
}

// The same for a first name, a surname or a nickname in the letters A to Z, as a reader would judge
// it. This doesn't go by `words_of`, so no mistake there could make it true.
pub spec fn spells_no_name(text: Str, report: Report) -> Bool {
  every _, person in report.people {
    every word: Text {
      if has_plain_word(text, word) and not is_anonymous(word) {
        not has_plain_word(person.name, word)
          and (is_epithet(word)
            or every nickname in person.nicknames { not has_plain_word(nickname, word) })
      }
    }
  }
}

// A shared copy mustn't have any of `phrases`, which are the whole names, or of their telling
// `words`. `all_words` has their initials and titles too.
pub type Withheld {
  pub readonly phrases: List<Phrase>,
  pub readonly words: List<Text>,
  pub readonly all_words: List<Text>,
}

pub spec fn Withheld.covers(self, report: Report) -> Bool {
  every _, person in report.people {
    @has_name(person.name)
      and (every nickname in person.nicknames { @has_name(nickname) })
      and every word: Text {
        if gives_away(word, person) { @words.has(word) }
      }
  }
}

spec fn Withheld.has_name(self, name: Str) -> Bool {
  words_of(name) returns _ and @phrases.has(words_of(name))
}

pub spec fn Withheld.has_only(self, report: Report) -> Bool {
  (every phrase in @phrases { is_listed(phrase, report) })
    and (every word in @words {
      any _, person in report.people { gives_away(word, person) }
    })
    and every word in @all_words {
      any phrase in @phrases { phrase.has(word) }
    }
}

spec fn is_listed(phrase: Phrase, report: Report) -> Bool {
  any _, person in report.people {
    phrase == words_of(person.name)
      or any nickname in person.nicknames { phrase == words_of(nickname) }
  }
}

pub fn Withheld.new(report: Report) -> Withheld {
  claim result.covers(report)
  claim result.has_only(report)

  phrases = report.listed_names().map(name => words_of(name))
  Withheld {
    phrases,
    all_words: phrases.flat_map(phrase => phrase),
    words: report.people.values().flat_map(person => telling_words(person)),
  }
}

pub spec fn Withheld.is_clear(self, text: Str) -> Bool {
  (every phrase in @phrases { not has_phrase(words_of(text), phrase) })
    and every word in words_of(text) { not @words.has(word) }
}

pub spec fn Withheld.spells_none(self, text: Str) -> Bool {
  every word in @words { not has_plain_word(text, word) }
}

pub fn Withheld.allows(self, text: Str) -> Bool {
  claim result == @is_clear(text)
  claim if result { @spells_none(text) }

  words = words_of(text)
  @phrases.all(phrase => find_phrase(words, phrase) is none)
    and words.all(word => not @words.has(word))
}

// Blanks whatever is withheld, and leaves a line that has none of it alone.
pub fn Withheld.censor(self, line: Line) -> Line {
  claim @is_clear(result.text()) and @spells_none(result.text())
  claim if @is_clear(line.text()) {
    result == line
  } else {
    has_only_blanked(result, line, @all_words) or result.pieces.is_empty()
  }

  if @allows(line.text()) { return line }
  censored = @blank_line(line, :names)
  if @allows(censored.text()) { return censored }

  // A name such as "A.J." can still be spelled across two pieces. Then each "a" and "j" goes, and
  // if even that isn't enough, the whole line does.
  stricter = @blank_line(line, :all_words)
  if @allows(stricter.text()) { stricter } else { Line { pieces: [] } }
}

type Reach = names | all_words

fn Withheld.blank_line(self, line: Line, reach: Reach) -> Line {
  claim has_only_blanked(result, line, @all_words)

  groups = line.pieces.map(piece => @blank_piece(piece, reach))
  Line { pieces: groups.flat_map(group => group) }
}

fn Withheld.blank_piece(self, piece: Piece, reach: Reach) -> List<Piece> {
  claim is_blanked_from(result, piece, @all_words)

  // A label that lost its number could be taken for someone else's.
  if piece.style is :person(_) { return [piece] }

  tokens = tokens_of(piece.text)
  is_withheld = @mark(words_of(piece.text))
  blank = Piece { ..piece, text: "[…]", style: :blank }
  var cut = List<Piece>(), words_seen = 0
  for at, token in tokens {
    invariant keeps_other_tokens(cut, tokens[..at], @all_words)

    is_blanked = token.is_word()
      and (reach == :all_words or is_withheld[words_seen])
      and @all_words.has(token.key)
    cut.push(if is_blanked { blank } else { Piece { ..piece, text: token.text } })
    if token.is_word() { words_seen += 1 }
  }

  joined(cut, is_label: not piece.is_prose())
}

// Joins the pieces that lie between two blanks. A label such as "[another person]" stays in one.
fn joined(cut: [Piece], is_label: Bool) -> List<Piece> {
  claim text_in(result) == text_in(cut)

  var pieces = List<Piece>()
  for at, piece in cut {
    invariant text_in(pieces) == text_in(cut[..at])

    if edit pieces.last() is some(last) and (is_label or (piece.is_prose() and last.is_prose())) {
      last.text.add(piece.text)
    } else {
      pieces.push(piece)
    }
  }

  pieces
}

// Says of each word whether it's part of a withheld phrase.
fn Withheld.mark(self, words: [Text]) -> List<Bool> {
  var marks = words.map(word => @words.has(word))
  for phrase in @phrases {
    for at in 0..words.size - phrase.size + 1 {
      if words[at..at + phrase.size] == phrase { marks[at..at + phrase.size].fill(true) }
    }
  }

  marks
}

pub proof fn allowed_text_names_nobody(withheld: Withheld, report: Report, text: Str) {
  require withheld.covers(report), withheld.is_clear(text)
  claim names_nobody(text, report)
}

pub proof fn allowed_text_spells_no_name(withheld: Withheld, report: Report, text: Str) {
  require withheld.covers(report), withheld.spells_none(text)
  claim spells_no_name(text, report)
}

pub proof fn text_that_names_nobody_is_allowed(withheld: Withheld, report: Report, text: Str) {
  require withheld.has_only(report)
  claim if names_nobody(text, report) { withheld.is_clear(text) }
}
