// The last thing that every line of a shared copy goes through. It knows nothing of who was meant,
// or of the supervisor's answers, so no mistake in those can let a listed name out.
import ./lines { Line, Piece }
import ./report { Person, Report }
import ./words { Phrase, find_phrase, has_phrase, tokens_of, words_of }

// These don't point to anyone by themselves, as in "Dr. Patel" or "Big Mike".
const titles: List<Text> = ["mr", "mrs", "ms", "miss", "dr", "jr", "sr", "the", "of", "and"]
const epithets: List<Text> = ["big", "little", "old", "young"]

const blank = Piece { text: "[…]", style: :blank }

pub fn is_initial(word: Str) -> Bool { word.size == 1 }

fn is_telling(word: Str) -> Bool {
  not is_initial(word) and not titles.has(word) and word.parse_digits(10) is none
}

// The words that give a person away even alone, such as a first name or a surname.
pub fn telling_words(person: Person) -> List<Text> {
  in_nicknames =
    person.nicknames.flat_map(nickname => words_of(nickname)).filter(word => not epithets.has(word))
  (words_of(person.name) + in_nicknames).filter(word => is_telling(word))
}

// The text has this name's words in a row, whatever their case, accents and punctuation.
pub spec fn shows_name(text: Str, name: Str) -> Bool { has_phrase(words_of(text), words_of(name)) }

pub spec fn names_nobody(text: Str, report: Report) -> Bool {
  every _, person in report.people {
    not shows_name(text, person.name)
      and every nickname in person.nicknames { not shows_name(text, nickname) }
  }
}

// The phrases that a shared copy mustn't have.
pub type Withheld { pub readonly phrases: List<Phrase> }

pub spec fn Withheld.covers(self, report: Report) -> Bool {
  every _, person in report.people {
    @phrases.has(words_of(person.name))
      and every nickname in person.nicknames { @phrases.has(words_of(nickname)) }
  }
}

pub fn Withheld.new(report: Report) -> Withheld {
  claim result.covers(report)

  whole = report.listed_names().map(name => words_of(name))
  parts = report.people.values()
    .flat_map(person => telling_words(person))
    .map(word => List.filled(1, word))
  Withheld { phrases: whole + parts }
}

pub spec fn Withheld.is_clear(self, text: Str) -> Bool {
  every phrase in @phrases { not has_phrase(words_of(text), phrase) }
}

pub fn Withheld.allows(self, text: Str) -> Bool {
  claim result == @is_clear(text)

  words = words_of(text)
  @phrases.all(phrase => find_phrase(words, phrase) is none)
}

// Blanks whatever is withheld, and leaves a line that has none of it alone.
pub fn Withheld.censor(self, line: Line) -> Line {
  claim @is_clear(result.text())
  claim if @is_clear(line.text()) { result == line }

  if @allows(line.text()) { return line }
  censored = Line { pieces: line.pieces.flat_map(piece => @blank_words(piece)) }

  // A name such as "A.J." can still be spelled across two pieces, and then the whole line goes.
  if @allows(censored.text()) { censored } else { Line { pieces: [] } }
}

fn Withheld.blank_words(self, piece: Piece) -> List<Piece> {
  is_withheld = @mark(words_of(piece.text))
  var pieces = List<Piece>(), words_seen = 0
  for token in tokens_of(piece.text) {
    if token.is_word() and is_withheld[words_seen] {
      pieces.push(blank)
    } else if edit pieces.last() is some(last) and last.style != :blank {
      last.text.add(token.text)
    } else {
      pieces.push(Piece { ..piece, text: token.text })
    }

    if token.is_word() { words_seen += 1 }
  }

  pieces
}

// Says of each word whether it's part of a withheld phrase.
fn Withheld.mark(self, words: [Text]) -> List<Bool> {
  var marks = List.filled(words.size, false)
  for phrase in @phrases {
    for at in 0..words.size - phrase.size + 1 {
      if words[at..at + phrase.size] == phrase { marks[at..at + phrase.size].fill(true) }
    }
  }

  marks
}

pub proof fn allowed_text_names_nobody(withheld: Withheld, report: Report, text: Str) {
  require withheld.covers(report), withheld.allows(text)
  claim names_nobody(text, report)
}
