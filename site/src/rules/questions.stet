// What the page offers and points out, when it asks about names.
import ./answers { Meaning }
import ./doubts { could_be_name }
import ./passages { Match, Passage, spots_of }
import ./report { PersonNumber, Report }
import ./words { tokens_of }

// The answers to offer, which are these people, the two that name nobody, and the present one.
pub fn choices_for(found: Match, people: [PersonNumber]) -> List<Meaning> {
  var choices = people.map(number => Meaning.person(number))
  if found.meaning is some(:person(number)) and not people.has(number) {
    choices.push(:person(number))
  }

  choices.push(:unlisted)
  choices.push(
    :wording(if found.meaning is some(:wording(text)) { text } else { found.spot.mention.text })
  )
  choices
}

pub fn describe(meaning: Meaning, report: Report) -> Text {
  match meaning {
    :person(number) => report.name_and_role(number)
    :unlisted => "Someone else"
    :wording(_) => "Not a person"
  }
}

pub fn is_mentioned(report: Report, number: PersonNumber) -> Bool {
  spots_of(report).any(spot => spot.mention.candidates.has(number))
}

// Capitalized words that match nobody, and so will be printed. One may be a person who was left off
// the list. Titles and instructions seldom begin with a name, so their first words are skipped.
pub fn unmatched_capitals(passages: [Passage]) -> List<Text> {
  var words = List<Text>()
  for passage in passages {
    for place, part in passage.parts {
      :prose(prose) = part else continue
      for at, token in tokens_of(prose) {
        if place == 0 and at == 0 and passage.source is not :event(_) | :cause { continue }
        if could_be_name(token) and not words.has(token.text) { words.push(token.text) }
      }
    }
  }

  words
}
