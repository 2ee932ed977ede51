// Reads the report's free text, and joins each mention to what the supervisor has said about it.
import ./mentions { Mention, could_be_name, segments_of }
import ./report { PersonNumber, Report }
import ./roster { Roster }
import ./words { tokens_of }

// The free text that goes into a shared copy. A row is known by its id.
pub type Source = title | place | event(Int) | damage(Int) | cause | follow_up(Int)

// An answer is tied to the exact sentence that it was given for, and to who could have been meant.
// If either changes, the question is asked again. `repeat` tells identical sentences apart.
pub data Spot { source: Source, mention: Mention, repeat: Int }

// `wording` is for something that isn't a person, and holds what a shared copy says there.
pub type Meaning = person(PersonNumber) | unlisted | wording(Text)

pub data Answer { spot: Spot, meaning: Meaning }

// `meaning` is none while the match is uncertain and unanswered.
pub data Match { spot: Spot, meaning: Meaning? }

pub type Part = prose(Text) | name(Match)
pub data Passage { key source: Source, heading: Text, text: Text, parts: List<Part> }

pub spec fn Part.written(self) -> [u8] {
  match self {
    :prose(text) => text.bytes
    :name(found) => found.spot.mention.text.bytes
  }
}

// The parts make up the whole text, and each name among them means what it should.
pub spec fn is_reading_of(parts: [Part], text: Str, answers: [Answer]) -> Bool {
  parts.flat_map(part => part.written()) == text.trim() and every part in parts {
    if part is :name(found) { is_meant(found.spot, found.meaning, answers) }
  }
}

// The supervisor's answer decides. Without one, a match stands for someone only if it was certain,
// and nobody else could have been meant.
spec fn is_meant(spot: Spot, meaning: Meaning?, answers: [Answer]) -> Bool {
  if any given in answers { given.spot == spot } {
    any given in answers { given.spot == spot and meaning == given.meaning }
  } else if spot.mention.doubt is none and spot.mention.candidates is [number] {
    meaning == some(:person(number))
  } else {
    meaning is none
  }
}

// The report has this text in that field.
pub spec fn is_written(report: Report, source: Source, text: Text) -> Bool {
  not text.is_blank() and match source {
    :title => text == report.title
    :place => text == report.place
    :event(id) => any event in report.events { event.id == id and event.text == text }
    :damage(id) => any damage in report.damage { damage.id == id and damage.item == text }
    :cause => text == report.cause
    :follow_up(id) => any row in report.follow_ups { row.id == id and row.text == text }
  }
}

fn free_texts(report: Report) -> List<(Source, Text, Text)> {
  claim every source: Source {
    every text: Text {
      if is_written(report, source, text) {
        any field in result { field.0 == source and field.2 == text }
      }
    }
  }

  var texts: List<(Source, Text, Text)> = [
    (:title, "Title", report.title),
    (:place, "Place", report.place),
  ]
  for i, event in report.events { texts.push((:event(event.id), "Event {i + 1}", event.text)) }
  for i, damage in report.damage {
    texts.push((:damage(damage.id), "Damage {i + 1}", damage.item))
  }

  texts.push((:cause, "Cause", report.cause))
  for i, row in report.follow_ups { texts.push((:follow_up(row.id), "Action {i + 1}", row.text)) }
  texts
}

// There's a passage for each free text that isn't blank.
pub fn passages_of(report: Report) -> List<Passage> {
  claim every source: Source {
    every text: Text {
      if is_written(report, source, text) {
        any passage in result { passage.source == source and passage.text == text }
      }
    }
  }

  claim every passage in result { is_reading_of(passage.parts, passage.text, report.answers) }

  roster = Roster(report)
  var passages = List<Passage>()
  fields = free_texts(report)
  for at, (source, heading, text) in fields {
    invariant every field in fields[..at] {
      field.2.is_blank()
        or any passage in passages { passage.source == field.0 and passage.text == field.2 }
    }

    if not text.is_blank() {
      passages.push(Passage {
        source,
        heading,
        text,
        parts: parts_of(text, source, report, roster),
      })
    }
  }

  passages
}

fn parts_of(text: Str, source: Source, report: Report, roster: Roster) -> List<Part> {
  claim is_reading_of(result, text, report.answers)

  segments = segments_of(text.trim(), roster)
  var parts = List<Part>(), seen = List<Mention>()
  for at, segment in segments {
    invariant parts.flat_map(part => part.written())
      == segments[..at].flat_map(done => done.written())

    match segment {
      :prose(prose) => parts.push(:prose(prose))
      :mention(mention) => {
        spot = Spot { source, mention, repeat: seen.count(earlier => earlier == mention) }
        seen.push(mention)
        parts.push(:name(Match { spot, meaning: meaning_of(spot, report.answers) }))
      }
    }
  }

  parts
}

fn meaning_of(spot: Spot, answers: [Answer]) -> Meaning? {
  claim if spot.mention.doubt is not none or spot.mention.candidates.size <= 1 {
    is_meant(spot, result, answers)
  }

  // An uncertain match is never settled by a guess.
  claim if spot.mention.doubt is not none and result is some(meaning) {
    answers.has(Answer { spot, meaning })
  }

  if answers.first_where(answer => answer.spot == spot) is some(answer) { return answer.meaning }
  if spot.mention.doubt is not none { return none }
  :person(try spot.mention.candidates.first())
}

// A routine match was certain, and hasn't been overruled.
pub fn Match.is_routine(self) -> Bool {
  @spot.mention.doubt is none
    and @meaning is some(:person(number))
    and @spot.mention.candidates == [number]
}

// The answers to offer, which are these people, the two that name nobody, and the present one.
pub fn Match.choices(self, people: [PersonNumber]) -> List<Meaning> {
  var choices = people.map(number => Meaning.person(number))
  if @meaning is some(:person(number)) and not people.has(number) { choices.push(:person(number)) }
  choices.push(:unlisted)
  choices.push(:wording(if @meaning is some(:wording(text)) { text } else { @spot.mention.text }))
  choices
}

pub fn Meaning.describe(self, report: Report) -> Text {
  match self {
    :person(number) => report.name_and_role(number)
    :unlisted => "Someone else"
    :wording(_) => "Not a person"
  }
}

pub fn Passage.matches(self) -> List<Match> {
  @parts.filter_map(part => if part is :name(found) { some(found) } else { none })
}

pub fn open_question_count(passages: [Passage]) -> Int {
  passages.sum(passage => passage.matches().count(found => found.meaning is none))
}

pub fn is_mentioned(report: Report, number: PersonNumber) -> Bool {
  spots_of(report).any(spot => spot.mention.candidates.has(number))
}

fn spots_of(report: Report) -> List<Spot> {
  passages_of(report).flat_map(passage => passage.matches()).map(found => found.spot)
}

// This also drops the answers about sentences that are no longer in the report.
pub fn answer(edit report: Report, spot: Spot, meaning: Meaning) {
  spots = spots_of(report)
  report.answers.retain(given => given.spot != spot and spots.has(given.spot))
  report.answers.push(Answer { spot, meaning })
}

// Capitalized words that match nobody, and so will be printed. One may be a person who was left off
// the list. Titles and instructions seldom begin with a name, so their first words are skipped.
pub fn unmatched_capitals(passages: [Passage]) -> List<Text> {
  var words = List<Text>()
  for passage in passages {
    for place, part in passage.parts {
      :prose(prose) = part else continue
      for at, token in tokens_of(prose) {
        if place == 0 and at == 0 and passage.source is not :event(_) | :cause { continue }
        if could_be_name(token) and not words.has(token.text) { words.push(token.text) }
      }
    }
  }

  words
}
