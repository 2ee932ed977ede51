// Reads the report's free text, and joins each mention to what the supervisor has said about it.
import ./doubts { Doubt, could_be_name }
import ./joints { endings_of, is_joining_mark }
import ./mentions { Mention, segments_of }
import ./report { PersonNumber, Report }
import ./roster { Form, Roster }
import ./titles { is_title_or_small_word }
import ./withheld { is_initial }
import ./words { tokens_of, words_of }

// The free text that goes into a shared copy. A row is known by its id.
pub type Source = title | place | event(Int) | damage(Int) | cause | follow_up(Int)

// An answer is tied to the exact sentence that it was given for, and to who could have been meant.
// If either changes, the question is asked again. `repeat` tells identical sentences apart, but
// only while there are `twins` of them. That's none in an answer that was saved before it was kept.
pub data Spot { source: Source, mention: Mention, repeat: Int, twins: Int? = none }

// `wording` is for something that isn't a person, and holds what a shared copy says there.
pub type Meaning = person(PersonNumber) | unlisted | wording(Text)

// An answer that has lapsed settles nothing, but is kept for the matches that it disputes.
pub data Answer { spot: Spot, meaning: Meaning, has_lapsed: Bool = false }

pub fn Answer.is_for(self, spot: Spot) -> Bool {
  not @has_lapsed
    and @spot.source == spot.source
    and @spot.repeat == spot.repeat
    and (@spot.twins is none or @spot.twins == spot.twins)
    and (are_twins(@spot.mention, spot.mention) or @is_for_recut(spot.mention))
}

// Earlier releases took the V of "Tom V-belts" into a match, and only parts of "Sa'd Amin" or
// "O'Brien". An answer about one of those is for the match that now stands in its place.
fn Answer.is_for_recut(self, now: Mention) -> Bool {
  was = @spot.mention
  if is_part_of(now, was) {
    return without_initials(was) == without_initials(now)
      and was.candidates.all(number => now.candidates.has(number))
  }

  is_part_of(was, now)
    and now.text.chars.list().any(char => is_joining_mark(char))
    and (now.candidates == was.candidates
      or (@meaning is :person(number) and now.candidates == [number]))
}

fn is_part_of(part: Mention, whole: Mention) -> Bool {
  part.text.size < whole.text.size
    and part.before.starts_with(whole.before)
    and part.after.ends_with(whole.after)
    and part.before + part.text + part.after == whole.before + whole.text + whole.after
}

fn without_initials(mention: Mention) -> List<Text> {
  words_of(mention.text).filter(word => not is_initial(word))
}

// They're the same words in the same sentence. A doubt that only comes from how the sentence reads
// plays no part, since releases have differed on when to raise one.
fn are_twins(one: Mention, other: Mention) -> Bool {
  one.text == other.text
    and one.before == other.before
    and one.after == other.after
    and one.candidates == other.candidates
    and own_doubt(one) == own_doubt(other)
}

fn own_doubt(mention: Mention) -> Doubt? {
  if mention.doubt is some(:ordinary | :namesake | :nickname) { none } else { mention.doubt }
}

// The rest of the sentence is dropped, so that text which was deleted isn't saved for good.
pub fn Answer.lapsed(self) -> Answer {
  claim result.has_lapsed and result.meaning == @meaning and result.spot.source == @spot.source
  claim result.spot.mention.candidates == @spot.mention.candidates

  mention = Mention { ..@spot.mention, before: "", after: "" }
  Answer { spot: Spot { ..@spot, mention }, meaning: @meaning, has_lapsed: true }
}

// It says that the one person who was found wasn't meant.
fn Answer.overrules(self) -> Bool {
  @spot.mention.candidates is [number] and @meaning != :person(number)
}

// This mention could be what the answer's own has been changed into, and its label would go against
// the answer.
fn Answer.disputes(self, spot: Spot) -> Bool {
  (was, now) = (@spot.mention, spot.mention)
  if @spot.source != spot.source { return false }
  if @overrules() {
    return was.candidates == now.candidates or share_a_word(was.text, now.text)
  }

  now.candidates is [number] and @meaning != :person(number) and share_a_word(was.text, now.text)
}

fn share_a_word(one: Str, other: Str) -> Bool {
  words = words_of(other)
  one == other or words_of(one).any(word => words.has(word) and not is_title_or_small_word(word))
}

// `meaning` is none while the match is uncertain or disputed, and is unanswered.
pub data Match { spot: Spot, meaning: Meaning?, is_disputed: Bool }

pub type Part = prose(Text) | name(Match)
pub data Passage { key source: Source, heading: Text, text: Text, parts: List<Part> }

pub spec fn Part.written(self) -> [u8] {
  match self {
    :prose(text) => text.bytes
    :name(found) => found.spot.mention.text.bytes
  }
}

// The parts make up the whole text, and each name among them means what it should.
pub spec fn is_reading_of(parts: [Part], text: Str, answers: [Answer]) -> Bool {
  parts.flat_map(part => part.written()) == text.trim() and are_meant(parts, answers)
}

pub spec fn are_meant(parts: [Part], answers: [Answer]) -> Bool {
  every part in parts {
    if part is :name(found) {
      is_meant(found, answers)
        and found.is_disputed
          == any given in answers { is_stale(given, parts) and given.disputes(found.spot) }
    }
  }
}

// The answer is for none of these parts.
pub spec fn is_stale(given: Answer, parts: [Part]) -> Bool {
  every part in parts {
    if part is :name(found) { not given.is_for(found.spot) }
  }
}

// The supervisor's answer decides. Without one, a match stands for someone only if it was certain
// and isn't disputed, and nobody else could have been meant.
spec fn is_meant(found: Match, answers: [Answer]) -> Bool {
  mention = found.spot.mention
  if any given in answers { given.is_for(found.spot) } {
    any given in answers { given.is_for(found.spot) and found.meaning == given.meaning }
  } else if mention.doubt is none and not found.is_disputed and mention.candidates is [number] {
    found.meaning == some(:person(number))
  } else {
    found.meaning is none
  }
}

// The report has this text in that field.
pub spec fn is_written(report: Report, source: Source, text: Text) -> Bool {
  not text.is_blank() and match source {
    :title => text == report.title
    :place => text == report.place
    :event(id) => any event in report.events { event.id == id and event.text == text }
    :damage(id) => any damage in report.damage { damage.id == id and damage.item == text }
    :cause => text == report.cause
    :follow_up(id) => any row in report.follow_ups { row.id == id and row.text == text }
  }
}

fn free_texts(report: Report) -> List<(Source, Text, Text)> {
  claim every source: Source {
    every text: Text {
      if is_written(report, source, text) {
        any field in result { field.0 == source and field.2 == text }
      }
    }
  }

  var texts: List<(Source, Text, Text)> = [
    (:title, "Title", report.title),
    (:place, "Place", report.place),
  ]
  for i, event in report.events { texts.push((:event(event.id), "Event {i + 1}", event.text)) }
  for i, damage in report.damage {
    texts.push((:damage(damage.id), "Damage {i + 1}", damage.item))
  }

  texts.push((:cause, "Cause", report.cause))
  for i, row in report.follow_ups { texts.push((:follow_up(row.id), "Action {i + 1}", row.text)) }
  texts
}

// There's a passage for each free text that isn't blank.
pub fn passages_of(report: Report) -> List<Passage> {
  claim every source: Source {
    every text: Text {
      if is_written(report, source, text) {
        any passage in result { passage.source == source and passage.text == text }
      }
    }
  }

  claim every passage in result { is_reading_of(passage.parts, passage.text, report.answers) }

  roster = Roster(report)
  var passages = List<Passage>()
  fields = free_texts(report)
  for at, (source, heading, text) in fields {
    invariant every field in fields[..at] {
      field.2.is_blank()
        or any passage in passages { passage.source == field.0 and passage.text == field.2 }
    }

    if not text.is_blank() {
      passages.push(Passage {
        source,
        heading,
        text,
        parts: parts_of(text, source, report, roster),
      })
    }
  }

  passages
}

fn parts_of(text: Str, source: Source, report: Report, roster: Roster) -> List<Part> {
  claim is_reading_of(result, text, report.answers)

  segments = segments_of(text.trim(), roster, extra_forms: overruled_forms(source, report.answers))
  mentions =
    segments.filter_map(segment => if segment is :mention(mention) { some(mention) } else { none })
  var parts = List<Part>(), seen = List<Mention>()
  for at, segment in segments {
    invariant parts.flat_map(part => part.written())
      == segments[..at].flat_map(done => done.written())

    match segment {
      :prose(prose) => parts.push(:prose(prose))
      :mention(mention) => {
        repeat = seen.count(earlier => are_twins(earlier, mention))
        spot = Spot {
          source,
          mention,
          repeat,
          twins: mentions.count(other => are_twins(other, mention)),
        }

        seen.push(mention)
        parts.push(:name(Match { spot, meaning: none, is_disputed: false }))
      }
    }
  }

  with_meanings(parts, report.answers)
}

// The words of a certain match that was overruled are found in its field, whoever is listed now.
fn overruled_forms(source: Source, answers: [Answer]) -> List<Form> {
  answers
    .filter(given => given.spot.source == source and given.overrules())
    .map(given => given.spot.mention)
    .filter(mention => mention.doubt is none)
    .map(mention => Form {
      person: none,
      words: words_of(mention.text),
      doubt: :overruled,
      endings: endings_of([mention.text]),
    })
}

fn with_meanings(parts: [Part], answers: [Answer]) -> List<Part> {
  proved require every part in parts {
    if part is :name(found) and found.spot.mention.doubt is none {
      found.spot.mention.candidates.size <= 1
    }
  }

  claim result.flat_map(part => part.written()) == parts.flat_map(part => part.written())
  claim are_meant(result, answers)

  stale = answers.filter(
    given => not parts.any(part => part is :name(found) and given.is_for(found.spot))
  )
  prove every given in answers { stale.has(given) == is_stale(given, parts) }
  meant = parts.map(part => match part {
    :prose(prose) => Part.prose(prose)
    :name(found) => {
      is_disputed = stale.any(given => given.disputes(found.spot))
      :name(Match {
        spot: found.spot,
        meaning: meaning_of(found.spot, is_disputed, answers),
        is_disputed,
      })
    }
  })

  prove every given in answers { is_stale(given, meant) == is_stale(given, parts) }
  meant
}

fn meaning_of(spot: Spot, is_disputed: Bool, answers: [Answer]) -> Meaning? {
  claim if spot.mention.doubt is not none or spot.mention.candidates.size <= 1 {
    is_meant(Match { spot, meaning: result, is_disputed }, answers)
  }

  // An uncertain match is never settled by a guess.
  claim if (spot.mention.doubt is not none or is_disputed) and result is some(meaning) {
    any given in answers { given.is_for(spot) and given.meaning == meaning }
  }

  if answers.first_where(given => given.is_for(spot)) is some(answer) { return answer.meaning }
  if spot.mention.doubt is not none or is_disputed { return none }
  :person(try spot.mention.candidates.first())
}

// A routine match was certain, and hasn't been overruled.
pub fn Match.is_routine(self) -> Bool {
  @spot.mention.doubt is none
    and not @is_disputed
    and @meaning is some(:person(number))
    and @spot.mention.candidates == [number]
}

// The answers to offer, which are these people, the two that name nobody, and the present one.
pub fn Match.choices(self, people: [PersonNumber]) -> List<Meaning> {
  var choices = people.map(number => Meaning.person(number))
  if @meaning is some(:person(number)) and not people.has(number) { choices.push(:person(number)) }
  choices.push(:unlisted)
  choices.push(:wording(if @meaning is some(:wording(text)) { text } else { @spot.mention.text }))
  choices
}

pub fn Meaning.describe(self, report: Report) -> Text {
  match self {
    :person(number) => report.name_and_role(number)
    :unlisted => "Someone else"
    :wording(_) => "Not a person"
  }
}

pub fn Passage.matches(self) -> List<Match> {
  @parts.filter_map(part => if part is :name(found) { some(found) } else { none })
}

pub fn Passage.prose(self) -> List<Text> {
  @parts.filter_map(part => if part is :prose(text) { some(text) } else { none })
}

pub fn open_question_count(passages: [Passage]) -> Int {
  passages.sum(passage => passage.matches().count(found => found.meaning is none))
}

pub fn is_mentioned(report: Report, number: PersonNumber) -> Bool {
  spots_of(report).any(spot => spot.mention.candidates.has(number))
}

fn spots_of(report: Report) -> List<Spot> {
  passages_of(report).flat_map(passage => passage.matches()).map(found => found.spot)
}

// The answers about sentences that are no longer in the report lapse, so that none of them can come
// back to life and undo this one.
pub fn answer(edit report: Report, spot: Spot, meaning: Meaning) {
  claim every given in old report.answers {
    given.is_for(spot) or report.answers.has(given) or report.answers.has(given.lapsed())
  }

  spots = spots_of(report)
  report.answers = report.answers
    .filter(given => not given.is_for(spot))
    .map(given => if spots.any(other => given.is_for(other)) { given } else { given.lapsed() })
  report.answers.push(Answer { spot, meaning })
}

// Capitalized words that match nobody, and so will be printed. One may be a person who was left off
// the list. Titles and instructions seldom begin with a name, so their first words are skipped.
pub fn unmatched_capitals(passages: [Passage]) -> List<Text> {
  var words = List<Text>()
  for passage in passages {
    for place, part in passage.parts {
      :prose(prose) = part else continue
      for at, token in tokens_of(prose) {
        if place == 0 and at == 0 and passage.source is not :event(_) | :cause { continue }
        if could_be_name(token) and not words.has(token.text) { words.push(token.text) }
      }
    }
  }

  words
}
