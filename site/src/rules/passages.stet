// Cuts a report's free texts into prose and names, and joins each name to what the supervisor has
// said about it.
import ./answers { Answer, Meaning, Spot }
import ./free_texts { Source, free_texts, is_written }
import ./joints { endings_of }
import ./mentions { Mention, are_twins, segments_of }
import ./report { Report }
import ./roster { Form, Roster }
import ./words { words_of }

// `meaning` is none while the match is uncertain or disputed, and is unanswered.
pub data Match { spot: Spot, meaning: Meaning?, is_disputed: Bool }

pub type Part = prose(Text) | name(Match)
pub data Passage { key source: Source, heading: Text, text: Text, parts: List<Part> }

pub spec fn Part.written(self) -> [u8] {
  match self {
    :prose(text) => text.bytes
    :name(found) => found.spot.mention.text.bytes
  }
}

// The parts make up the whole text, and each name among them means what it should.
pub spec fn is_reading_of(parts: [Part], text: Str, answers: [Answer]) -> Bool {
  parts.flat_map(part => part.written()) == text.trim() and are_meant(parts, answers)
}

pub spec fn are_meant(parts: [Part], answers: [Answer]) -> Bool {
  every part in parts {
    if part is :name(found) {
      is_meant(found, answers)
        and found.is_disputed
          == any given in answers { is_stale(given, parts) and given.disputes(found.spot) }
    }
  }
}

// The answer is for none of these parts.
pub spec fn is_stale(given: Answer, parts: [Part]) -> Bool {
  every part in parts {
    if part is :name(found) { not given.is_for(found.spot) }
  }
}

// The supervisor's answer decides. Without one, a match stands for someone only if it was certain
// and isn't disputed, and nobody else could have been meant.
spec fn is_meant(found: Match, answers: [Answer]) -> Bool {
  mention = found.spot.mention
  if any given in answers { given.is_for(found.spot) } {
    any given in answers { given.is_for(found.spot) and found.meaning == given.meaning }
  } else if mention.doubt is none and not found.is_disputed and mention.candidates is [number] {
    found.meaning == some(:person(number))
  } else {
    found.meaning is none
  }
}

// There's a passage for each free text that isn't blank.
pub fn passages_of(report: Report) -> List<Passage> {
  claim every source: Source {
    every text: Text {
      if is_written(report, source, text) {
        any passage in result { passage.source == source and passage.text == text }
      }
    }
  }

  claim every passage in result { is_reading_of(passage.parts, passage.text, report.answers) }

  roster = Roster(report)
  var passages = List<Passage>()
  fields = free_texts(report)
  for at, field in fields {
    invariant every done in fields[..at] {
      done.text.is_blank()
        or any passage in passages { passage.source == done.source and passage.text == done.text }
    }

    if not field.text.is_blank() {
      passages.push(Passage {
        source: field.source,
        heading: field.heading,
        text: field.text,
        parts: parts_of(field.text, field.source, report, roster),
      })
    }
  }

  passages
}

fn parts_of(text: Str, source: Source, report: Report, roster: Roster) -> List<Part> {
  claim is_reading_of(result, text, report.answers)

  segments = segments_of(text.trim(), roster, extra_forms: overruled_forms(source, report.answers))
  mentions =
    segments.filter_map(segment => if segment is :mention(mention) { some(mention) } else { none })
  var parts = List<Part>(), seen = List<Mention>()
  for at, segment in segments {
    invariant parts.flat_map(part => part.written())
      == segments[..at].flat_map(done => done.written())

    match segment {
      :prose(prose) => parts.push(:prose(prose))
      :mention(mention) => {
        repeat = seen.count(earlier => are_twins(earlier, mention))
        spot = Spot {
          source,
          mention,
          repeat,
          twins: mentions.count(other => are_twins(other, mention)),
        }

        seen.push(mention)
        parts.push(:name(Match { spot, meaning: none, is_disputed: false }))
      }
    }
  }

  with_meanings(parts, report.answers)
}

// The words of a certain match that was overruled are found in its field, whoever is listed now.
fn overruled_forms(source: Source, answers: [Answer]) -> List<Form> {
  answers
    .filter(given => given.spot.source == source and given.overrules())
    .map(given => given.spot.mention)
    .filter(mention => mention.doubt is none)
    .map(mention => Form {
      person: none,
      words: words_of(mention.text),
      doubt: :overruled,
      endings: endings_of([mention.text]),
    })
}

fn with_meanings(parts: [Part], answers: [Answer]) -> List<Part> {
  proved require every part in parts {
    if part is :name(found) and found.spot.mention.doubt is none {
      found.spot.mention.candidates.size <= 1
    }
  }

  claim result.flat_map(part => part.written()) == parts.flat_map(part => part.written())
  claim are_meant(result, answers)

  stale = answers.filter(
    given => not parts.any(part => part is :name(found) and given.is_for(found.spot))
  )
  prove every given in answers { stale.has(given) == is_stale(given, parts) }
  meant = parts.map(part => match part {
    :prose(prose) => Part.prose(prose)
    :name(found) => {
      is_disputed = stale.any(given => given.disputes(found.spot))
      :name(Match {
        spot: found.spot,
        meaning: meaning_of(found.spot, is_disputed, answers),
        is_disputed,
      })
    }
  })

  prove every given in answers { is_stale(given, meant) == is_stale(given, parts) }
  meant
}

fn meaning_of(spot: Spot, is_disputed: Bool, answers: [Answer]) -> Meaning? {
  claim if spot.mention.doubt is not none or spot.mention.candidates.size <= 1 {
    is_meant(Match { spot, meaning: result, is_disputed }, answers)
  }

  // An uncertain match is never settled by a guess.
  claim if (spot.mention.doubt is not none or is_disputed) and result is some(meaning) {
    any given in answers { given.is_for(spot) and given.meaning == meaning }
  }

  if answers.first_where(given => given.is_for(spot)) is some(answer) { return answer.meaning }
  if spot.mention.doubt is not none or is_disputed { return none }
  :person(try spot.mention.candidates.first())
}

// A routine match was certain, and hasn't been overruled.
pub fn Match.is_routine(self) -> Bool {
  @spot.mention.doubt is none
    and not @is_disputed
    and @meaning is some(:person(number))
    and @spot.mention.candidates == [number]
}

pub fn Passage.matches(self) -> List<Match> {
  @parts.filter_map(part => if part is :name(found) { some(found) } else { none })
}

pub fn Passage.prose(self) -> List<Text> {
  @parts.filter_map(part => if part is :prose(text) { some(text) } else { none })
}

pub fn open_question_count(passages: [Passage]) -> Int {
  passages.sum(passage => passage.matches().count(found => found.meaning is none))
}

pub fn spots_of(report: Report) -> List<Spot> {
  passages_of(report).flat_map(passage => passage.matches()).map(found => found.spot)
}
