// What the supervisor has said about a match, and for how long that holds.
import ./free_texts { Source }
import ./mentions { Mention }
import ./old_answers { carries_over }
import ./passages { spots_of }
import ./report { PersonNumber, Report }
import ./titles { is_title_or_small_word }
import ./words { words_of }

// An answer is tied to the exact sentence that it was given for, and to who could have been meant.
// If either changes, the question is asked again. `repeat` tells identical sentences apart, but
// only while there are `twins` of them. That's none in an answer that was saved before it was kept.
pub data Spot { source: Source, mention: Mention, repeat: Int, twins: Int? = none }

// `wording` is for something that isn't a person, and holds what a shared copy says there.
pub type Meaning = person(PersonNumber) | unlisted | wording(Text)

// An answer that has lapsed settles nothing, but is kept for the matches that it disputes.
pub data Answer { spot: Spot, meaning: Meaning, has_lapsed: Bool = false }

// An answer holds for the spot that it was given for, until it lapses.
pub fn Answer.is_for(self, spot: Spot) -> Bool {
  if @has_lapsed or @spot.source != spot.source or @spot.repeat != spot.repeat { return false }

  is_unchanged = @spot.twins == spot.twins and @spot.mention == spot.mention
  is_unchanged or carries_over(self, spot)
}

// The rest of the sentence is dropped, so that text which was deleted isn't saved for good.
pub fn Answer.lapsed(self) -> Answer {
  claim result.has_lapsed and result.meaning == @meaning and result.spot.source == @spot.source
  claim result.spot.mention.candidates == @spot.mention.candidates

  mention = Mention { ..@spot.mention, before: "", after: "" }
  Answer { spot: Spot { ..@spot, mention }, meaning: @meaning, has_lapsed: true }
}

// It says that the one person who was found wasn't meant.
pub fn Answer.overrules(self) -> Bool {
  @spot.mention.candidates is [number] and @meaning != :person(number)
}

// This mention could be what the answer's own has been changed into, and its label would go against
// the answer.
pub fn Answer.disputes(self, spot: Spot) -> Bool {
  (was, now) = (@spot.mention, spot.mention)
  if @spot.source != spot.source { return false }
  if @overrules() {
    return was.candidates == now.candidates or share_a_word(was.text, now.text)
  }

  now.candidates is [number] and @meaning != :person(number) and share_a_word(was.text, now.text)
}

fn share_a_word(one: Str, other: Str) -> Bool {
  words = words_of(other)
  one == other or words_of(one).any(word => words.has(word) and not is_title_or_small_word(word))
}

// The answers about sentences that are no longer in the report lapse, so that none of them can come
// back to life and undo this one.
pub fn answer(edit report: Report, spot: Spot, meaning: Meaning) {
  claim every given in old report.answers {
    given.is_for(spot) or report.answers.has(given) or report.answers.has(given.lapsed())
  }

  spots = spots_of(report)
  report.answers = report.answers
    .filter(given => not given.is_for(spot))
    .map(given => if spots.any(other => given.is_for(other)) { given } else { given.lapsed() })
  report.answers.push(Answer { spot, meaning })
}
