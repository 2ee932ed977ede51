// What the supervisor has said about a match, and for how long that holds.
import ./free_texts { Source }
import ./joints { is_joining_mark }
import ./mentions { Mention, are_twins }
import ./passages { spots_of }
import ./report { PersonNumber, Report }
import ./titles { is_title_or_small_word }
import ./withheld { is_initial }
import ./words { words_of }

// An answer is tied to the exact sentence that it was given for, and to who could have been meant.
// If either changes, the question is asked again. `repeat` tells identical sentences apart, but
// only while there are `twins` of them. That's none in an answer that was saved before it was kept.
pub data Spot { source: Source, mention: Mention, repeat: Int, twins: Int? = none }

// `wording` is for something that isn't a person, and holds what a shared copy says there.
pub type Meaning = person(PersonNumber) | unlisted | wording(Text)

// An answer that has lapsed settles nothing, but is kept for the matches that it disputes.
pub data Answer { spot: Spot, meaning: Meaning, has_lapsed: Bool = false }

pub fn Answer.is_for(self, spot: Spot) -> Bool {
  not @has_lapsed
    and @spot.source == spot.source
    and @spot.repeat == spot.repeat
    and (@spot.twins is none or @spot.twins == spot.twins)
    and (are_twins(@spot.mention, spot.mention) or @is_for_recut(spot.mention))
}

// Earlier releases took the V of "Tom V-belts" into a match, and only parts of "Sa'd Amin" or
// "O'Brien". An answer about one of those is for the match that now stands in its place.
fn Answer.is_for_recut(self, now: Mention) -> Bool {
  was = @spot.mention
  if is_part_of(now, was) {
    return without_initials(was) == without_initials(now)
      and was.candidates.all(number => now.candidates.has(number))
  }

  is_part_of(was, now)
    and now.text.chars.list().any(char => is_joining_mark(char))
    and (now.candidates == was.candidates
      or (@meaning is :person(number) and now.candidates == [number]))
}

fn is_part_of(part: Mention, whole: Mention) -> Bool {
  part.text.size < whole.text.size
    and part.before.starts_with(whole.before)
    and part.after.ends_with(whole.after)
    and part.before + part.text + part.after == whole.before + whole.text + whole.after
}

fn without_initials(mention: Mention) -> List<Text> {
  words_of(mention.text).filter(word => not is_initial(word))
}

// The rest of the sentence is dropped, so that text which was deleted isn't saved for good.
pub fn Answer.lapsed(self) -> Answer {
  claim result.has_lapsed and result.meaning == @meaning and result.spot.source == @spot.source
  claim result.spot.mention.candidates == @spot.mention.candidates

  mention = Mention { ..@spot.mention, before: "", after: "" }
  Answer { spot: Spot { ..@spot, mention }, meaning: @meaning, has_lapsed: true }
}

// It says that the one person who was found wasn't meant.
pub fn Answer.overrules(self) -> Bool {
  @spot.mention.candidates is [number] and @meaning != :person(number)
}

// This mention could be what the answer's own has been changed into, and its label would go against
// the answer.
pub fn Answer.disputes(self, spot: Spot) -> Bool {
  (was, now) = (@spot.mention, spot.mention)
  if @spot.source != spot.source { return false }
  if @overrules() {
    return was.candidates == now.candidates or share_a_word(was.text, now.text)
  }

  now.candidates is [number] and @meaning != :person(number) and share_a_word(was.text, now.text)
}

fn share_a_word(one: Str, other: Str) -> Bool {
  words = words_of(other)
  one == other or words_of(one).any(word => words.has(word) and not is_title_or_small_word(word))
}

// The answers about sentences that are no longer in the report lapse, so that none of them can come
// back to life and undo this one.
pub fn answer(edit report: Report, spot: Spot, meaning: Meaning) {
  claim every given in old report.answers {
    given.is_for(spot) or report.answers.has(given) or report.answers.has(given.lapsed())
  }

  spots = spots_of(report)
  report.answers = report.answers
    .filter(given => not given.is_for(spot))
    .map(given => if spots.any(other => given.is_for(other)) { given } else { given.lapsed() })
  report.answers.push(Answer { spot, meaning })
}
