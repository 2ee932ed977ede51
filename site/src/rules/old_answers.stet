// Allowances that keep an answer in force when an earlier release saved its spot differently.
import ./answers { Answer, Spot }
import ./joints { is_joining_mark }
import ./mentions { Mention, are_twins }
import ./withheld { is_initial }
import ./words { words_of }

// The answer, which has this spot's source and `repeat`, differs from it only in these ways:
// - It was saved before twins were counted.
// - It has another doubt, of a kind that twins may differ in. Releases have differed on when to
//   raise one, and listing someone's title can also take one away.
// - Its match was cut differently.
pub fn carries_over(answer: Answer, spot: Spot) -> Bool {
  (answer.spot.twins is none or answer.spot.twins == spot.twins)
    and (are_twins(answer.spot.mention, spot.mention) or is_for_recut(answer, spot.mention))
}

// Earlier releases took the V of "Tom V-belts" into a match, and only parts of "Sa'd Amin" or
// "O'Brien". An answer about one of those is for the match that now stands in its place.
fn is_for_recut(answer: Answer, now: Mention) -> Bool {
  was = answer.spot.mention
  if is_part_of(now, was) {
    return without_initials(was) == without_initials(now)
      and was.candidates.all(number => now.candidates.has(number))
  }

  is_part_of(was, now)
    and now.text.chars.list().any(char => is_joining_mark(char))
    and (now.candidates == was.candidates
      or (answer.meaning is :person(number) and now.candidates == [number]))
}

fn is_part_of(part: Mention, whole: Mention) -> Bool {
  part.text.size < whole.text.size
    and part.before.starts_with(whole.before)
    and part.after.ends_with(whole.after)
    and part.before + part.text + part.after == whole.before + whole.text + whole.after
}

fn without_initials(mention: Mention) -> List<Text> {
  words_of(mention.text).filter(word => not is_initial(word))
}
