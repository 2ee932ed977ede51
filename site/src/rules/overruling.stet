// A label that has been overruled never comes back unasked.
import ./answers { Answer }
import ./passages { Passage, is_stale, passages_of }
import ./report { PersonNumber, Report }

// The supervisor said that a match wasn't the one person found for it, and that match has changed
// since. In that field, the person's label now goes only where an answer puts it.
pub proof fn an_overruled_label_waits_for_an_answer(
  report: Report,
  ruling: Answer,
  number: PersonNumber,
  passage: Passage,
) {
  require report.answers.has(ruling), passages_of(report).has(passage)
  require ruling.spot.mention.candidates == [number], ruling.meaning != :person(number)
  require is_stale(ruling, passage.parts)
  claim every part in passage.parts {
    if part is :name(found)
        and found.spot.source == ruling.spot.source
        and found.meaning == some(:person(number)) {
      any given in report.answers {
        given.is_for(found.spot) and given.meaning == :person(number)
      }
    }
  }
}
