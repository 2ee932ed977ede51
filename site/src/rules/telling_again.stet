// When someone who was told has to be told again, and why.
import ./notices { meets, must_hear_of }
import ./policy { Recipient }
import ./report { Report }
import ./severity { severity_of }
import ./telling { Telling, history_of }
import ./telling_claims { leaves_no_news }

// The telling covers all of the present facts that this recipient must hear of.
pub fn is_up_to_date(told: Telling, recipient: Recipient, report: Report) -> Bool {
  claim result == leaves_no_news(told, recipient, report)

  told.severity.is_at_least(severity_of(report))
    and told.worst_harm.is_at_least(report.worst_harm())
    and not told.may_lack_a_death(recipient, report)
    and recipient.duties.all(duty => told.covers_duty(duty) or not meets(report, duty.condition))
    and report.people.all(
      (number, person) => told.covers_person(number, person, recipient)
        or not must_hear_of(recipient, person)
    )
}

// Why a notice is marked "Tell again".
pub type News = worse | worse_or_moved | corrected | changed

pub table News.on_page(self) -> Str {
  :worse          => "The incident has become worse since they were told."
  :worse_or_moved => "The incident has become worse, or its policy has changed, since they were told."
  :corrected      => "Someone's “On site as” has been corrected since they were told."
  :changed        => "The report has changed since they were told."
}

pub table News.in_record(self) -> Str {
  :worse          => "before it became worse"
  :worse_or_moved => "before it became worse or its policy changed"
  :corrected      => "before someone's “On site as” was corrected"
  :changed        => "before the report changed"
}

// This is for a notice that's outdated.
pub fn news_for(report: Report, recipient: Recipient, now: Moment) -> News {
  tellings = history_of(report, recipient.name, now).map(place => report.tellings[place])
  if tellings.any(told => is_only_outdated_by_corrections(told, recipient, report)) {
    return :corrected
  }

  // An old telling doesn't say who was hurt, so a correction can't be told from another casualty.
  duties = recipient.duties.filter(duty => duty.condition is not :outcome(_, some(_)))
  general = Recipient { ..recipient, duties }
  if tellings.any(told => told.outcomes is none and is_up_to_date(told, general, report)) {
    return :changed
  }

  if report.moves.is_empty() { :worse } else { :worse_or_moved }
}

// The telling would still do, if everyone were on site as what they were then.
fn is_only_outdated_by_corrections(told: Telling, recipient: Recipient, report: Report) -> Bool {
  corrected = (told.outcomes else []).filter(
    known => report.people.get(known.number) is some(person) and person.relation != known.relation
  )
  if corrected.is_empty() { return false }

  var uncorrected = report
  for known in corrected { uncorrected.people[known.number].relation = known.relation }
  is_up_to_date(told, recipient, uncorrected)
}
