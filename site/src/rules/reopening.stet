// Why someone who was told has to be told again.
import ./policy { Recipient }
import ./report { Report }
import ./telling { Telling, history_of }

pub type Reopening = worse | worse_or_moved | corrected | changed

pub table Reopening.on_page(self) -> Str {
  :worse          => "The incident has become worse since they were told."
  :worse_or_moved => "The incident has become worse, or its policy has changed, since they were told."
  :corrected      => "Someone's “On site as” has been corrected since they were told."
  :changed        => "The report has changed since they were told."
}

pub table Reopening.in_record(self) -> Str {
  :worse          => "before it became worse"
  :worse_or_moved => "before it became worse or its policy changed"
  :corrected      => "before someone's “On site as” was corrected"
  :changed        => "before the report changed"
}

// This is for a notice that's outdated.
pub fn reopening_of(report: Report, recipient: Recipient, now: Moment) -> Reopening {
  tellings = history_of(report, recipient.name, now).map(place => report.tellings[place])
  if tellings.any(told => is_only_outdated_by_corrections(told, recipient, report)) {
    return :corrected
  }

  // An old tick doesn't say who was hurt, so a correction can't be told from another casualty.
  duties = recipient.duties.filter(duty => duty.condition is not :outcome(_, some(_)))
  general = Recipient { ..recipient, duties }
  if tellings.any(told => told.outcomes is none and told.is_up_to_date(general, report)) {
    return :changed
  }

  if report.moves.is_empty() { :worse } else { :worse_or_moved }
}

// The telling would still do, if everyone were on site as what they were then.
fn is_only_outdated_by_corrections(told: Telling, recipient: Recipient, report: Report) -> Bool {
  corrected = (told.outcomes else []).filter(
    known => report.people.get(known.number) is some(person) and person.relation != known.relation
  )
  if corrected.is_empty() { return false }

  var uncorrected = report
  for known in corrected { uncorrected.people[known.number].relation = known.relation }
  told.is_up_to_date(recipient, uncorrected)
}
