import time
import ./answers { Meaning, answer }
import ./copies { Reader, copy_for }
import ./free_texts { Source }
import ./lines { Row, plain_text }
import ./passages { Match, passages_of }
import ./policy { Duty, Policy, Recipient, Terms }
import ./report { Event, Person, Report }
import ./sample { sample }
import ./vetting { accept }

// Reads a time in UTC, such as "2027-01-04T08:00".
pub fn at(text: Str) -> Moment { time.parse("{text}:00Z") else panic("not a time") }

// A report that lists these people, numbered from 1.
pub fn listing(people: [Person]) -> Report {
  var report = Report { people_added: people.size }
  for i, person in people { report.people[i + 1] = person }
  report
}

// The same, with one event.
pub fn with_event(people: [Person], text: Str) -> Report {
  Report { ..listing(people), events: [Event { id: 1, text }] }
}

pub fn matches_of(report: Report) -> List<Match> {
  passages_of(report).flat_map(passage => passage.matches())
}

pub fn matches_in(report: Report, source: Source) -> List<Match> {
  matches_of(report).filter(found => found.spot.source == source)
}

// Says what one of a field's matches means, whether or not it was asked about.
pub fn settle(edit report: Report, position: Int, meaning: Meaning, source: Source = :event(1)) {
  spot = matches_in(report, source)[position].spot
  answer(edit report, spot, meaning)
}

// Answers the open questions in order, for as long as there are meanings left.
pub fn answered(take report: Report, meanings: [Meaning]) -> Report {
  for i, found in matches_of(report).filter(other => other.meaning is none) {
    answer(edit report, found.spot, meanings.get(i) else break)
  }

  report
}

// A copy, as it's made on 1 March 2027 where the clocks are an hour ahead of UTC.
pub fn rows_for(reader: Reader, report: Report) -> List<Row> {
  copy_for(reader, report, at("2027-03-01T00:00"), _ => 1h)
}

pub fn text_for(reader: Reader, report: Report) -> Text { plain_text(rows_for(reader, report)) }

// What the notice board makes of an event. If `meant` is given, each question is first answered
// with that person.
pub fn on_the_board(people: [Person], text: Str, meant: Int? = none) -> Text {
  var report = with_event(people, text)
  if meant is some(number) {
    report = answered(report, matches_of(report).map(_ => Meaning.person(number)))
  }

  event = rows_for(:board, report).first_where(row => row.layout == :step) else panic("no event")
  event.line.text().strip_prefix("1. ") else panic("the event has no number")
}

// The sample, as it's saved after this change.
pub fn sample_but(change: fn(edit Terms)) -> Policy {
  var terms = sample().terms
  change(edit terms)
  accept(terms, at("2027-01-02T10:00"))
}

// One of the sample's recipients.
pub fn named(name: Str) -> Recipient {
  sample().recipient_named(name) else panic("no such recipient")
}

pub fn acme() -> Policy {
  sample_but(terms => {
    terms.name = "Acme"
    terms.damage.serious = 10_000
    terms.recipients[3].duties[1].hours = 12
    terms.recipients.push(recipient("Union rep", [
      Duty { condition: :outcome(:first_aid, :employee), hours: 6 },
    ]))
  })
}

pub fn recipient(name: Str, duties: List<Duty>) -> Recipient {
  Recipient { name, hears_of_each_death: false, duties }
}
