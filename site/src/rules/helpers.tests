import time
import ./policy { Duty, Policy, Recipient, Terms }
import ./report { Person, Report }
import ./sample { sample }
import ./vetting { accept }

// Reads a time in UTC, such as "2027-01-04T08:00".
pub fn at(text: Str) -> Moment { time.parse("{text}:00Z") else panic("not a time") }

// A report that lists these people, numbered from 1.
pub fn listing(people: [Person]) -> Report {
  var report = Report { people_added: people.size }
  for i, person in people { report.people[i + 1] = person }
  report
}

// The sample, as it's saved after this change.
pub fn sample_but(change: fn(edit Terms)) -> Policy {
  var terms = sample().terms
  change(edit terms)
  accept(terms, at("2027-01-02T10:00"))
}

// One of the sample's recipients.
pub fn named(name: Str) -> Recipient {
  sample().recipient_named(name) else panic("no such recipient")
}

pub fn acme() -> Policy {
  sample_but(terms => {
    terms.name = "Acme"
    terms.damage.serious = 10_000
    terms.recipients[3].duties[1].hours = 12
    terms.recipients.push(recipient("Union rep", [
      Duty { condition: :outcome(:first_aid, :employee), hours: 6 },
    ]))
  })
}

pub fn recipient(name: Str, duties: List<Duty>) -> Recipient {
  Recipient { name, hears_of_each_death: false, duties }
}
