import time
import ./report { Person, Report }

// Reads a time in UTC, such as "2027-01-04T08:00".
pub fn at(text: Str) -> Moment { time.parse("{text}:00Z") else panic("not a time") }

// A report that lists these people, numbered from 1.
pub fn listing(people: [Person]) -> Report {
  var report = Report { people_added: people.size }
  for i, person in people { report.people[i + 1] = person }
  report
}
