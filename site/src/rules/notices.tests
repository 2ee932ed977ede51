import json
import ./helpers { at, listing, named, sample_but }
import ./old_reports { TellingV2 }
import ./report { Damage, Harm, Person }
import ./telling { Telling, tell }

fn with_person(person: Person) -> Report { listing([person]) }

fn hours(report: Report) -> Text {
  notices_of(report).map(notice => "{notice.recipient.name} {notice.duty.hours}").join(", ")
}

fn still_to_tell(report: Report) -> List<Text> {
  outstanding_notices(report, at("2027-03-01T00:00")).map(notice => notice.recipient.name)
}

expect hours(Report {}) == "Site manager 24, Safety committee 168"

test "a death brings each recipient's shortest deadline" {
  expect hours(with_person(Person { harm: :died }))
    == "Site manager 1, Emergency contacts 2, Managing director 4, Safety regulator 8, Human resources 48, Insurer 72, Safety committee 72, Staff notice board 168"
}

test "who is told depends on who was hurt, and how badly" {
  expect hours(with_person(Person { harm: :first_aid })) == "Site manager 24, Safety committee 168"
  expect hours(with_person(Person { harm: :treated }))
    == "Site manager 24, Human resources 48, Safety committee 168, Staff notice board 168"
  expect hours(with_person(Person { harm: :time_off, relation: :contractor }))
    == "Site manager 24, Contractor's employer 24, Insurer 72, Safety committee 168, Staff notice board 168"
  expect hours(with_person(Person { harm: :admitted, relation: :visitor }))
    == "Site manager 1, Emergency contacts 2, Safety regulator 24, Insurer 48, Safety committee 72, Staff notice board 168"
  expect hours(with_person(Person { relation: each(:visitor, :contractor) })) == hours(Report {})
}

test "a spill and costly damage have notices of their own" {
  expect hours(Report { hazards: [:chemical] })
    == "Site manager 1, Environmental agency 24, Safety committee 72, Staff notice board 168"
  expect hours(Report { damage: [Damage { id: 1, cost: 2500 }] })
    == "Site manager 24, Insurer 120, Safety committee 168, Staff notice board 168"
  expect hours(Report { damage: [Damage { id: 1, cost: 2499.99 }] }) == hours(Report {})
}

test "a deadline runs from when the incident became known, and not from when it happened" {
  var report = Report { happened_at: at("2027-01-01T09:00") }
  expect notices_of(report)[0].standing(report, at("2027-03-01T00:00")) == :undated

  report.known_at = at("2027-01-04T08:00")
  notice = notices_of(report)[0]
  expect notice.due == at("2027-01-05T08:00")
  expect notice.standing(report, at("2027-01-05T08:00")) == :open(0s)
  expect notice.standing(report, at("2027-01-07T08:00")) == :overdue(48h)

  tell(edit report, named("Site manager"), at("2027-01-05T08:00"))
  expect notice.standing(report, at("2027-03-01T00:00")) == :told
  report.tellings[0].at = at("2027-01-05T08:01")
  expect notice.standing(report, at("2027-03-01T00:00")) == :told_late(1m)
  expect still_to_tell(report) == ["Safety committee"]
}

test "a death has to be passed on, even though the incident was already critical" {
  var report = with_person(Person { harm: :permanent })
  tell(edit report, named("Safety regulator"), at("2027-01-05T08:00"))
  expect not still_to_tell(report).has("Safety regulator")
  report.people[1].harm = :died
  expect still_to_tell(report).has("Safety regulator")
}

test "a telling that's dated in the future doesn't hide an overdue notice" {
  var report = Report { known_at: at("2027-02-27T00:00") }
  tell(edit report, named("Site manager"), at(each("2027-03-01T00:01", "9999-01-01T00:00")))
  tell(edit report, named("Safety committee"), at("2027-03-01T00:00"))
  expect still_to_tell(report) == ["Site manager"]
  expect notices_of(report)[0].standing(report, at("2027-03-01T00:00")) == :overdue(24h)
}

fn all_told(take report: Report) -> Report {
  for notice in notices_of(report) { tell(edit report, notice.recipient, at("2027-01-05T08:00")) }

  report
}

test "another casualty reopens just the notices that are about them" {
  var report = all_told(listing([Person { harm: :died, relation: :contractor }, Person {}]))
  report.people[2].harm = :first_aid
  expect still_to_tell(report).is_empty()
  report.people[2].relation = :contractor
  expect still_to_tell(report) == ["Contractor's employer"]
  report.people[2].harm = :died
  expect still_to_tell(report) == [
    "Site manager",
    "Emergency contacts",
    "Managing director",
    "Safety regulator",
    "Contractor's employer",
    "Insurer",
  ]
  expect still_to_tell(all_told(report)).is_empty()
}

test "a telling that was saved without outcomes still counts" {
  report = json.decode_saved<Report>(
    `{"people": [[1, {"harm": "admitted"}]], "told": [["family", `
      + `{"at": "2027-01-05T08:00:00.000Z", "severity": "serious", "worst_harm": "admitted"}]]}`
  )
  expect report.tellings[0].outcomes is none and not still_to_tell(report).has("Emergency contacts")
}

test "an insurer who was told of an injury still has to be told of the damage" {
  var report = all_told(with_person(Person { harm: :admitted }))
  report.damage = [Damage { id: 1, cost: 200_000 }]
  expect still_to_tell(report) == ["Insurer"]
  expect still_to_tell(all_told(report)).is_empty()
}

// The telling, as it opens if an early version saved it.
fn without_duties(telling: Telling) -> Telling {
  recipient = old_reports.Recipient.all.first_where(old_one => old_one.label == telling.recipient)
  TellingV2 {
    recipient: recipient else panic("not in the sample"),
    at: telling.at,
    severity: telling.severity,
    worst_harm: telling.worst_harm,
    outcomes: telling.outcomes,
  }.upgraded()
}

test "a telling that was saved without its duties isn't late for a later death" {
  var report = Report {
    ..with_person(Person { harm: :admitted }),
    known_at: at("2027-01-04T08:00"),
  }

  report.tellings = [
    without_duties(Telling(report, named("Safety regulator"), at("2027-01-04T20:00"))),
  ]
  report.people[1].harm = :died
  expect lateness(report, 0, at("2027-03-01T00:00")) is none
}

test "a telling that was saved without its duties is as late as one that has them" {
  now = at("2027-03-01T00:00")
  (then, later) = (Person { harm: each(Harm.all), relation: :visitor }, each(Harm.all))
  untold = Report { ..with_person(then), known_at: at("2026-12-01T00:00") }
  var report = all_told(untold)
  report.people[1].harm = later
  var saved = copy report
  has_outcomes = each(true, false)
  for edit told in saved.tellings {
    if not has_outcomes { told.outcomes = none }
    told = without_duties(told)
  }

  expect still_to_tell(saved) == still_to_tell(report)
  for place in 0..report.tellings.size {
    expect lateness(saved, place, now) == lateness(report, place, now)
  }
}

test "a second death is news even if the first was saved without outcomes" {
  var report = all_told(listing([Person { harm: :died }, Person {}]))
  for edit told in report.tellings { told.outcomes = none }
  expect still_to_tell(report).is_empty()
  report.people[2].harm = :died
  expect still_to_tell(report) == ["Site manager", "Managing director"]
}

// An empty report, whose policy has just this one row.
fn under_one_row(condition: Condition, hears_of_each_death: Bool = false) -> Report {
  duties: List<Duty> = [Duty { condition, hours: 4 }]
  Report {
    policy: sample_but(terms => terms.recipients = [
      Recipient { name: "Head office", hears_of_each_death, duties },
    ]),
  }
}

test "a row about an outcome is about each person who fits it" {
  var report = under_one_row(:outcome(:first_aid, :employee))
  report.add_person(Person { harm: :first_aid })
  report = all_told(report)
  visitor = report.add_person(Person { harm: :first_aid, relation: :visitor })
  expect still_to_tell(report).is_empty()
  report.people[visitor].relation = :employee
  expect still_to_tell(report) == ["Head office"]
}

test "hearing of each death reopens a notice, but doesn't make one" {
  (hears, condition) = (each(false, true), each(Condition.severity(:critical), :hazard(:fire)))
  var report = under_one_row(condition, hears_of_each_death: hears)
  report.add_person(Person { harm: :died })
  report = all_told(report)
  report.add_person(Person { harm: :died })
  expect still_to_tell(report).has("Head office") == (hears and condition is :severity(_))
}

test "a row for damage of $0 or more waits for something to be damaged" {
  var report = under_one_row(:damage(0))
  expect hours(report) == ""
  report.damage = [Damage { id: 1 }]
  expect hours(report) == "Head office 4"
}
