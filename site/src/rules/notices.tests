import json
import ./helpers { at, listing }
import ./report { Damage, Person }

fn with_person(person: Person) -> Report { listing([person]) }

fn hours(report: Report) -> Text {
  notices_of(report).map(notice => "{notice.recipient.name} {notice.duty.hours}").join(", ")
}

fn still_to_tell(report: Report) -> List<Recipient> {
  outstanding_notices(report, at("2027-03-01T00:00")).map(notice => notice.recipient)
}

expect hours(Report {}) == "site_manager 24, committee 168"

test "a death brings each recipient's shortest deadline" {
  expect hours(with_person(Person { harm: :died }))
    == "site_manager 1, family 2, director 4, regulator 8, human_resources 48, insurer 72, committee 72, staff 168"
}

test "who is told depends on who was hurt, and how badly" {
  expect hours(with_person(Person { harm: :first_aid })) == "site_manager 24, committee 168"
  expect hours(with_person(Person { harm: :treated }))
    == "site_manager 24, human_resources 48, committee 168, staff 168"
  expect hours(with_person(Person { harm: :time_off, relation: :contractor }))
    == "site_manager 24, contractor 24, insurer 72, committee 168, staff 168"
  expect hours(with_person(Person { harm: :admitted, relation: :visitor }))
    == "site_manager 1, family 2, regulator 24, insurer 48, committee 72, staff 168"
  expect hours(with_person(Person { relation: each(:visitor, :contractor) })) == hours(Report {})
}

test "a spill and costly damage have notices of their own" {
  expect hours(Report { hazards: [:chemical] })
    == "site_manager 1, environment 24, committee 72, staff 168"
  expect hours(Report { damage: [Damage { id: 1, cost: 2500 }] })
    == "site_manager 24, insurer 120, committee 168, staff 168"
  expect hours(Report { damage: [Damage { id: 1, cost: 2499.99 }] }) == hours(Report {})
}

test "a deadline runs from when the incident became known, and not from when it happened" {
  var report = Report { happened_at: at("2027-01-01T09:00") }
  expect notices_of(report)[0].standing(report, at("2027-03-01T00:00")) == :undated

  report.known_at = at("2027-01-04T08:00")
  notice = notices_of(report)[0]
  expect notice.due == at("2027-01-05T08:00")
  expect notice.standing(report, at("2027-01-05T08:00")) == :open(0s)
  expect notice.standing(report, at("2027-01-07T08:00")) == :overdue(48h)

  tell(edit report, :site_manager, at("2027-01-05T08:00"))
  expect notice.standing(report, at("2027-03-01T00:00")) == :told
  report.tellings[0].at = at("2027-01-05T08:01")
  expect notice.standing(report, at("2027-03-01T00:00")) == :told_late(1m)
  expect still_to_tell(report) == [:committee]
}

test "a death has to be passed on, even though the incident was already critical" {
  var report = with_person(Person { harm: :permanent })
  tell(edit report, :regulator, at("2027-01-05T08:00"))
  expect not still_to_tell(report).has(:regulator)
  report.people[1].harm = :died
  expect still_to_tell(report).has(:regulator)
}

test "a tick that's dated in the future doesn't hide an overdue notice" {
  var report = Report { known_at: at("2027-02-27T00:00") }
  tell(edit report, :site_manager, at(each("2027-03-01T00:01", "9999-01-01T00:00")))
  tell(edit report, :committee, at("2027-03-01T00:00"))
  expect still_to_tell(report) == [:site_manager]
  expect notices_of(report)[0].standing(report, at("2027-03-01T00:00")) == :overdue(24h)
}

fn all_told(take report: Report) -> Report {
  for notice in notices_of(report) { tell(edit report, notice.recipient, at("2027-01-05T08:00")) }

  report
}

test "another casualty reopens just the notices that are about them" {
  var report = all_told(listing([Person { harm: :died, relation: :contractor }, Person {}]))
  report.people[2].harm = :first_aid
  expect still_to_tell(report).is_empty()
  report.people[2].relation = :contractor
  expect still_to_tell(report) == [:contractor]
  report.people[2].harm = :died
  expect still_to_tell(report)
    == [:site_manager, :family, :director, :regulator, :contractor, :insurer]
  expect still_to_tell(all_told(report)).is_empty()
}

test "a tick that was saved without outcomes still counts" {
  report = json.decode_saved<Report>(
    `{"people": [[1, {"harm": "admitted"}]], "told": [["family", `
      + `{"at": "2027-01-05T08:00:00.000Z", "severity": "serious", "worst_harm": "admitted"}]]}`
  )
  expect report.tellings[0].outcomes is none and not still_to_tell(report).has(:family)
}

test "an insurer who was told of an injury still has to be told of the damage" {
  var report = all_told(with_person(Person { harm: :admitted }))
  report.damage = [Damage { id: 1, cost: 200_000 }]
  expect still_to_tell(report) == [:insurer]
  expect still_to_tell(all_told(report)).is_empty()
}

test "a tick that was saved without its duties isn't late for a later death" {
  var report = Report {
    ..with_person(Person { harm: :admitted }),
    known_at: at("2027-01-04T08:00"),
  }

  report.tellings = [
    Telling { ..Telling(report, :regulator, at("2027-01-04T20:00")), duties: none },
  ]
  report.people[1].harm = :died
  expect lateness(report, 0, at("2027-03-01T00:00")) is none
}

test "a tick that was saved without its duties is as late as one that has them" {
  now = at("2027-03-01T00:00")
  (then, later) = (Person { harm: each(Harm.all), relation: :visitor }, each(Harm.all))
  ticked = Report { ..with_person(then), known_at: at("2026-12-01T00:00") }
  var report = all_told(ticked)
  report.people[1].harm = later
  var saved = copy report
  has_outcomes = each(true, false)
  for edit tick in saved.tellings {
    tick.duties = none
    if not has_outcomes { tick.outcomes = none }
  }

  expect still_to_tell(saved) == still_to_tell(report)
  for place in 0..report.tellings.size {
    expect lateness(saved, place, now) == lateness(report, place, now)
  }
}

test "a second death is news even if the first was ticked without outcomes" {
  var report = all_told(listing([Person { harm: :died }, Person {}]))
  for edit tick in report.tellings { tick.outcomes = none }
  expect still_to_tell(report).is_empty()
  report.people[2].harm = :died
  expect still_to_tell(report) == [:site_manager, :director]
}
