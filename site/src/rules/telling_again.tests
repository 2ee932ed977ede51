import json
import ./helpers { acme, at, listing, named }
import ./moves { move_to }
import ./notices { notice_to }
import ./report { Person }
import ./telling { tell }

// Why the insurer has to be told again, or none if they don't.
fn for_insurer(report: Report) -> News? {
  now = at("2027-03-01T00:00")
  notice = notice_to(report, "Insurer") else panic("no notice")
  if notice.standing(report, now) != :outdated { return none }
  news_for(report, notice.recipient, now)
}

test "a correction is only called worse if something else has made it so" {
  var report = listing([Person { harm: :time_off }])
  tell(edit report, named("Insurer"), at("2027-01-05T08:00"))
  is_moved = each(false, true)
  if is_moved { move_to(edit report, acme(), at("2027-01-05T09:00")) }
  report.people[1].relation = :visitor
  expect for_insurer(report) == :corrected
  report.people[1].relation = :contractor
  expect for_insurer(report) is none
  report.people[1] = Person { harm: :admitted, relation: :visitor }
  expect for_insurer(report) == if is_moved { :worse_or_moved } else { :worse }
}

test "a correction isn't called worse after a telling that an earlier version saved" {
  (outcomes, wanted) = each(
    (`"outcomes": [{"number": 1, "relation": "employee", "harm": "admitted"}], `, News.corrected),
    ("", News.changed),
  )
  var report = json.decode_saved<Report>(
    `{"people": [[1, {"harm": "admitted"}]], "told": [["insurer", {`
      + outcomes
      + `"at": "2027-01-05T08:00:00.000Z", "severity": "serious", "worst_harm": "admitted", `
      + `"duties": ["insurer_injury"]}]]}`
  )
  report.people[1].relation = :contractor
  expect for_insurer(report) is none
  report.people[1].relation = :visitor
  expect for_insurer(report) == wanted
  report.people[1].harm = :died
  expect for_insurer(report) == :worse
}
