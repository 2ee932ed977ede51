import ./helpers { acme, at, listing, named, sample_but }
import ./notices { Standing }
import ./report { Damage, Person }
import ./sample { sample }
import ./telling { amend_last_telling, former_recipients, tell }

fn after(hour: Int) -> Moment { at("2027-01-04T08:00") + 1h * hour }

fn standing(report: Report, name: Str) -> Standing? {
  notice_to(report, name)?.standing(report, after(30))
}

fn admission() -> Report {
  var report = Report { ..listing([Person { harm: :admitted }]), known_at: after(0) }
  tell(edit report, named("Safety regulator"), after(20))
  report
}

fn with_regulator_named(name: Text) -> Policy {
  sample_but(terms => terms.recipients[3].name = name)
}

test "a move lists the notices that it adds, drops or gives other hours, and no others" {
  expect effect_of(admission(), acme()).sentences() == [
    "Severity: Serious before, Serious after.",
    "Safety regulator: from 24 hours to 12 hours.",
    "Union rep: added, within 6 hours.",
  ]
  expect effect_of(admission(), with_regulator_named("OSHA")).sentences()[1..]
    == ["OSHA: added, within 24 hours.", "Safety regulator: dropped."]
  expect effect_of(Report {}, acme()).sentences() == [
    "Severity: Near miss before, Near miss after.",
    "No notice is added, dropped or given other hours.",
  ]
}

test "a recipient whose name differs only in capitals or spaces is the same one" {
  var report = admission()
  move_to(edit report, with_regulator_named(" SAFETY Regulator"), after(30))
  expect report.moves[0].effect.changes.is_empty() and former_recipients(report).is_empty()
  expect standing(report, "safety regulator") == :told

  tell(edit report, copy report.policy.terms.recipients[3], after(25))
  move_to(edit report, with_regulator_named("OSHA"), after(30))
  expect former_recipients(report) == ["Safety regulator"]
}

test "a row with another amount is another row, and what they already knew isn't forgotten" {
  var report = Report { damage: [Damage { id: 1, cost: 6_000 }], known_at: after(0) }
  tell(edit report, named("Insurer"), after(1))
  move_to(
    edit report,
    sample_but(terms => terms.recipients[7].duties[2].condition = :damage(5_000)),
    after(30),
  )
  expect standing(report, "Insurer") == :outdated
  amend_last_telling(edit report, copy report.policy.terms.recipients[7], after(30))
  expect standing(report, "Insurer") == :told
  move_to(edit report, sample(), after(30))
  expect standing(report, "Insurer") == :told
}

test "a row that was true when they were told, but was someone else's, isn't covered" {
  var report = admission()
  move_to(
    edit report,
    sample_but(terms => terms.recipients[3].duties[1].condition = :severity(:serious)),
    after(30),
  )
  expect standing(report, "Safety regulator") == :outdated
}
