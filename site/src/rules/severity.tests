import ./helpers { listing, sample_but }
import ./policy { DamageLevels }
import ./report { Cost, Damage, Person }

fn with_harms(harms: [Harm]) -> Report { listing(harms.map(harm => Person { harm })) }

fn with_costs(costs: [Cost]) -> Report {
  var report = Report {}
  for id, cost in costs { report.damage.push(Damage { id, cost }) }
  report
}

expect severity_of(Report {}) == :near_miss

test "each harm has its severity" {
  expect Harm.all.map(harm => severity_of(with_harms([:unhurt, harm])))
    == [:near_miss, :minor, :moderate, :moderate, :serious, :critical, :critical]
}

test "each hazard has its severity" {
  expect Hazard.all.map(hazard => severity_of(Report { hazards: [hazard] }))
    == [:moderate, :minor, :moderate, :moderate, :serious, :serious]
}

test "three small injuries are serious, and a witness doesn't count toward them" {
  expect severity_of(with_harms([:first_aid, :first_aid, :unhurt])) == :minor
  expect severity_of(with_harms([:first_aid, :first_aid, :first_aid])) == :serious
}

test "costs are added up, and each threshold starts at its exact amount" {
  expect severity_of(Report { damage: [Damage { id: 1 }] }) == :minor
  expect severity_of(with_costs([2000, 499.99])) == :minor
  expect severity_of(with_costs([2000, 500])) == :moderate
  expect severity_of(with_costs([24_999.99])) == :moderate
  expect severity_of(with_costs([25_000])) == :serious
  expect severity_of(with_costs([249_999.99])) == :serious
  expect severity_of(with_costs([250_000])) == :critical
}

test "only the gravest grounds are given as the reason" {
  expect deciding_grounds(with_harms([:admitted, :first_aid, :treated]))
    == ["A hospital admission or worse", "3 or more people hurt"]
  expect deciding_grounds(with_harms([:time_off])) == ["An injury beyond first aid"]
  expect deciding_grounds(with_harms([:died])) == ["Someone died", "A permanent injury or worse"]
  expect deciding_grounds(Report {}).is_empty()
}

fn rated(report: Report) -> Text {
  policy = sample_but(terms => {
    terms.outcomes.time_off = :serious
    terms.hazards.vehicle = :critical
    terms.hazards.fire = :near_miss
    terms.damage = DamageLevels { moderate: 0.5, serious: 10_000, critical: 10_000.01 }
    terms.serious_when_hurt = 2
  })

  under = Report { ..report, policy }
  "{severity_of(under).label}: {deciding_grounds(under).join("; ")}"
}

test "a company's own policy sets the severity, and the reasons quote its figures" {
  expect rated(with_harms([:treated])) == "Moderate: An injury beyond first aid"
  expect rated(with_harms([:admitted])) == "Serious: Time off work or worse"
  expect rated(with_harms([:first_aid, :first_aid])) == "Serious: 2 or more people hurt"
  expect rated(Report { hazards: [:fire] }) == "Near miss: Fire or explosion"
  expect rated(Report { hazards: [:vehicle, :fire] }) == "Critical: A vehicle hit something"
  expect rated(with_costs([0.49])) == "Minor: Anything damaged"
  expect rated(with_costs([9_999.99])) == "Moderate: Damage of $0.50 or more"
  expect rated(with_costs([10_000])) == "Serious: Damage of $10,000 or more"
  expect rated(with_costs([10_000, 0.01])) == "Critical: Damage of $10,000.01 or more"
}
