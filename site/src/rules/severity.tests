import ./helpers { listing }
import ./report { Cost, Damage, Hazard, Person }

fn with_harms(harms: [Harm]) -> Report { listing(harms.map(harm => Person { harm })) }

fn with_costs(costs: [Cost]) -> Report {
  var report = Report {}
  for id, cost in costs { report.damage.push(Damage { id, cost }) }
  report
}

expect severity_of(Report {}) == :near_miss

test "each harm has its severity" {
  expect Harm.all.map(harm => severity_of(with_harms([:unhurt, harm])))
    == [:near_miss, :minor, :moderate, :moderate, :serious, :critical, :critical]
}

test "each hazard has its severity" {
  expect Hazard.all.map(hazard => severity_of(Report { hazards: [hazard] }))
    == [:moderate, :minor, :moderate, :moderate, :serious, :serious]
}

test "three small injuries are serious, and a witness doesn't count toward them" {
  expect severity_of(with_harms([:first_aid, :first_aid, :unhurt])) == :minor
  expect severity_of(with_harms([:first_aid, :first_aid, :first_aid])) == :serious
}

test "costs are added up, and each threshold starts at its exact amount" {
  expect severity_of(Report { damage: [Damage { id: 1 }] }) == :minor
  expect severity_of(with_costs([2000, 499.99])) == :minor
  expect severity_of(with_costs([2000, 500])) == :moderate
  expect severity_of(with_costs([24_999.99])) == :moderate
  expect severity_of(with_costs([25_000])) == :serious
  expect severity_of(with_costs([249_999.99])) == :serious
  expect severity_of(with_costs([250_000])) == :critical
}

test "only the gravest grounds are given as the reason" {
  expect deciding_grounds(with_harms([:admitted, :first_aid, :treated]))
    == [:admission, :several_hurt]
  expect deciding_grounds(Report {}).is_empty()
}
