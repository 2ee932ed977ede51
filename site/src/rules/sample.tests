// This has the rules as they were written out before a company could choose its own, so that the
// sample keeps giving old reports the answers that they had.
import ./helpers { listing }
import ./notices { must_hear_of, notices_of }
import ./report { Cost, Damage, Harm, Hazard, Person, Relation, Report }
import ./severity { Severity, severity_of }

fn old_severity(report: Report) -> Severity {
  (worst, cents) = (report.worst_harm(), report.damage_cents())
  if worst is :died | :permanent or cents >= 250_000_00 { return :critical }
  if worst == :admitted
      or report.hurt_people().size >= 3
      or report.hazards.any(hazard => hazard is :fire | :chemical)
      or cents >= 25_000_00 {
    return :serious
  }

  if worst is :treated | :time_off
      or report.hazards.any(hazard => hazard is :collapse | :fall | :electric)
      or cents >= 2_500_00 {
    return :moderate
  }

  is_minor = worst == :first_aid or not report.damage.is_empty() or report.hazards.has(:vehicle)
  if is_minor { :minor } else { :near_miss }
}

fn old_is_about(name: Str, person: Person) -> Bool {
  match name {
    "Site manager" | "Managing director" => person.harm == :died
    "Emergency contacts" | "Safety regulator" => person.harm.is_at_least(:admitted)
    "Human resources" => person.relation == :employee and person.harm.is_at_least(:treated)
    "Contractor's employer" => person.relation == :contractor and person.harm != :unhurt
    "Insurer" =>
      person.harm.is_at_least(:time_off) or (person.relation == :visitor and person.harm != :unhurt)
    else => false
  }
}

fn old_hours(name: Str, report: Report) -> Int? {
  (severity, worst) = (old_severity(report), report.worst_harm())
  is_about_anyone = report.people.any((_, person) => old_is_about(name, person))
  is_visitor_hurt =
    report.people.any((_, person) => person.relation == :visitor and person.harm != :unhurt)
  match name {
    "Site manager" => if severity is :serious | :critical { 1 } else { 24 }
    "Emergency contacts" if is_about_anyone => 2
    "Managing director" if severity == :critical => 4
    "Safety regulator" if is_about_anyone => if worst == :died { 8 } else { 24 }
    "Environmental agency" if report.hazards.has(:chemical) => 24
    "Human resources" if is_about_anyone => 48
    "Contractor's employer" if is_about_anyone => 24
    "Insurer" if is_about_anyone => if is_visitor_hurt { 48 } else { 72 }
    "Insurer" if report.damage_cents() >= 2_500_00 => 120
    "Safety committee" => if severity is :serious | :critical { 72 } else { 168 }
    "Staff notice board" if severity.is_at_least(:moderate) => 168
    else => none
  }
}

const costs: List<Cost> = [0, 2_499.99, 2_500, 24_999.99, 25_000, 249_999.99, 250_000]

type Pick = Int where 0 <= it < 7
type Few<T> = List<T> where it.size <= 3

test "the sample gives the answers that it always has" (
  people: Few<(Harm, Relation)>,
  hazard: Hazard?,
  cost: Pick?,
) {
  var report = listing(people.map(((harm, relation)) => Person { harm, relation }))
  if hazard is some(happened) { report.set_hazard(happened, true) }
  if cost is some(pick) { report.damage = [Damage { id: 1, cost: costs[pick] }] }
  expect severity_of(report) == old_severity(report)

  notices = notices_of(report)
  for listed in sample().terms.recipients {
    notice = notices.first_where(given => given.recipient == listed)
    expect notice?.duty.hours == old_hours(listed.name, report)
    for _, person in report.people {
      expect must_hear_of(listed, person) == old_is_about(listed.name, person)
    }
  }
}
