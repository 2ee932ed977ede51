// How severe an incident is, by its report's policy.
import ./policy { Terms, injuries }
import ./reasons { damage_reason, outcome_reason }
import ./report { Harm, Hazard, Report }

// These run from the least severe to the most.
pub table Severity | label: Str {
  near_miss        | "Near miss"
  minor            | "Minor"
  moderate         | "Moderate"
  serious          | "Serious"
  critical         | "Critical"
}

pub fn Severity.is_at_least(self, other: Severity) -> Bool { Int(self) >= Int(other) }

// Each ground sets a floor under the severity.
pub type Ground =
  | outcome(Harm)
  | several_hurt
  | hazard(Hazard)
  | vast_damage
  | heavy_damage
  | costly_damage
  | any_damage

pub const grounds: List<Ground> = [
  :outcome(:died), :outcome(:permanent), :outcome(:admitted), :outcome(:time_off),
  :outcome(:treated), :outcome(:first_aid),
  :several_hurt,
  :hazard(:collapse), :hazard(:vehicle), :hazard(:fall), :hazard(:electric), :hazard(:fire),
  :hazard(:chemical),
  :vast_damage, :heavy_damage, :costly_damage, :any_damage,
]

pub fn Ground.severity(self, terms: Terms) -> Severity {
  match self {
    :outcome(harm) => terms.outcomes.level(harm)
    :hazard(hazard) => terms.hazards.level(hazard)
    :vast_damage => :critical
    :several_hurt | :heavy_damage => :serious
    :costly_damage => :moderate
    :any_damage => :minor
  }
}

pub fn Ground.label(self, terms: Terms) -> Text {
  match self {
    :outcome(harm) => outcome_reason(harm, none)
    :several_hurt => "{terms.serious_when_hurt.with_commas()} or more people hurt"
    :hazard(hazard) => hazard.label
    :vast_damage => damage_reason(terms.damage.critical)
    :heavy_damage => damage_reason(terms.damage.serious)
    :costly_damage => damage_reason(terms.damage.moderate)
    :any_damage => "Anything damaged"
  }
}

pub fn anyone_suffered(report: Report, harm: Harm) -> Bool {
  report.people.any((_, person) => person.harm.is_at_least(harm))
}

pub fn Ground.applies(self, report: Report) -> Bool {
  terms = report.policy.terms
  match self {
    :outcome(harm) => anyone_suffered(report, harm)
    :several_hurt => report.hurt_people().size >= terms.serious_when_hurt
    :hazard(hazard) => report.hazards.has(hazard)
    :vast_damage => report.damage_cents() >= terms.damage.critical.units
    :heavy_damage => report.damage_cents() >= terms.damage.serious.units
    :costly_damage => report.damage_cents() >= terms.damage.moderate.units
    :any_damage => not report.damage.is_empty()
  }
}

// The severity is the highest of the grounds that apply.
pub fn severity_of(report: Report) -> Severity {
  claim every ground: Ground {
    if ground.applies(report) { result.is_at_least(ground.severity(report.policy.terms)) }
  }

  claim result == :near_miss or any ground: Ground {
    ground.applies(report) and ground.severity(report.policy.terms) == result
  }

  // Whatever the policy says, a death is never played down and an injury is never a near miss.
  claim every _, person in report.people {
    if person.harm == :died { result == :critical }
  }

  claim every _, person in report.people {
    if person.harm != :unhurt { result != :near_miss }
  }

  terms = report.policy.terms
  applying = grounds.filter(ground => ground.applies(report))
  gravest = applying.max_by(ground => Int(ground.severity(terms))) else return :near_miss
  gravest.severity(terms)
}

// The grounds that explain the severity, leaving out those that a graver one outweighs.
pub fn deciding_grounds(report: Report) -> List<Text> {
  (terms, severity) = (report.policy.terms, severity_of(report))
  grounds
    .filter(ground => ground.severity(terms) == severity and ground.applies(report))
    .filter(ground => not ground.goes_without_saying(terms))
    .map(ground => ground.label(terms))
}

// A milder outcome "or worse" already gives this severity. A death is always worth saying.
fn Ground.goes_without_saying(self, terms: Terms) -> Bool {
  self is :outcome(harm)
    and harm != :died
    and injuries.any(
      milder => not milder.is_at_least(harm) and terms.outcomes.level(milder) == @severity(terms)
    )
}
