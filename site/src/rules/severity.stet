// The first half of the sample policy, which says how severe an incident is.
import ./report { Harm, Report }

// These run from the least severe to the most.
pub table Severity | label: Str {
  near_miss        | "Near miss"
  minor            | "Minor"
  moderate         | "Moderate"
  serious          | "Serious"
  critical         | "Critical"
}

pub fn Severity.is_at_least(self, other: Severity) -> Bool { Int(self) >= Int(other) }

// Each ground sets a floor under the severity.
pub table Ground   | severity: Severity | label: Str {
  death            | :critical          | "Someone died"
  permanent_injury | :critical          | "A permanent injury or worse"
  vast_damage      | :critical          | "Damage of $250,000 or more"
  admission        | :serious           | "A hospital admission or worse"
  several_hurt     | :serious           | "Three or more people hurt"
  fire_or_chemical | :serious           | "A fire, an explosion or a chemical escape"
  heavy_damage     | :serious           | "Damage of $25,000 or more"
  treatment        | :moderate          | "An injury beyond first aid"
  dangerous_event  | :moderate          | "A collapse, a fall or live electricity"
  costly_damage    | :moderate          | "Damage of $2,500 or more"
  any_injury       | :minor             | "Anyone hurt"
  any_damage       | :minor             | "Anything damaged"
  collision        | :minor             | "A vehicle collision"
}

pub fn anyone_suffered(report: Report, harm: Harm) -> Bool {
  report.people.any((_, person) => person.harm.is_at_least(harm))
}

pub fn Ground.applies(self, report: Report) -> Bool {
  match self {
    :death => anyone_suffered(report, :died)
    :permanent_injury => anyone_suffered(report, :permanent)
    :vast_damage => report.damage_cents() >= 250_000_00
    :admission => anyone_suffered(report, :admitted)
    :several_hurt => report.hurt_people().size >= 3
    :fire_or_chemical => report.hazards.any(hazard => hazard is :fire | :chemical)
    :heavy_damage => report.damage_cents() >= 25_000_00
    :treatment => anyone_suffered(report, :treated)
    :dangerous_event => report.hazards.any(hazard => hazard is :collapse | :fall | :electric)
    :costly_damage => report.damage_cents() >= 2_500_00
    :any_injury => anyone_suffered(report, :first_aid)
    :any_damage => not report.damage.is_empty()
    :collision => report.hazards.has(:vehicle)
  }
}

// The severity is the highest of the grounds that apply.
pub fn severity_of(report: Report) -> Severity {
  claim every ground: Ground {
    if ground.applies(report) { result.is_at_least(ground.severity) }
  }

  claim result == :near_miss
    or any ground: Ground { ground.applies(report) and ground.severity == result }

  // Whatever the table says, a death is never played down and an injury is never a near miss.
  claim every _, person in report.people {
    if person.harm == :died { result == :critical }
  }

  claim every _, person in report.people {
    if person.harm != :unhurt { result != :near_miss }
  }

  grounds = Ground.all.filter(ground => ground.applies(report))
  gravest = grounds.max_by(ground => Int(ground.severity)) else return :near_miss
  gravest.severity
}

// The grounds that explain the severity, leaving out those that a graver one outweighs.
pub fn deciding_grounds(report: Report) -> List<Ground> {
  severity = severity_of(report)
  Ground.all.filter(ground => ground.severity == severity and ground.applies(report))
}
