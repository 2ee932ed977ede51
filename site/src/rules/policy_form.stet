// A policy while it's being edited, with its numbers as they were typed.
import unicode
import ./estimates { read_cost, read_whole }
import ./formats { dollars }
import ./policy {
  Condition, DamageLevels, Duty, HazardLevels, OutcomeLevels, Recipient, Terms, injuries,
}
import ./report { Dollars, Harm, Hazard, Relation }
import ./severity { Severity }

pub table Kind   | label: Str {
  every_incident | "Every incident"
  severity       | "A severity or worse"
  hazard         | "A hazard"
  damage         | "Damage of an amount or more"
  outcome        | "An injury outcome or worse"
}

// This has the fields of every kind, so that trying another kind loses nothing.
pub data RowForm {
  kind: Kind = :every_incident,
  severity: Severity = :serious,
  hazard: Hazard = :collapse,
  amount: Text = "",
  harm: Harm = :first_aid,
  relation: Relation? = none,
  hours: Text = "",
}

pub data RecipientForm { name: Text, hears_of_each_death: Bool, rows: List<RowForm> }

pub data PolicyForm {
  name: Text,
  outcomes: Map<Harm, Severity>,
  hazards: Map<Hazard, Severity>,
  moderate_damage: Text,
  serious_damage: Text,
  critical_damage: Text,
  serious_when_hurt: Text,
  recipients: List<RecipientForm>,
}

pub fn PolicyForm.new(terms: Terms) -> PolicyForm {
  PolicyForm {
    name: terms.name,
    outcomes: Map.of(injuries, harm => (harm, terms.outcomes.level(harm))),
    hazards: Map.of(Hazard.all, hazard => (hazard, terms.hazards.level(hazard))),
    moderate_damage: as_typed(terms.damage.moderate),
    serious_damage: as_typed(terms.damage.serious),
    critical_damage: as_typed(terms.damage.critical),
    serious_when_hurt: "{terms.serious_when_hurt}",
    recipients: terms.recipients.map(recipient => RecipientForm {
      name: recipient.name,
      hears_of_each_death: recipient.hears_of_each_death,
      rows: recipient.duties.map(duty => row_for(duty)),
    }),
  }
}

fn as_typed(amount: Dollars) -> Text { dollars(i128(amount.units)) }

fn row_for(duty: Duty) -> RowForm {
  hours = "{duty.hours}"
  match duty.condition {
    :every_incident => RowForm { kind: :every_incident, hours }
    :severity(severity) => RowForm { kind: :severity, severity, hours }
    :hazard(hazard) => RowForm { kind: :hazard, hazard, hours }
    :damage(amount) => RowForm { kind: :damage, amount: as_typed(amount), hours }
    :outcome(harm, relation) => RowForm { kind: :outcome, harm, relation, hours }
  }
}

// No policy may have a number below zero. So text that isn't a number is read as this, and is
// refused in the same words as a number that's out of range.
const not_a_number = -1

pub fn PolicyForm.terms(self, decimal_mark: Str) -> Terms {
  Terms {
    name: unicode.trim(@name),
    outcomes: OutcomeLevels {
      first_aid: @outcomes[:first_aid],
      treated: @outcomes[:treated],
      time_off: @outcomes[:time_off],
      admitted: @outcomes[:admitted],
      permanent: @outcomes[:permanent],
      died: @outcomes[:died],
    },
    hazards: HazardLevels {
      collapse: @hazards[:collapse],
      vehicle: @hazards[:vehicle],
      fall: @hazards[:fall],
      electric: @hazards[:electric],
      fire: @hazards[:fire],
      chemical: @hazards[:chemical],
    },
    damage: DamageLevels {
      moderate: read_amount(@moderate_damage, decimal_mark),
      serious: read_amount(@serious_damage, decimal_mark),
      critical: read_amount(@critical_damage, decimal_mark),
    },
    serious_when_hurt: read_whole(@serious_when_hurt) else not_a_number,
    recipients: @recipients.map(recipient => Recipient {
      name: unicode.trim(recipient.name),
      hears_of_each_death: recipient.hears_of_each_death,
      duties: recipient.rows.map(row => Duty {
        condition: row.condition(decimal_mark),
        hours: read_whole(row.hours) else not_a_number,
      }),
    }),
  }
}

fn RowForm.condition(self, decimal_mark: Str) -> Condition {
  match @kind {
    :every_incident => :every_incident
    :severity => :severity(@severity)
    :hazard => :hazard(@hazard)
    :damage => :damage(read_amount(@amount, decimal_mark))
    :outcome => :outcome(@harm, @relation)
  }
}

fn read_amount(typed: Str, decimal_mark: Str) -> Dollars {
  if read_cost(typed, decimal_mark: decimal_mark) is some(cost) { cost } else { not_a_number }
}
