// The made-up policy that's in force until a company saves its own. Reports from before there was a
// choice are under this one, so a change to it would change them.
import ./policy {
  Condition, DamageLevels, Duty, HazardLevels, OutcomeLevels, Policy, Recipient, Terms,
  is_same_name,
}

pub fn sample() -> Policy {
  // No two of the ten recipients share a name.
  prove every later in 0..10 {
    every earlier in 0..later {
      not is_same_name(terms.recipients[earlier].name, terms.recipients[later].name)
    }
  }

  Policy(terms, none)
}

const terms = Terms {
  name: "Sample company policy",
  outcomes: OutcomeLevels {
    first_aid: :minor,
    treated: :moderate,
    time_off: :moderate,
    admitted: :serious,
    permanent: :critical,
    died: :critical,
  },
  hazards: HazardLevels {
    collapse: :moderate,
    vehicle: :minor,
    fall: :moderate,
    electric: :moderate,
    fire: :serious,
    chemical: :serious,
  },
  damage: DamageLevels { moderate: 2_500, serious: 25_000, critical: 250_000 },
  serious_when_hurt: 3,
  recipients: [
    recipient(
      "Site manager",
      [(:severity(:serious), 1), (:every_incident, 24)],
      hears_of_each_death: true,
    ),
    recipient("Emergency contacts", [(:outcome(:admitted, none), 2)]),
    recipient("Managing director", [(:severity(:critical), 4)], hears_of_each_death: true),
    recipient("Safety regulator", [(:outcome(:died, none), 8), (:outcome(:admitted, none), 24)]),
    recipient("Environmental agency", [(:hazard(:chemical), 24)]),
    recipient("Human resources", [(:outcome(:treated, :employee), 48)]),
    recipient("Contractor's employer", [(:outcome(:first_aid, :contractor), 24)]),
    recipient("Insurer", [
      (:outcome(:first_aid, :visitor), 48),
      (:outcome(:time_off, none), 72),
      (:damage(2_500), 120),
    ]),
    recipient("Safety committee", [(:severity(:serious), 72), (:every_incident, 168)]),
    recipient("Staff notice board", [(:severity(:moderate), 168)]),
  ],
}

fn recipient(name: Str, rows: [(Condition, Int)], hears_of_each_death: Bool = false) -> Recipient {
  Recipient {
    name,
    hears_of_each_death,
    duties: rows.map(((condition, hours)) => Duty { condition, hours }),
  }
}
