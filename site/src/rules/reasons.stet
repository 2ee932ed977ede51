// How a policy's conditions are put in words.
import ./formats { dollars }
import ./policy { Condition }
import ./report { Dollars, Harm, Relation }

pub fn reason_for(condition: Condition) -> Text {
  match condition {
    :every_incident => "Every incident is reported"
    :severity(:near_miss) => "The incident is a near miss or worse"
    :severity(:critical) => "The incident is critical"
    :severity(severity) => "The incident is {severity.label.lower_ascii()} or worse"
    :hazard(hazard) => hazard.label
    :damage(amount) => damage_reason(amount)
    :outcome(harm, relation) => outcome_reason(harm, relation)
  }
}

pub fn damage_reason(amount: Dollars) -> Text { "Damage of {dollars(i128(amount.units))} or more" }

pub fn outcome_reason(harm: Harm, relation: Relation?) -> Text {
  match relation {
    none => of_anyone(harm)
    some(:employee) => "An employee {of_someone(harm)}"
    some(:contractor) => "A contractor {of_someone(harm)}"
    some(:visitor) => "A visitor {of_someone(harm)}"
  }
}

table of_anyone(harm: Harm) -> Str {
  :unhurt    => "Anyone was there"
  :first_aid => "Anyone hurt"
  :treated   => "An injury beyond first aid"
  :time_off  => "Time off work or worse"
  :admitted  => "A hospital admission or worse"
  :permanent => "A permanent injury or worse"
  :died      => "Someone died"
}

table of_someone(harm: Harm) -> Str {
  :unhurt    => "was there"
  :first_aid => "was hurt"
  :treated   => "needed more than first aid"
  :time_off  => "had time off work or worse"
  :admitted  => "had a hospital admission or worse"
  :permanent => "had a permanent injury or worse"
  :died      => "died"
}
