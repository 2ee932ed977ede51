// Accepts a policy, or says what to mend in it.
import unicode
import ./estimates { good_amount }
import ./policy {
  OutcomeLevels, Policy, Recipient, Terms, injuries, is_acceptable, is_blank_name, is_same_name,
  most_hours,
}

// Each problem is a sentence for whoever wrote the policy.
pub data Refusal { problems: List<Text> }

pub fn accept(terms: Terms, saved_at: Moment?) -> Policy {
  claim succeeds == is_acceptable(terms)
  claim if succeeds { result.terms == terms and result.saved_at == saved_at }

  problems = problems_of(terms)
  if not problems.is_empty() { fail Refusal { problems } }
  Policy(terms, saved_at)
}

pub fn problems_of(terms: Terms) -> List<Text> {
  claim result.is_empty() == is_acceptable(terms)

  var problems = List<Text>()
  if is_blank_name(terms.name) { problems.push("Give the policy a name.") }
  problems += outcome_problems(terms.outcomes)
  if terms.damage.moderate <= 0 {
    problems.push("The damage total for Moderate must be an amount above $0.")
  }

  if terms.damage.serious <= max(terms.damage.moderate, 0) {
    problems.push("The damage total for Serious must be an amount above the one for Moderate.")
  }

  if terms.damage.critical <= max(terms.damage.serious, 0) {
    problems.push("The damage total for Critical must be an amount above the one for Serious.")
  }

  if terms.serious_when_hurt < 2 {
    problems.push("The number of people hurt must be a whole number, 2 or more.")
  }

  for i, recipient in terms.recipients {
    problems += recipient_problems(recipient, terms.recipients[..i])
  }

  problems
}

fn outcome_problems(outcomes: OutcomeLevels) -> List<Text> {
  claim result.is_empty() == outcomes.are_acceptable()

  var problems = List<Text>()
  for i, harm in injuries {
    severity = outcomes.level(harm)
    if harm == :died and severity != :critical {
      problems.push("“{harm.label}” must be Critical.")
    } else if severity == :near_miss {
      problems.push("“{harm.label}” is an injury, so it can't be a Near miss.")
    } else if i > 0 and not severity.is_at_least(outcomes.level(injuries[i - 1])) {
      milder = injuries[i - 1]
      problems.push(
        "“{harm.label}” can't be less severe than “{milder.label}”, which is {outcomes.level(milder).label}."
      )
    }
  }

  problems
}

fn recipient_problems(recipient: Recipient, earlier: [Recipient]) -> List<Text> {
  claim result.is_empty()
    == (recipient.is_acceptable()
      and every other in earlier { not is_same_name(other.name, recipient.name) })

  var problems = List<Text>()
  who = caption_of(recipient.name, earlier.size)
  if is_blank_name(recipient.name) {
    problems.push("{who} needs a name.")
  } else if earlier.first_where(other => is_same_name(other.name, recipient.name)) is some(twin) {
    problems.push("Two recipients are named “{unicode.trim(twin.name)}”. Rename or remove one.")
  }

  for i, duty in recipient.duties {
    row = "{who}, row {i + 1}"
    if not (1 <= duty.hours <= most_hours) {
      problems.push("{row}: the hours must be a whole number from 1 to {most_hours.with_commas()}.")
    }

    if duty.condition is :damage(amount) and amount < 0 {
      problems.push("{row}: enter an amount of 0 or more, such as {good_amount}.")
    }

    if duty.condition is :outcome(:unhurt, _) { problems.push("{row}: choose an injury outcome.") }
  }

  problems
}

// What to call the recipient at this place in a policy that's still being written.
pub fn caption_of(name: Str, place: Int) -> Text {
  if is_blank_name(name) { "Recipient {place + 1}" } else { unicode.trim(name) }
}
