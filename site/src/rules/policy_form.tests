import ./helpers { acme, recipient }
import ./sample { sample }
import ./vetting { problems_of }

test "a form that isn't touched gives back its policy" (
  outcomes: OutcomeLevels,
  hazards: HazardLevels,
  duties: List<Duty>,
) {
  var terms = Terms { ..acme().terms, outcomes, hazards }
  terms.recipients.push(
    recipient("Bank", duties.filter(duty => not (duty.condition is :damage(amount) and amount < 0)))
  )
  expect PolicyForm(terms).terms(each(".", ",")) == terms
}

test "text that isn't a number is refused, in any field" {
  typed = each("", " ", "30k", "1.505", "-5")
  var form = PolicyForm(sample().terms)
  match each(0..6) {
    0 => form.moderate_damage = typed
    1 => form.serious_damage = typed
    2 => form.critical_damage = typed
    3 => form.serious_when_hurt = typed
    4 => form.recipients[7].rows[2].amount = typed
    else => form.recipients[7].rows[2].hours = typed
  }

  expect not problems_of(form.terms(".")).is_empty()
}

test "spaces round a name, and the fields of a row's other kinds, are left out" {
  var form = PolicyForm(sample().terms)
  form.name += " "
  form.recipients[0].name = " Site manager "
  form.recipients[0].rows[0].amount = "lots"
  expect form.terms(".") == sample().terms
}
