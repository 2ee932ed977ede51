import json
import ./policy { DamageLevels }
import ./sample { sample }

// Why the sample is refused after this change, or nothing if it's accepted.
fn refusal(change: fn(edit Terms)) -> List<Text> {
  var terms = sample().terms
  change(edit terms)
  _ = accept(terms, none) catch e { return e.problems }
  []
}

expect accept(sample().terms, none) == sample()

test "an outcome that's played down is refused" {
  expect refusal(terms => terms.outcomes.time_off = :minor)
    == ["“Time off work” can't be less severe than “Medical treatment”, which is Moderate."]
  expect refusal(terms => {
    terms.outcomes.permanent = :serious
    terms.outcomes.died = :serious
  }) == ["“Died” must be Critical."]

  expect refusal(terms => terms.outcomes.first_aid = :near_miss)
    == ["“First aid only” is an injury, so it can't be a Near miss."]
  expect refusal(terms => terms.hazards.fire = :near_miss).is_empty()
}

test "the totals have to be above zero and rising, and the number hurt at least 2" {
  expect refusal(terms => terms.damage.moderate = 0)
    == ["The damage total for Moderate must be an amount above $0."]
  expect refusal(terms => terms.damage.serious = 2_500)
    == ["The damage total for Serious must be an amount above the one for Moderate."]
  expect refusal(terms => terms.damage.critical = 25_000)
    == ["The damage total for Critical must be an amount above the one for Serious."]
  expect refusal(terms => terms.damage = DamageLevels {
    moderate: 0.01,
    serious: 0.02,
    critical: 0.03,
  }).is_empty()

  expect refusal(terms => terms.serious_when_hurt = 1)
    == ["The number of people hurt must be a whole number, 2 or more."]
  expect refusal(terms => terms.serious_when_hurt = 2).is_empty()
}

test "a row needs hours from 1 to 8,760, and a condition that makes sense" {
  for hours in [-1, 0, 8761] {
    expect refusal(terms => terms.recipients[7].duties[1].hours = hours)
      == ["Insurer, row 2: the hours must be a whole number from 1 to 8,760."]
  }

  for hours in [1, 8760] {
    expect refusal(terms => terms.recipients[7].duties[1].hours = hours).is_empty()
  }

  expect refusal(terms => terms.recipients[7].duties[2].condition = :damage(-0.01))
    == ["Insurer, row 3: enter an amount of 0 or more, such as 30,000."]
  expect refusal(terms => terms.recipients[7].duties[0].condition = :outcome(:unhurt, none))
    == ["Insurer, row 1: choose an injury outcome."]
}

test "a name can't be blank, or another recipient's in other capitals or spaces" {
  blank = each("", " ", "\u{a0}\t")
  expect refusal(terms => terms.name = blank) == ["Give the policy a name."]
  expect refusal(terms => terms.recipients[1].name = blank) == ["Recipient 2 needs a name."]
  expect refusal(terms => terms.recipients[9].name = "{blank}inSURER{blank}")
    == ["Two recipients are named “Insurer”. Rename or remove one."]
}

test "whatever is refused has something to mend, and nothing else has" (other: Terms) {
  var terms = sample().terms
  match each(0..5) {
    0 => terms.name = other.name
    1 => terms.outcomes = other.outcomes
    2 => terms.damage = other.damage
    3 => terms.serious_when_hurt = other.serious_when_hurt
    else => terms.recipients = other.recipients
  }

  claim problems_of(terms).is_empty() == is_acceptable(terms)
}

test "a policy that breaks a rule can't be read back from storage either" {
  saved = json.encode(sample())
  expect json.try_decode<Policy>(saved) == sample()
  expect json.try_decode<Policy>(saved.replace(`"hours":48`, `"hours":0`)) is none
}

test "names are compared in one way, whatever their letters" (name: Text, other: Text) {
  expect is_same_name(name, "\u{a0}{unicode.nfd(name)}\u{a0}")
  expect is_same_name(name, other) == (unicode.name_key(name) == unicode.name_key(other))
  expect is_same_name("ÉCOLE", "école") and not is_same_name("ecole", "école")
}
