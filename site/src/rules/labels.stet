// What each person is called in a shared copy.
import unicode
import ./report { PersonNumber }
import ./withheld { Withheld }

// A label is a role and the person's own number, as in "Picker 2". A role can give a name away, as
// when the cook is Ann Cook, so there are plainer labels to fall back on.
pub fn label_of(withheld: Withheld, number: PersonNumber, role: Str) -> Text {
  claim number_in(result) == some(Int(number))

  for noun in [unicode.trim(role), "Person", "#"] {
    label = "{noun} {number}"
    if not noun.is_empty() and withheld.allows(label) { return label }
  }

  // The number itself is someone's nickname.
  "*".repeat(number)
}

// Reads a person's number back from their label.
spec fn number_in(label: [u8]) -> Int? {
  if label.cut_last(' ').1 is some(digits) { parsed_int(digits) } else { label.size }
}

pub proof fn labels_are_distinct(
  withheld: Withheld,
  one: PersonNumber,
  other: PersonNumber,
  roles: (Text, Text),
) {
  require one != other
  claim label_of(withheld, one, roles.0) != label_of(withheld, other, roles.1)
}
