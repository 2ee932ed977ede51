// What each person is called in a shared copy.
import unicode
import ./report { PersonNumber, Report }
import ./roster { with_s_added }
import ./withheld { Withheld }
import ./words { words_of }

pub fn labels_of(report: Report) -> Map<PersonNumber, Text> {
  claim every number, _ in report.people { result.has(number) }
  claim every number, label in result { number_in(label) == some(Int(number)) }
  claim every one, label in result {
    every other, other_label in result { one == other or label != other_label }
  }

  claim every number, person in report.people {
    has_name_with_s(person.role, report)
      or is_label_for(result[number], number, person.role, Withheld(report))
  }

  withheld = Withheld(report)
  var labels = Map<PersonNumber, Text>()
  for number, person in report.people {
    role = if has_name_with_s(person.role, report) { "" } else { person.role }
    labels[number] = label_of(withheld, number, role)
  }

  labels
}

// Nothing is asked about a role, so one such as "Martas helper" is left out.
pub fn has_name_with_s(role: Str, report: Report) -> Bool {
  words_of(role).any(
    word => word.ends_with("s") and report.people.any((_, person) => with_s_added(person).has(word))
  )
}

// A label is a role and the person's own number, as in "Picker 2". A role can give a name away, as
// when the cook is Ann Cook, so there are plainer labels to fall back on.
fn label_of(withheld: Withheld, number: PersonNumber, role: Str) -> Text {
  claim number_in(result) == some(Int(number))
  claim is_label_for(result, number, role, withheld)

  for noun in [unicode.trim(role), "Person", "#"] {
    label = "{noun} {number}"
    if not noun.is_empty() and withheld.allows(label) { return label }
  }

  // The number itself is someone's nickname.
  "*".repeat(number)
}

// The label has the role whenever that gives no name away.
spec fn is_label_for(label: Text, number: PersonNumber, role: Str, withheld: Withheld) -> Bool {
  noun = unicode.trim(role)
  every wanted: Text {
    if wanted == "{noun} {number}" and not noun.is_empty() and withheld.is_clear(wanted) {
      label == wanted
    }
  }
}

// Reads a person's number back from their label.
spec fn number_in(label: [u8]) -> Int? {
  if label.cut_last(' ').1 is some(digits) { parsed_int(digits) } else { label.size }
}
