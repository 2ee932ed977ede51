import ./helpers { listing }

// Some of these look the same on a page, and some look like what the page calls another person.
const names: List<Text> = ["Ann Li", " ann  LI", "Ann Li (1)", "Ann Li (2)", "", "Person 1", "Bo"]

type Name = Int where 0 <= it < 7

test "no two people are ever shown under the same name" (picks: List<Name>) {
  report = listing(picks.map(pick => Person { name: names[pick] }))
  shown = report.people.keys()
    .map(number => report.name_of(number).lower_ascii().words().list().join(" "))
  expect Set.of(shown).size == picks.size
  for number, person in report.people {
    expect report.name_of(number).starts_with(person.name.trim())
  }
}
