import ./helpers { listing }
import ./report { Person }

fn labels(people: [Person]) -> List<Text> { labels_of(listing(people)).values() }

test "people who share a role, or have none, are told apart" {
  expect labels([Person { role: "Picker" }, Person { role: " Picker " }, Person {}])
    == ["Picker 1", "Picker 2", "Person 3"]
}

test "a label never gives a name away" {
  expect labels([Person { name: "Ann Cook", role: "Cook" }, Person { role: "Ann's deputy" }])
    == ["Person 1", "Person 2"]
  expect labels([Person { name: "Unknown person" }, Person { nicknames: ["2"] }]) == ["# 1", "**"]
}

test "the censor never has to touch a label" (people: List<Person>) {
  withheld = Withheld(listing(people))
  expect labels(people).all(label => withheld.allows("[{label}]"))
}
