import ./doubts { Doubt }
import ./example { example_report }
import ./helpers { at, listing, matches_of, settle, with_event }
import ./passages { open_question_count, passages_of }
import ./questions { unmatched_capitals }
import ./report { Person }

fn two_sams(text: Str) -> Report {
  with_event([Person { name: "Sam Okafor" }, Person { name: "Sam Reyes" }], text)
}

fn meanings(report: Report) -> List<Meaning?> { matches_of(report).map(found => found.meaning) }

test "the example asks about two nicknames, a slip and an ordinary word" {
  report = example_report(at("2027-01-08T09:00"))
  expect matches_of(report)
      .filter(found => found.meaning is none)
      .map(found => found.spot.mention.text)
    == ["Sammy", "Sam", "Martha", "Mark"]
  expect open_question_count(passages_of(report)) == 4
  expect unmatched_capitals(passages_of(report)).is_empty()
}

test "an answer settles one mention, even among identical sentences, and can be changed" {
  var report = two_sams("Sam fell. Sam fell.")
  settle(edit report, 1, :person(2))
  expect meanings(report) == [none, :person(2)]
  settle(edit report, 1, :unlisted)
  expect meanings(report) == [none, :unlisted]
}

test "an answer follows its sentence, and lapses when that's reworded" {
  var report = two_sams("Sam fell.")
  settle(edit report, 0, :person(2))
  report.events[0].text = "Sam pushed. Sam fell. It hurt."
  expect meanings(report) == [none, :person(2)]
  report.events[0].text = "Sam jumped."
  expect meanings(report) == [none]
}

test "listing another Sam asks the question again" {
  var report = two_sams("Sam fell.")
  settle(edit report, 0, :person(2))
  report.add_person(Person { name: "Sam Li" })
  expect meanings(report) == [none]
}

test "an answer goes with the person that it names" {
  var report = two_sams("Sam fell.")
  number = report.add_person(Person { name: "Ann Li" })
  settle(edit report, 0, :person(number))
  report.remove_person(number)
  expect meanings(report) == [none]
  expect report.add_person(Person {}) == 4
}

test "removing the Sam that was chosen doesn't hand the match to the other" {
  var report = two_sams("Sam fell on Okafor.")
  settle(edit report, 0, :person(2))
  report.remove_person(2)
  expect meanings(report) == [none, :person(1)]
}

test "overruling one match leaves the others alone, until it changes" {
  var report = two_sams("Okafor fell. His brother, also an Okafor, saw Reyes.")
  settle(edit report, 1, :unlisted)
  report.events[0].text += " It hurt."
  report.add_person(Person { name: "Ann Li" })
  expect meanings(report) == [:person(1), :unlisted, :person(2)]
  report.events[0].text = "Okafor fell. His cousin, also an Okafor, saw Reyes."
  expect meanings(report) == [none, none, :person(2)]
}

test "an answer that was saved without its twins still holds" {
  var report = two_sams("Sam fell. Sam fell.")
  settle(edit report, 1, :person(2))
  report.answers[0].spot.twins = none
  expect meanings(report) == [none, :person(2)]
}

test "an answer that was saved when a nickname seemed certain still holds" {
  var report = two_sams("Sparks flew.")
  report.people[1].nicknames = ["Sparks"]
  settle(edit report, 0, :wording("Embers"))
  report.answers[0].spot.twins = none
  report.answers[0].spot.mention.doubt = none
  expect meanings(report) == [:wording("Embers")]
}

// The report, with this answer about the middle part of its one sentence, as it was once saved.
fn saved_with(name: Text, sentence: (Text, Text, Text), doubt: Doubt?, meaning: Meaning) -> Report {
  (before, text, after) = sentence
  mention = Mention { before, text, after, candidates: [1], doubt }
  Report {
    ..listing([Person { name }]),
    cause: before + text + after,
    answers: [Answer { spot: Spot { source: :cause, mention, repeat: 0, twins: 1 }, meaning }],
  }
}

test "an answer that was saved before titles were asked about still holds" {
  meaning = each(Meaning.unlisted, :person(1))
  for report in [
    saved_with("Mr. Jose Garcia", ("We phoned ", "Mrs. Garcia", "."), none, meaning),
    saved_with("John Smith Jr.", ("", "John Smith", " Sr."), none, meaning),
    saved_with("John Smith Jr.", ("It hit ", "Smith jr", "."), :ordinary, meaning),
    saved_with("Miss Ana Garcia", ("We phoned Miss ", "Garcia", "."), :namesake, meaning),
  ] {
    expect meanings(report) == [meaning]
  }
}

test "an answer about a match with a title isn't taken for one about its twin with none" {
  var report = two_sams("Ask mrs. Okafor first. Okafor first.")
  position = each(0, 1)
  settle(edit report, position, :unlisted)
  expect meanings(report)[position] == :unlisted and meanings(report)[1 - position] != :unlisted
}

test "an answer that was saved when a match began or ended inside a word still holds" {
  meaning = each(Meaning.unlisted, :person(1))
  for report in [
    saved_with("Tom Vance", ("We handed ", "Tom V", "-belts."), none, meaning),
    saved_with("Bob Garcia", ("In bay 4", "B Garcia", " fell."), none, meaning),
    saved_with("Sean OBrien", ("Then O'", "Brien", " hit it."), :similar, meaning),
    saved_with("Sa'd Amin", ("Then ", "Sa", "'d ran."), none, meaning),
    saved_with("Sa'd Amin", ("Then Sa'd ", "Amin", " ran."), none, meaning),
  ] {
    expect meanings(report).last() == some(some(meaning))
  }
}

test "an answer about part of a name lapses if the whole turns out to be someone else's" {
  var report = two_sams("Sam O'Neil fell.")
  report.people[1].name = "Sam Li"
  settle(edit report, 0, each(Meaning.person(1), :unlisted))
  report.people[2].name = "Sam O'Neil"
  expect meanings(report) == [none]
}
