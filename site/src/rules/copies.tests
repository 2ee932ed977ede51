import unicode
import ./answers { Meaning }
import ./example { example_report }
import ./helpers { answered, at, listing, on_the_board, sample_but, text_for }
import ./moves { move_to }
import ./report { Damage, Event, FollowUp, Harm }

fn finished_example() -> Report {
  answered(example_report(at("2027-01-08T09:00")), [
    :person(2), :person(3), :person(1), :wording("Paint"),
  ])
}

test "the notice board gets the story and the lessons, with no injuries or costs" {
  expect text_for(:board, finished_example()).trim() == """
    Safety notice
    Shelf collapse in aisle 7
    Severity: Moderate
    Where: North warehouse, aisle 7
    Happened: 2027-01-07 16:50 UTC+01:00
    Hazards: Shelving or a structure collapsed; A vehicle hit something
    People hurt: 2

    What happened
    1. [Forklift driver 2] was reversing the forklift out of aisle 7 when its rear corner clipped an upright. [Order picker 1] was picking two bays away.
    2. The top shelf sagged. [Electrician 3] shouted a warning from the lift platform, and [Order picker 1] ran for the end of the aisle.
    3. The shelf gave way. Its load knocked [Order picker 1] to the floor and struck [Forklift driver 2] on the shoulder.
    4. [Shift supervisor 4] closed the aisle and gave first aid, and [Electrician 3] drove [Order picker 1] to the clinic.

    Why it happened
    The upright had no guard, and pallets left in the aisle gave the driver too little room to turn.

    Follow-up
    1. Inspect every upright in aisles 5 to 9
    Done · due 2027-01-08 · [Shift supervisor 4]
    2. Paint a turning zone on the floor, and fit guards
    To do · due 2027-01-15 · [Shift supervisor 4]

    Names are withheld. Each numbered label stands for one person throughout.
    """
}

test "the committee gets outcomes and costs, and only the record describes injuries" {
  committee = text_for(:committee, finished_example())
  expect committee.contains(
    "[Order picker 1] · Employee. Directly involved. Time off work.\n[Forklift"
  )
  expect committee.contains("3. [Order picker 1]'s hand scanner ($420)\nEstimated total: $11,370")
  expect committee.contains("Became known: 2027-01-07 17:00 UTC+01:00")
  expect committee.contains("Reported by: [Shift supervisor 4]")
  expect not committee.contains("wrist")

  record = text_for(:record, finished_example())
  expect record.contains("Injury: Sprained left wrist")
  expect record.contains("Known as Sam, Sammy. Shared copies say [Forklift driver 2].")
  expect record.contains(
    "Sam [Samantha Reyes] shouted a warning from the lift platform, and Kowa ran"
  )
  expect record.contains("Site manager: Due 2027-01-08 17:00 UTC+01:00. Not yet told.")
  expect record.contains(
    "Human resources: Due 2027-01-09 17:00 UTC+01:00.\nTold 2027-01-07 18:30 UTC+01:00 (Moderate, Time off work)."
  )
}

test "an unanswered match is hidden, and a wrong answer can't let a listed name out" {
  report = example_report(at("2027-01-08T09:00"))
  expect text_for(:board, report).contains("Draft: 4 names still to be checked.")
  expect text_for(:board, report).contains("knocked [name?] to the floor")
  expect text_for(:board, answered(report, [:person(2), :wording("Sam")])).contains("[…] shouted")
}

test "the record says which of two people with one name was meant" {
  twin = Person { name: "Jose Garcia", role: "Picker" }
  report = Report { ..listing([twin, twin]), cause: "Jose hit Jose." }
  expect text_for(:record, answered(report, [:person(1), :person(2)]))
    != text_for(:record, answered(report, [:person(2), :person(1)]))
}

test "the form's own words give way to a name" {
  report = listing([Person { name: "Al Minor", harm: :first_aid }])
  expect text_for(:board, report).contains("Severity: […]")
}

// Each name is paired with a way that someone might type it.
const names: List<(Text, Text)> = [
  ("Zoë", "ZOE"),
  ("Will", "will"),
  ("Quinn", "Quinn"),
  ("Xu", "xu"),
  ("O'Keefe", "O’KEEFE"),
  ("Vik", "Vi\u{ad}k"),
]

const joins: List<Text> = [" ", "'s ", "-", ". ", ", then ", "\n", "/", "7", "_", " (", "™"]

type Name = Int where 0 <= it < 6
type Join = Int where 0 <= it < 11

// This looks for the names as plain substrings, so it shares nothing with the censor.
test "no name survives in any field, however it's joined or answered" (
  cast: List<(Name, Name, Name)>,
  story: List<(Name, Join)>,
  rewordings: List<Name>,
) {
  text = story.map(((name, join)) => names[name].1 + joins[join]).join("")
  people = cast[..min(cast.size, 4)].map(((first, last, nickname)) => Person {
    name: "{names[first].0} {names[last].0}",
    nicknames: [names[nickname].0],
    role: "{names[last].1}'s helper",
  })

  report = Report {
    ..listing(people),
    title: text,
    place: text,
    cause: text,
    events: [Event { id: 1, text }],
    damage: [Damage { id: 2, item: text }],
    follow_ups: [FollowUp { id: 3, text }],
  }

  meanings = rewordings.map(name => Meaning.wording(names[name].1))
  shared = text_for(each(:committee, :board), answered(report, meanings))
  for (first, last, nickname) in cast[..people.size] {
    for name in [first, last, nickname] {
      expect not shared.contains(names[name].0) and not shared.contains(names[name].1)
    }
  }
}

test "an action whose owner is no longer listed doesn't stop a copy" {
  report = Report { follow_ups: [FollowUp { id: 1, text: "Fit guards", owner: 9 }] }
  expect text_for(:board, report).contains("To do · [another person]")
}

test "the record says when a notice was late, or has been overtaken" {
  var report = finished_example()
  report.tellings[0].at = at("2027-01-10T09:00")
  expect text_for(:record, report)
    .contains("Told 2027-01-10 10:00 UTC+01:00 (Moderate, Time off work), late.")
  report.set_hazard(:fire, true)
  expect text_for(:record, report)
    .contains("(Moderate, Time off work), late, before it became worse.")
}

test "no shared copy depends on how an injury is described" (injury: Text, harm: Harm) {
  var report = finished_example()
  for _, edit person in report.people { person.harm = harm }
  reader = each(Reader.committee, :board)
  before = text_for(reader, report)
  for _, edit person in report.people { person.injury = "Sam's {injury}" }
  expect text_for(reader, report) == before
}

test "two rows that have the same id are both printed" {
  report = Report {
    events: [Event { id: 1, text: "It swayed." }, Event { id: 1, text: "It fell." }],
  }

  expect text_for(each(Reader.all), report).contains("1. It swayed.\n2. It fell.")
}

test "a name that happens to be spelled across two pieces doesn't cost the line, or a label" {
  report = Report {
    ..listing([Person { name: "Ann Li", nicknames: ["A1", "1B"], role: "Picker" }]),
    events: [Event { id: 1, text: "I sent Ann, B shift's lead." }],
    damage: [Damage { id: 2, item: "Rack in bay A", cost: 1200 }],
  }

  expect text_for(:committee, report).contains(". I sent [Picker 1], […] shift's lead.")
  expect text_for(:committee, report).contains(". Rack in bay […] ($[…],200)")
}

test "a first name or a surname that looks like a title or initials isn't printed" {
  report = Report {
    ..listing(["Sandra O", "Nguyễn Văn Thế", "A.J. Fox"].map(name => Person { name })),
    cause: "The crate that Ms. O held fell on Thế, and A.J. ran.",
  }

  expect text_for(:board, report)
    .contains("The crate that Ms. [name?] held fell on [name?], and [name?]. ran.")
}

test "no end of a name is printed, however short it is and wherever it's listed" {
  letters = "BCDEFGHJKLMNOPQRSTUVWXYZÁÍÔÝ".chars.list().map(char => "{char}")
  for part in letters + ["Thế", "Thể", "Ånd", "Míss", "JR", "MS"] {
    for name in ["{part} Quinn", "Quinn {part}", "{part}, Quinn", "Dr. Quinn Van {part}"] {
      for called in [part, unicode.upper(part), unicode.nfd(part)] {
        expect on_the_board([Person { name }], "<{called}>") == "<[name?]>"
      }
    }
  }
}

test "initials that serve as a first name aren't printed, with or without their dots" {
  (one, two) = each(("A", "J"), ("J", "R"), ("T", "J"))
  ways = ["{one}{two}", "{one}.{two}.", "{one}. {two}."]
  for listed in ways {
    for name in ["{listed} Quinn", "Quinn, {listed}", "Mr. {listed} Quinn"] {
      for called in ways {
        expect on_the_board([Person { name }], "<{called}>").replace(".", "") is "<[name?]>"
          | "<[Person 1]>"
      }
    }
  }
}

test "a real title, a middle initial or a small word is still printed" {
  name = each("Dr Ann B. Quinn Jr", "Ann A Quinn", "Ann B’Quinn", "The Quinn of Ayr 2", "Thế Á O")
  expect on_the_board([Person { name }], "<The Dr, A Jr, B 2 of o>") == "<The Dr, A Jr, B 2 of o>"
}

test "a name isn't printed beside another script, or with another kind of apostrophe" {
  expect on_the_board([Person { name: "Sam Li" }], "<マネージャーSamが倒れた>")
    == "<マネージャー[Person 1]が倒れた>"
  (name, called) = (each("Kaʻimi Akana", "Ka'imi Akana"), each("Kaʻimi", "Ka'imi", "Ka‘imi"))
  expect on_the_board([Person { name }], "<{called}>") == "<[Person 1]>"
}

const three_people: List<Person> = [
  Person { name: "Marta Kowalski", role: "Picker" },
  Person { name: "Jane Doe", role: "Driver" },
  Person { name: "Joe Brandt", nicknames: ["Sparks"], role: "Electrician" },
]

test "a name with an s added is hidden, unless that makes a common word" {
  expect on_the_board(three_people, "The rack hit martas cart.") == "The rack hit [name?] cart."
  expect on_the_board(three_people, "It does not lock.") == "It does not lock."
  expect on_the_board(three_people, "Does it lock?") == "Does it lock?"
  expect on_the_board(three_people, "It hit Does cart.") == "It hit [name?] cart."
}

test "no withheld word is printed with an s added, whatever its length or its capitals" {
  word = each("Xu", "Vik", "Zoë", "Quinn", "Kowalski")
  people = ["{word} Ng", "Ng, {word}", "Al Ng-{word}"].map(name => Person { name })
    + [word, "Big {word}"].map(nickname => Person { name: "Al Ng", nicknames: [nickname] })
  (lower, upper) = (unicode.lower(word), unicode.upper(word))
  for person in people {
    for typed in ["{lower}s", "{word}s", "{upper}S", "{upper}s", "{lower}S"] {
      report = Report { ..listing([person, Person { role: "{typed} helper" }]), title: "<{typed}>" }
      shared = text_for(:committee, report)
      expect shared.contains("<[name?]>\nDraft: 1 name") and not shared.contains(typed)
    }
  }
}

test "a nickname that's only withheld whole is hidden with an s added too" {
  (nickname, typed) = each(("Q", "qs"), ("Big", "bigs"), ("Jr", "jrs"))
  report = Report { ..listing([Person { nicknames: [nickname] }]), title: "<{typed}>" }
  expect text_for(:board, report).contains("<[name?]>")
}

test "a common word isn't taken for a name with an s added" {
  (name, word) = each(
    ("Thi", "this"),
    ("Ha", "has"),
    ("Wa", "was"),
    ("Ye", "yes"),
    ("Thu", "thus"),
    ("Les", "less"),
  )
  expect on_the_board([Person { name: "{name} Quinn" }], "<{word}>") == "<{word}>"
}

test "a nickname that opens a sentence is asked about" {
  expect on_the_board(three_people, "Sparks flew from the panel.") == "[name?] flew from the panel."
  expect on_the_board(three_people, "Then Sparks ran.") == "Then [Electrician 3] ran."
  expect on_the_board(three_people, "Brandt ran.") == "[Electrician 3] ran."
}

test "only the full record names the policy, or anyone in it" {
  renamed = sample_but(terms => {
    terms.name = "Acme"
    for edit recipient in terms.recipients { recipient.name += " at Acme" }
  })

  var report = finished_example()
  move_to(edit report, renamed, at("2027-01-08T09:00"))
  expect text_for(:record, report)
    .contains("This report is under: Acme (saved 2027-01-02 11:00 UTC+01:00)\n")
  expect text_for(:record, finished_example())
    .contains("This report is under: Sample company policy\n")
  reader = each(Reader.committee, :board)
  expect text_for(reader, report) == text_for(reader, finished_example())
}

fn picker_and_driver(picker: Str, driver: Str) -> List<Person> {
  [Person { name: picker, role: "Picker" }, Person { name: driver, role: "Driver" }]
}

test "a label leaves the next word whole" {
  (text, meant, shared) = each(
    ("We handed Tom V-belts.", 2, "We handed [Driver 2] V-belts."),
    ("We sent Sam A4 paper.", 1, "We sent [Picker 1] A4 paper."),
    ("Then Tom V. fell.", 2, "Then [Driver 2]. fell."),
    ("Tom'd left.", 2, "[Driver 2]'d left."),
  )
  expect on_the_board(picker_and_driver("Sam Adams", "Tom Vance"), text, meant: meant) == shared
}

test "a name with an apostrophe has one label, and nothing of it is left" {
  cast = picker_and_driver("Sa'd Amin", "Sean OBrien")
  expect on_the_board(cast, "Then Sa'd Amin ran.", meant: 1) == "Then [Picker 1] ran."
  expect on_the_board(cast, "Then O'Brien hit the rack.") == "Then [name?] hit the rack."
  expect on_the_board(cast, "Then O'Brien hit the rack.", meant: 2)
    == "Then [Driver 2] hit the rack."
}
