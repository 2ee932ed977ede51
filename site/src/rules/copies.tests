import ./answers { Meaning }
import ./example { example_report }
import ./helpers { answered, at, listing, sample_but, text_for }
import ./moves { move_to }
import ./report { Damage, Event, FollowUp, Harm }

fn finished_example() -> Report {
  answered(example_report(at("2027-01-08T09:00")), [
    :person(2), :person(3), :person(1), :wording("Paint"),
  ])
}

test "the notice board gets the story and the lessons, with no injuries or costs" {
  expect text_for(:board, finished_example()).trim() == """
    Safety notice
    Shelf collapse in aisle 7
    Severity: Moderate
    Where: North warehouse, aisle 7
    Happened: 2027-01-07 16:50 UTC+01:00
    Hazards: Shelving or a structure collapsed; A vehicle hit something
    People hurt: 2

    What happened
    1. [Forklift driver 2] was reversing the forklift out of aisle 7 when its rear corner clipped an upright. [Order picker 1] was picking two bays away.
    2. The top shelf sagged. [Electrician 3] shouted a warning from the lift platform, and [Order picker 1] ran for the end of the aisle.
    3. The shelf gave way. Its load knocked [Order picker 1] to the floor and struck [Forklift driver 2] on the shoulder.
    4. [Shift supervisor 4] closed the aisle and gave first aid, and [Electrician 3] drove [Order picker 1] to the clinic.

    Why it happened
    The upright had no guard, and pallets left in the aisle gave the driver too little room to turn.

    Follow-up
    1. Inspect every upright in aisles 5 to 9
    Done · due 2027-01-08 · [Shift supervisor 4]
    2. Paint a turning zone on the floor, and fit guards
    To do · due 2027-01-15 · [Shift supervisor 4]

    Names are withheld. Each numbered label stands for one person throughout.
    """
}

test "the committee gets outcomes and costs, and only the record describes injuries" {
  committee = text_for(:committee, finished_example())
  expect committee.contains(
    "[Order picker 1] · Employee. Directly involved. Time off work.\n[Forklift"
  )
  expect committee.contains("3. [Order picker 1]'s hand scanner ($420)\nEstimated total: $11,370")
  expect committee.contains("Became known: 2027-01-07 17:00 UTC+01:00")
  expect committee.contains("Reported by: [Shift supervisor 4]")
  expect not committee.contains("wrist")

  record = text_for(:record, finished_example())
  expect record.contains("Injury: Sprained left wrist")
  expect record.contains("Known as Sam, Sammy. Shared copies say [Forklift driver 2].")
  expect record.contains(
    "Sam [Samantha Reyes] shouted a warning from the lift platform, and Kowa ran"
  )
  expect record.contains("Site manager: Due 2027-01-08 17:00 UTC+01:00. Not yet told.")
  expect record.contains(
    "Human resources: Due 2027-01-09 17:00 UTC+01:00.\nTold 2027-01-07 18:30 UTC+01:00 (Moderate, Time off work)."
  )
}

test "an unanswered match is hidden, and a wrong answer can't let a listed name out" {
  report = example_report(at("2027-01-08T09:00"))
  expect text_for(:board, report).contains("Draft: 4 names still to be checked.")
  expect text_for(:board, report).contains("knocked [name?] to the floor")
  expect text_for(:board, answered(report, [:person(2), :wording("Sam")])).contains("[…] shouted")
}

test "the record says which of two people with one name was meant" {
  twin = Person { name: "Jose Garcia", role: "Picker" }
  report = Report { ..listing([twin, twin]), cause: "Jose hit Jose." }
  expect text_for(:record, answered(report, [:person(1), :person(2)]))
    != text_for(:record, answered(report, [:person(2), :person(1)]))
}

test "the form's own words give way to a name" {
  report = listing([Person { name: "Al Minor", harm: :first_aid }])
  expect text_for(:board, report).contains("Severity: […]")
}

// Each name is paired with a way that someone might type it.
const names: List<(Text, Text)> = [
  ("Zoë", "ZOE"),
  ("Will", "will"),
  ("Quinn", "Quinn"),
  ("Xu", "xu"),
  ("O'Keefe", "O’KEEFE"),
  ("Vik", "Vi\u{ad}k"),
]

const joins: List<Text> = [" ", "'s ", "-", ". ", ", then ", "\n", "/", "7", "_", " (", "™"]

type Name = Int where 0 <= it < 6
type Join = Int where 0 <= it < 11

// This looks for the names as plain substrings, so it shares nothing with the censor.
test "no name survives in any field, however it's joined or answered" (
  cast: List<(Name, Name, Name)>,
  story: List<(Name, Join)>,
  rewordings: List<Name>,
) {
  text = story.map(((name, join)) => names[name].1 + joins[join]).join("")
  people = cast[..min(cast.size, 4)].map(((first, last, nickname)) => Person {
    name: "{names[first].0} {names[last].0}",
    nicknames: [names[nickname].0],
    role: "{names[last].1}'s helper",
  })

  report = Report {
    ..listing(people),
    title: text,
    place: text,
    cause: text,
    events: [Event { id: 1, text }],
    damage: [Damage { id: 2, item: text }],
    follow_ups: [FollowUp { id: 3, text }],
  }

  meanings = rewordings.map(name => Meaning.wording(names[name].1))
  shared = text_for(each(:committee, :board), answered(report, meanings))
  for (first, last, nickname) in cast[..people.size] {
    for name in [first, last, nickname] {
      expect not shared.contains(names[name].0) and not shared.contains(names[name].1)
    }
  }
}

test "an action whose owner is no longer listed doesn't stop a copy" {
  report = Report { follow_ups: [FollowUp { id: 1, text: "Fit guards", owner: 9 }] }
  expect text_for(:board, report).contains("To do · [another person]")
}

test "the record says when a notice was late, or has been overtaken" {
  var report = finished_example()
  report.tellings[0].at = at("2027-01-10T09:00")
  expect text_for(:record, report)
    .contains("Told 2027-01-10 10:00 UTC+01:00 (Moderate, Time off work), late.")
  report.set_hazard(:fire, true)
  expect text_for(:record, report)
    .contains("(Moderate, Time off work), late, before it became worse.")
}

test "no shared copy depends on how an injury is described" (injury: Text, harm: Harm) {
  var report = finished_example()
  for _, edit person in report.people { person.harm = harm }
  reader = each(Reader.committee, :board)
  before = text_for(reader, report)
  for _, edit person in report.people { person.injury = "Sam's {injury}" }
  expect text_for(reader, report) == before
}

test "two rows that have the same id are both printed" {
  report = Report {
    events: [Event { id: 1, text: "It swayed." }, Event { id: 1, text: "It fell." }],
  }

  expect text_for(each(Reader.all), report).contains("1. It swayed.\n2. It fell.")
}

test "a name that happens to be spelled across two pieces doesn't cost the line, or a label" {
  report = Report {
    ..listing([Person { name: "Ann Li", nicknames: ["A1", "1B"], role: "Picker" }]),
    events: [Event { id: 1, text: "I sent Ann, B shift's lead." }],
    damage: [Damage { id: 2, item: "Rack in bay A", cost: 1200 }],
  }

  expect text_for(:committee, report).contains(". I sent [Picker 1], […] shift's lead.")
  expect text_for(:committee, report).contains(". Rack in bay […] ($[…],200)")
}

test "only the full record names the policy, or anyone in it" {
  renamed = sample_but(terms => {
    terms.name = "Acme"
    for edit recipient in terms.recipients { recipient.name += " at Acme" }
  })

  var report = finished_example()
  move_to(edit report, renamed, at("2027-01-08T09:00"))
  expect text_for(:record, report)
    .contains("This report is under: Acme (saved 2027-01-02 11:00 UTC+01:00)\n")
  expect text_for(:record, finished_example())
    .contains("This report is under: Sample company policy\n")
  reader = each(Reader.committee, :board)
  expect text_for(reader, report) == text_for(reader, finished_example())
}
