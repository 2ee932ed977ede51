// These write a story about people whose names overlap, knowing who is meant each time, and compare
// whole copies with what they should say. They share no code with the name finder.
import ./answers { Answer, Meaning }
import ./helpers { listing, text_for }
import ./passages { passages_of }
import ./report { Damage, Event, FollowUp, Person, Report }

const first_names: List<Text> = ["Jose", "Julia", "Priya"]
const surnames: List<Text> = ["Garcia", "Gupta", "Novak"]
const nicknames: List<Text> = ["Sparks", "Zed", "Quill"]

type Pick = Int where 0 <= it < 3

// How a name was typed into the list of people.
type Listed = plain | surname_first | two_surnames | middle_name | junior | doctor | surname_only

data Actor { first: Pick, surname: Pick, nickname: Pick, listed: Listed }

fn Actor.person(self) -> Person {
  (first, surname) = (first_names[@first], surnames[@surname])
  name = match @listed {
    :plain => "{first} {surname}"
    :surname_first => "{surname}, {first}"
    :two_surnames => "{first} {surname} Lopez"
    :middle_name => "{first} Elena {surname}"
    :junior => "{first} {surname}, Jr."
    :doctor => "Dr. {first} {surname}"
    :surname_only => "{surname}"
  }

  Person { name, nicknames: [nicknames[@nickname]], role: "Picker" }
}

// How the story refers to someone.
type Way = first | surname | both | first_initial | last_initial | titled | nickname | shouted

fn Actor.called(self, way: Way) -> Text {
  (first, surname) = (first_names[@first], surnames[@surname])
  match way {
    :surname => surname
    :titled => "Ms. {surname}"
    :nickname => nicknames[@nickname]
    :shouted => surname.upper_ascii()
    _ if @listed == :surname_only => surname
    :first => first
    :both => "{first} {surname}"
    :first_initial => "{first.first_bytes(1)}. {surname}"
    :last_initial => "{first} {surname.first_bytes(1)}"
  }
}

const sequels: List<Text> = [
  " fell. ",
  "'s cart hit ",
  " didn't see\n",
  " (a 2.5 kg crate) and ",
  " cried “¡cuidado!” to ",
]

type Sequel = Int where 0 <= it < 5
data Beat { who: Pick, way: Way, sequel: Sequel }
type Story = List<Beat> where 1 <= it.size <= 8

fn narrate(story: [Beat], name: fn(Beat) -> Text) -> Text {
  story.map(beat => name(beat) + sequels[beat.sequel]).join("") + "us."
}

fn report_of(cast: [Actor], text: Str) -> Report {
  Report {
    ..listing(cast.map(actor => actor.person())),
    title: "t: {text}",
    place: "p: {text}",
    events: [Event { id: 2, text: "e: {text}" }, Event { id: 5 }, Event { id: 1, text }],
    damage: [Damage { id: 3, item: "d: {text}" }],
    cause: "c: {text}",
    follow_ups: [FollowUp { id: 4, text: "f: {text}", owner: 2 }],
    author: 3,
  }
}

// Checks that each mention in the story was found, and answers each question with who was meant.
// This reads the report only once, which lets the test try ten times as many stories as `answered`.
fn with_true_answers(take report: Report, story: [Beat]) -> Report {
  for passage in passages_of(report) {
    expect passage.matches().size == story.size
    for i, found in passage.matches() {
      expect found.spot.mention.candidates.has(story[i].who + 1)
      if found.meaning is none {
        report.answers.push(Answer { spot: found.spot, meaning: :person(story[i].who + 1) })
      }
    }
  }

  report
}

test "a shared copy has the right label at each mention, and every other word" (
  cast: [Actor; 3],
  story: Story,
) {
  report = report_of(cast, narrate(story, beat => cast[beat.who].called(beat.way)))
  text = narrate(story, beat => "[Picker {beat.who + 1}]")
  expect text_for(:committee, with_true_answers(report, story)).trim() == """
    Incident report for the safety committee
    t: {text}
    Severity: Minor
    Because: Anything damaged
    Where: p: {text}
    People hurt: 0
    Reported by: [Picker 3]

    People
    [Picker 1] · Employee. Directly involved. Not hurt.
    [Picker 2] · Employee. Directly involved. Not hurt.
    [Picker 3] · Employee. Directly involved. Not hurt.

    What happened
    1. e: {text}
    2. {text}

    Damage
    1. d: {text} (no estimate yet)

    Why it happened
    c: {text}

    Follow-up
    1. f: {text}
    To do · [Picker 2]

    Names are withheld. Each numbered label stands for one person throughout.
    """
}

// Who the page takes the first of these people to be, before any question is answered.
fn guesses(cast: [Actor], way: Way) -> List<Meaning?> {
  report = Report {
    ..listing(cast.map(actor => actor.person())),
    cause: "It hit {cast[0].called(way)} hard.",
  }

  passages_of(report)[0].matches().map(found => found.meaning)
}

test "nobody is taken for a namesake, however the two are listed" {
  (first, surname) = each((0, 0), (1, 0), (0, 1))
  cast = [
    Actor { first: 0, surname: 0, nickname: 0, listed: each(Listed.all) },
    Actor { first, surname, nickname: 0, listed: each(Listed.all) },
  ]
  for way in Way.all { expect guesses(cast, way) is [none] | [some(:person(1))] }
}

test "a brother who isn't listed doesn't get his sister's label" {
  report = Report {
    ..listing([Person { name: "Maria Garcia", role: "Picker" }]),
    cause: "Pedro Garcia drove into Maria.",
  }

  expect text_for(:board, report).contains("Pedro [name?] drove into [Picker 1].")
}

test "a stranger who shares part of a name never gets a label without a question" {
  listed = Actor { first: 0, surname: 0, nickname: 0, listed: each(Listed.all) }.person()
  strangers = ["Pedro", "P.", "A.", "Pedro J.", "Luis-Pedro"].flat_map(
    first => ["Garcia", "GARCIA", "Garcia Lopez", "Ruiz-Garcia"].map(last => "{first} {last}")
  )
    + ["Ruiz", "R.", "K. Ruiz", "O'Neil"].map(last => "Jose {last}")
    + ["Jose-Luis Ruiz"]
  for stranger in strangers {
    for lead in ["", "It hit ", "Dr. ", "It hit Mr "] {
      for space in [" ", "  ", "\u{a0}"] {
        cause = "{lead}{stranger.replace(" ", space)} and fell."
        matches = passages_of(Report { ..listing([listed]), cause })[0].matches()
        expect (cause, matches.filter_map(found => found.meaning)) == (cause, [])
      }
    }
  }
}

test "a whole name is found without a question, whatever is beside it" {
  listed = Actor {
    first: 0,
    surname: 0,
    nickname: 0,
    listed: each(:plain, :surname_first, :junior, :doctor),
  }

  report = Report { ..listing([listed.person()]), title: "Driver Jose Garcia Hurt" }
  expect text_for(:board, report).contains("Driver [Picker 1] Hurt")
}

test "someone who has no namesake is found without a question, unless they're given a title" {
  cast = [
    Actor { first: 0, surname: 0, nickname: 0, listed: each(Listed.all) },
    Actor { first: 2, surname: 2, nickname: 1, listed: :plain },
  ]
  for way in Way.all {
    // Nobody here is listed as a Ms.
    expect guesses(cast, way) == [if way == :titled { none } else { some(:person(1)) }]
  }
}

test "the full record has every field as it was typed" (
  people: List<Person>,
  texts: [Text; 6],
  names_go_first: Bool,
) {
  set_time_limit(120s)
  listed = listing(people.map(person => Person { ..person, harm: :treated }))
  names = listed.listed_names().first() else ""
  typed = texts.map(text => if names_go_first { "{names} {text}" } else { text })
  record = text_for(:record, Report {
    ..listed,
    title: typed[0],
    place: typed[1],
    events: [Event { id: 1, text: typed[2] }],
    damage: [Damage { id: 2, item: typed[3] }],
    cause: typed[4],
    follow_ups: [FollowUp { id: 3, text: typed[5] }],
  })

  details = people.flat_map(person => person.nicknames + [person.name, person.role, person.injury])
  for text in typed + details { expect text.is_blank() or record.contains(text.trim()) }
}
