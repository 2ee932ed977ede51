import json
import ./answers { Meaning }
import ./helpers { listing, matches_in, settle }
import ./report { Event, Person }

fn story(text: Str) -> Report {
  Report {
    ..listing(["Maria Garcia", "Ann Li", "Bo Diaz"].map(name => Person { name })),
    events: [Event { id: 1, text }, Event { id: 2, text: "It hit Garcia and Diaz." }],
  }
}

const rewordings: List<Text> = [
  "Her brother Garcia drove the forklfit.",
  "Her brother Garcia drove the forklift.",
  "It was late. Her brother, Mr. GARCÍA, drove.",
  "Garcia's forklift rolled.",
  "",
]

const renamings: List<Text> = ["Maria Garcia", "Maria Lopez", "Pedro Garcia"]

type Rewording = Int where 0 <= it < 5
type Renaming = Int where 0 <= it < 3
type Who = Int where 1 <= it <= 2
type Ruling = someone_else | ann | not_a_person

type Change =
  | reword(Rewording)
  | rename(Who, Renaming)
  | list(Renaming)
  | remove(Who)
  | answer_again
  | answer_elsewhere
  | reload

type Changes = List<Change> where it.size <= 12

test "whatever changes, overruled words keep their answer or are asked about" (
  ruling: Ruling,
  changes: Changes,
) {
  var report = story(rewordings[0])
  var meant: Meaning = match ruling {
    :someone_else => :unlisted
    :ann => :person(2)
    :not_a_person => :wording("it")
  }

  settle(edit report, 0, meant)
  for change in changes {
    match change {
      :reword(pick) => report.events[0].text = rewordings[pick]
      :rename(number, pick) => if edit report.people.get(number) is some(person) {
        person.name = renamings[pick]
      }
      :list(pick) => report.add_person(Person { name: renamings[pick] })
      :remove(number) => report.remove_person(number)
      :answer_again => if not report.events[0].text.is_empty() {
        meant = :unlisted
        settle(edit report, 0, meant)
      }
      :answer_elsewhere => if matches_in(report, :event(2)).size > 1 {
        settle(edit report, 1, :person(3), source: :event(2))
      }
      :reload => report = json.decode_saved<Report>(json.encode(report))
    }

    if not report.events[0].text.is_empty() {
      meanings = matches_in(report, :event(1)).map(found => found.meaning)
      expect meanings == [none] or meanings == [meant]
    }

    others = report.answers.filter(given => given.spot.source != :event(1))
    expect matches_in(report, :event(2))
      == matches_in(Report { ..report, answers: others }, :event(2))
  }
}

test "an overruled match doesn't take the label of an identical sentence beside it" {
  var report = story("Garcia drove. Garcia drove.")
  overruled = each(0, 1)
  if each(false, true) { settle(edit report, 1 - overruled, :person(1)) }
  settle(edit report, overruled, :unlisted)
  (text, position) = each(
    ("Garcia drove off. Garcia drove.", overruled),
    ("Garcia drove. Garcia drove off.", overruled),
    ("Garcia drove.", 0),
    ("Garcia drove. Garcia drove. Garcia drove.", overruled + 1),
  )

  report.events[0].text = text
  expect matches_in(report, :event(1))[position].meaning is none
}

test "an overruled name with an apostrophe is still asked about once nobody goes by it" {
  var report = story("Then Sa'd Amin ran.")
  number = report.add_person(Person { name: "Sa'd Amin" })
  settle(edit report, 0, :unlisted)
  report.remove_person(number)
  expect matches_in(report, :event(1)).map(found => (found.spot.mention.text, found.meaning))
    == [("Sa'd Amin", none)]
}
