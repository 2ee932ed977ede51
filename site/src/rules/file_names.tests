import unicode
import ./answers { Meaning }
import ./copies { copy_for }
import ./helpers { answered, at, listing, rows_for }
import ./lines { plain_text }
import ./report { Person }

// The full record's name comes first, then the committee's and the notice board's.
fn names_of(report: Report) -> List<Text> {
  Reader.all.map(reader => file_name(reader, report, rows_for(reader, report), _ => 1h))
}

fn names_with(record: Str, shared: Str) -> List<Text> {
  ["{record}-full-record.txt", "{shared}-committee.txt", "{shared}-notice-board.txt"]
}

fn about(person: Person, title: Str) -> Report {
  Report { ..listing([person]), title, happened_at: at("2026-11-03T13:20") }
}

const marta = Person { name: "Marta Kowalski", nicknames: ["Sparks"], role: "Order picker" }

test "a report with no title is an incident, whatever its copies are headed" {
  expect names_of(Report { title: each("", "  ", "\u{a0}", "???") })
    == names_with("incident", "incident")
}

test "only the full record's name has a listed name, and the others have the label" {
  expect names_of(about(marta, "Marta Kowalski fell"))
    == names_with("2026-11-03-marta-kowalski-fell", "2026-11-03-order-picker-1-fell")
}

test "a shared name follows the answer to an uncertain match, and the record's stays as typed" {
  report = about(marta, "Martha fell")
  typed = "2026-11-03-martha-fell"
  expect names_of(report) == names_with(typed, "2026-11-03-name-fell")
  (meaning, shared) = each(
    (Meaning.person(1), "order-picker-1-fell"),
    (Meaning.unlisted, "another-person-fell"),
    (Meaning.wording("Crate"), "crate-fell"),
    (Meaning.wording("Sparks"), "fell"),
  )
  expect names_of(answered(report, [meaning])) == names_with(typed, "2026-11-03-{shared}")
}

test "a name that only the tidying spells is withheld too" {
  padding = "1".repeat(38)
  (title, typed) =
    each(("X''u fell", "xu-fell"), ("x’’u's cart", "xus-cart"), ("{padding}xunder", "{padding}xu"))
  expect names_of(about(Person { name: "Xu Ng" }, title))
    == names_with("2026-11-03-{typed}", "2026-11-03-incident")
}

test "a name that's typed with an apostrophe in it is hidden, as it is in the copy" {
  (title, typed, shared) =
    each(("X'u fell", "xu-fell", "name-fell"), ("x’u's cart", "xus-cart", "name-s-cart"))
  expect names_of(about(Person { name: "Xu Ng" }, title))
    == names_with("2026-11-03-{typed}", "2026-11-03-{shared}")
}

test "a date that spells a nickname is left out of a shared name" {
  expect names_of(about(Person { nicknames: [each("11", "03B")] }, "B shift fire"))
    == names_with("2026-11-03-b-shift-fire", "b-shift-fire")
}

test "the fixed words stay, whoever is listed" {
  report = listing([Person { name: "Bill Board", nicknames: ["Incident", "Committee"] }])
  expect names_of(report) == names_with("incident", "incident")
}

test "a word that has been cleared stays, even if it's a name with an s added" {
  report = answered(about(Person { name: "Mark Li" }, "Skid marks"), [:wording("marks")])
  expect names_of(report) == names_with("2026-11-03-skid-marks", "2026-11-03-skid-marks")
}

test "the date is the one that the copy gives, however far off it is" (moment: Moment) {
  report = Report { happened_at: moment }
  day = names_of(report)[0].strip_suffix("-incident-full-record.txt") else panic("no date")
  expect plain_text(copy_for(:record, report, moment, _ => 1h)).contains("Happened: {day} ")
}

const spellings: List<Text> = ["Zoë", "ZOE", "quinn", "Qu'inn", "Xu", "x’u", "Vi\u{ad}k", "viks"]
const joins: List<Text> = [" ", "'s ", "-", ". ", " fell on ", "/", "7", "_", " (", "™"]

type Spelling = Int where 0 <= it < 8
type Join = Int where 0 <= it < 10

// This looks for the names as plain substrings, so it shares nothing with the censor.
test "no listed name reaches a shared name, however the title has it" (
  words: List<(Spelling, Join)>,
) {
  report = Report {
    ..listing([Person { name: "Zoë Quinn", role: "Xu's helper" }, Person { name: "Vik Xu" }]),
    title: words.map(((word, join)) => spellings[word] + joins[join]).join(""),
  }

  for shared in names_of(report)[1..] {
    for name in ["zoë", "zoe", "quinn", "xu", "vik"] { expect not shared.contains(name) }
  }
}

test "any title gives three different names, of letters, digits and single hyphens" (title: Text) {
  names = names_of(Report { title })
  expect Set.of(names).size == 3
  for name in names {
    stem = name.strip_suffix(".txt") else panic("not a text file")
    for word in stem.split('-') {
      expect not word.is_empty()
      for at, char in word.chars.list() {
        expect unicode.is_letter(char)
          or unicode.is_digit(char)
          or (at > 0 and unicode.mark_category(char) is not none)
      }
    }
  }
}
