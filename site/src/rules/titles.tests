import unicode
import ./answers { Meaning }
import ./helpers { listing, on_the_board, text_for }
import ./passages { passages_of }
import ./report { Person, Report }

const written_titles: List<Text> = ["Mr", "Mrs", "Ms", "Miss", "Dr", "Jr", "Sr"]

// Each way to write a title before a name, or Jr or Sr after it.
fn with_title(title: Str, name: Str) -> List<Text> {
  [title[..], title.upper_ascii()[..], title.lower_ascii()[..]].flat_map(word => {
    if title is "Jr" | "Sr" {
      [" {word}", " {word}.", ", {word}", ", {word}.", "\u{a0}{word}"].map(suffix => name + suffix)
    } else {
      ["{word} ", "{word}. ", "{word}.", "{word}.\u{a0}", "{word}\n"].map(prefix => prefix + name)
    }
  })
}

test "a match with a title gets a label unasked just if that person has the title" {
  set_time_limit(2m)
  own = each(written_titles)
  people: List<Person> = [
    Person { name: with_title(own, "Jose Garcia")[1], nicknames: ["Zed"] },
    Person { name: "Jose Garcia", nicknames: ["Zed", with_title(own, "G")[0]] },
  ]
  for person in people {
    // Someone else has every title, which makes no difference.
    report =
      listing([person, Person { name: "Priya Novak", nicknames: written_titles.map(t => "{t} N") }])
    for title in written_titles {
      for name in ["Garcia", "Jose", "Jose Garcia", "J. Garcia", "Jose G.", "Zed"] {
        // "Mr Jose" is a match by itself, which another rule asks about for the initial beside it.
        if name == "Jose G." and title == own and own is not "Jr" | "Sr" { continue }
        for called in with_title(title, name) {
          cause = "it hit {called} hard"
          meanings =
            passages_of(Report { ..report, cause })[0].matches().map(found => found.meaning)
          wanted: Meaning? = if title == own { :person(1) } else { none }
          expect "{person.name}: {cause} {meanings}" == "{person.name}: {cause} {[wanted]}"
        }
      }
    }
  }
}

test "a title that's somewhere else in the sentence raises no question" {
  cause = each("Mrs. Li saw Garcia.", "Ask the Dr, Garcia said.", "Jr staff saw Garcia miss it.")
  report = Report { ..listing([Person { name: "Jose Garcia" }]), cause }
  expect passages_of(report)[0].matches().map(found => found.meaning) == [:person(1)]
}

test "a first name or a surname that looks like a title or initials isn't printed" {
  report = Report {
    ..listing(["Sandra O", "Nguyễn Văn Thế", "A.J. Fox"].map(name => Person { name })),
    cause: "The crate that Ms. O held fell on Thế, and A.J. ran.",
  }

  expect text_for(:board, report)
    .contains("The crate that Ms. [name?] held fell on [name?], and [name?]. ran.")
}

test "no end of a name is printed, however short it is and wherever it's listed" {
  letters = "BCDEFGHJKLMNOPQRSTUVWXYZÁÍÔÝ".chars.list().map(char => "{char}")
  for part in letters + ["Thế", "Thể", "Ånd", "Míss", "JR", "MS"] {
    for name in ["{part} Quinn", "Quinn {part}", "{part}, Quinn", "Dr. Quinn Van {part}"] {
      for called in [part, unicode.upper(part), unicode.nfd(part)] {
        expect on_the_board([Person { name }], "<{called}>") == "<[name?]>"
      }
    }
  }
}

test "initials that serve as a first name aren't printed, with or without their dots" {
  (one, two) = each(("A", "J"), ("J", "R"), ("T", "J"))
  ways = ["{one}{two}", "{one}.{two}.", "{one}. {two}."]
  for listed in ways {
    for name in ["{listed} Quinn", "Quinn, {listed}", "Mr. {listed} Quinn"] {
      for called in ways {
        expect on_the_board([Person { name }], "<{called}>").replace(".", "") is "<[name?]>"
          | "<[Person 1]>"
      }
    }
  }
}

test "a real title, a middle initial or a small word is still printed" {
  name = each("Dr Ann B. Quinn Jr", "Ann A Quinn", "Ann B’Quinn", "The Quinn of Ayr 2", "Thế Á O")
  expect on_the_board([Person { name }], "<The Dr, A Jr, B 2 of o>") == "<The Dr, A Jr, B 2 of o>"
}
