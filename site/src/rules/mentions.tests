import unicode
import ./helpers { listing, on_the_board, text_for }
import ./report { Person, Report }

fn crew() -> Roster {
  Roster(listing([
    Person { name: "Sam Okafor", nicknames: ["Sammy", "Big Sam"] },
    Person { name: "Turner, Sam" },
    Person { name: "Mary-Jane O'Neil", nicknames: ["M.J.", "the Hammer"] },
    Person { name: "Will May" },
    Person { name: "Robert Adams", nicknames: ["RJ"] },
  ]))
}

// Writes each mention as <text candidates doubt>.
fn marked(text: Str) -> Text {
  segments_of(text, crew())
    .map(segment => match segment {
      :prose(prose) => prose
      :mention(found) => {
        doubt = if found.doubt is some(why) { " {why.name}" } else { "" }
        "<{found.text} {found.candidates.map(number => "{number}").join("/")}{doubt}>"
      }
    })
    .join("")
}

test "a name is found whole, in the forms that people write" {
  expect marked("Sam Okafor's cart hit SAM TURNER.") == "<Sam Okafor 1>'s cart hit <SAM TURNER 2>."
  expect marked("Big Sam, Sam T. and S. Okafor") == "<Big Sam 1>, <Sam T 2>. and <S. Okafor 1>"
  expect marked("Ms. O’Neil is Mary O'Neil, or M.J.")
    == "<Ms. O’Neil 3 namesake> is <Mary O'Neil 3>, or <M.J 3>."
  expect marked("sam okafor told Will") == "<sam okafor 1> told <Will 4>"
}

test "an uncertain match says why" {
  expect marked("Sam fell") == "<Sam 1/2 shared> fell"
  expect marked("Sam Okafur and Bob Adams") == "<Sam Okafur 1 similar> and <Bob Adams 5 similar>"
  expect marked("so SO and R.A. signed") == "so <SO 1 initials> and <R.A 5 initials>. signed"
  expect marked("It will hold. Will it, in May?")
    == "It <will 4 ordinary> hold. <Will 4 ordinary> it, in <May 4 ordinary>?"
  expect marked("He dropped the hammer") == "He dropped <the hammer 3 ordinary>"
  expect marked("Robert Jones came") == "<Robert 5 namesake> Jones came"
}

test "a match doesn't swallow its neighbors" {
  expect marked("Sam turned") == "<Sam 1/2 shared> <turned 2 similar>"
  expect marked("I gave Robert a big box") == "I gave <Robert 5> a big box"
  expect marked("I saw Sam. Okafor left.") == "I saw <Sam 1/2 shared>. <Okafor 1> left."
  expect marked("Robert, Sammy\nOkafor") == "<Robert 5>, <Sammy 1>\n<Okafor 1>"
}

test "a mention comes with the rest of its sentence" {
  :mention(found) = segments_of("In aisle 7. Dr. Li saw Sam lift 2.5 kg. It fell.", crew())[1]
    else panic("no mention")
  expect (found.before, found.after) == ("Dr. Li saw ", " lift 2.5 kg.")
}

test "a name is asked about when its spaces or dots are left out, or put in" {
  expect marked("oneil, MJ and R.J. wrote to wmay@example.com")
    == "<oneil 3 similar>, <MJ 3 similar> and <R.J 5 initials>. wrote to <wmay 4 similar>@example.com"
}

test "a capital that opens a quotation doesn't make a word a name" {
  expect marked("He asked, “Will it hold?”") == "He asked, “<Will 4 ordinary> it hold?”"
}

test "finding names loses none of the text, whoever is listed" (
  people: List<Person>,
  filler: Text,
) {
  set_time_limit(2m)
  report = listing(people)
  text = filler + report.listed_names().join(filler + " ")
  found = segments_of(text, Roster(report)).map(segment => match segment {
    :prose(prose) => prose
    :mention(mention) => mention.text
  })

  expect found.join("") == text
}

const three_people: List<Person> = [
  Person { name: "Marta Kowalski", role: "Picker" },
  Person { name: "Jane Doe", role: "Driver" },
  Person { name: "Joe Brandt", nicknames: ["Sparks"], role: "Electrician" },
]

test "a name with an s added is hidden, unless that makes a common word" {
  expect on_the_board(three_people, "The rack hit martas cart.") == "The rack hit [name?] cart."
  expect on_the_board(three_people, "It does not lock.") == "It does not lock."
  expect on_the_board(three_people, "Does it lock?") == "Does it lock?"
  expect on_the_board(three_people, "It hit Does cart.") == "It hit [name?] cart."
}

test "no withheld word is printed with an s added, whatever its length or its capitals" {
  word = each("Xu", "Vik", "Zoë", "Quinn", "Kowalski")
  people = ["{word} Ng", "Ng, {word}", "Al Ng-{word}"].map(name => Person { name })
    + [word, "Big {word}"].map(nickname => Person { name: "Al Ng", nicknames: [nickname] })
  (lower, upper) = (unicode.lower(word), unicode.upper(word))
  for person in people {
    for typed in ["{lower}s", "{word}s", "{upper}S", "{upper}s", "{lower}S"] {
      report = Report { ..listing([person, Person { role: "{typed} helper" }]), title: "<{typed}>" }
      shared = text_for(:committee, report)
      expect shared.contains("<[name?]>\nDraft: 1 name") and not shared.contains(typed)
    }
  }
}

test "a nickname that's only withheld whole is hidden with an s added too" {
  (nickname, typed) = each(("Q", "qs"), ("Big", "bigs"), ("Jr", "jrs"))
  report = Report { ..listing([Person { nicknames: [nickname] }]), title: "<{typed}>" }
  expect text_for(:board, report).contains("<[name?]>")
}

test "a common word isn't taken for a name with an s added" {
  (name, word) = each(
    ("Thi", "this"),
    ("Ha", "has"),
    ("Wa", "was"),
    ("Ye", "yes"),
    ("Thu", "thus"),
    ("Les", "less"),
  )
  expect on_the_board([Person { name: "{name} Quinn" }], "<{word}>") == "<{word}>"
}

test "a nickname that opens a sentence is asked about" {
  expect on_the_board(three_people, "Sparks flew from the panel.") == "[name?] flew from the panel."
  expect on_the_board(three_people, "Then Sparks ran.") == "Then [Electrician 3] ran."
  expect on_the_board(three_people, "Brandt ran.") == "[Electrician 3] ran."
}

test "just a one-word match that opens a sentence, and is only a nickname, is doubted for it" {
  word = each("Sparks", "Smoke", "Zed")
  nickname = each(word, "Big {word}")
  roster = Roster(listing([Person { name: "Joe Brandt", nicknames: [nickname, "Joe"] }]))
  openings = [
    "", "It fell. ", "Why? ", "It fell\n", "It fell.", "- ", "2) ", "“", "He said, \"", "Cause: ",
  ]
  for lead in openings[..] + ["Then ", "Later, ", "A fitter (", "It hit “it” and "] {
    for called in [word, word.upper_ascii(), nickname, "{nickname} Brandt", "Joe", "Brandt"] {
      text = "{lead}{called} flew."
      doubted = segments_of(text, roster).filter_map(segment => if segment is :mention(found) {
        some(found.doubt is not none)
      } else {
        none
      })

      is_lone_nickname = called.lower_ascii() == word.lower_ascii()
      expect (text, doubted) == (text, [is_lone_nickname and openings.has(lead)])
    }
  }
}
