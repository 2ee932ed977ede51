import test_tabs { BrowserTab, css }
import ../browsing {
  add_event, add_person, choose, go_to, lines_of, numbered_lines, open_example, open_new_report,
}

with test_tabs

test "the example's four questions can be answered, and stay answered" {
  tab = open_example()
  expect tab.texts(css("[role=tab] .count")) == ["4"]
  go_to(tab, "Names")
  expect tab.texts(css(".question mark")) == ["Sammy", "Sam", "Martha", "Mark"]
  expect tab.texts(css(".question:nth-of-type(2) button")) == [
    "Samuel Okafor, Forklift driver",
    "Samantha Reyes, Electrician",
    "Someone else",
    "Not a person",
  ]

  choose(tab, 1, "Samuel Okafor")
  choose(tab, 2, "Samantha Reyes")
  choose(tab, 2, "Samantha Reyes")
  expect tab.texts(css("[role=tab] .count")) == ["2"]
  choose(tab, 3, "Someone else")
  choose(tab, 4, "Not a person")
  tab.reload()
  go_to(tab, "Names")
  expect tab.is_visible("Every match is settled.") and tab.count(css("[role=tab] .count")) == 0
  expect tab.texts(css("[aria-pressed=true]")) == [
    "Samuel Okafor, Forklift driver",
    "Samantha Reyes, Electrician",
    "Someone else",
    "Not a person",
  ]
}

test "an ordinary word that's also a name has to be reworded" {
  tab = open_example()
  choose(tab, 4, "Not a person")
  expect tab.has_text(css(".alert"), "would be blanked out")
  tab.type("In shared copies, write", "Paint")
  choose(tab, 4, "Not a person")
  expect tab.value("In shared copies, write") == "Paint" and not tab.is_visible(css(".alert"))
}

test "a match that seemed certain can be overruled" {
  tab = open_example()
  go_to(tab, "Names")
  expect tab.attribute("Kowa", "data-hue") == "1"
  tab.click("Kowa")
  tab.click(css("[role=menuitemradio]", showing: "Samantha Reyes"))
  expect tab.attribute(css(".highlight", text: "Kowa"), "data-hue") == "3"
  expect tab.texts(css("[aria-pressed=true]")) == ["Samantha Reyes, Electrician"]
}

test "someone who was left off the list is pointed out, until they're added" {
  tab = open_new_report()
  add_event(tab, "Priya called for help on Monday.")
  go_to(tab, "Names")
  expect tab.has_text(css(".capitals"), "will be printed: Priya.")
  add_person(tab, 1, "Priya Nair", "Clerk")
  go_to(tab, "Names")
  expect tab.texts(css(".highlight")) == ["Priya"] and not tab.is_visible(css(".capitals"))
}

fn board(tab: BrowserTab) -> Text { lines_of(tab, "Notice board").join("\n") }

test "mending a typo brings a question about a match that was overruled, and not its label" {
  tab = open_new_report()
  add_person(tab, 1, "Maria Garcia", "Picker")
  add_event(tab, "Her brother, also named Garcia, drove the forklfit.")
  add_event(tab, "It hit Mariah.")
  go_to(tab, "Names")
  tab.click("Garcia")
  tab.click(css("[role=menuitemradio]", showing: "Someone else"))
  go_to(tab, "Events")
  tab.type("Event 1", "Her brother, also named Garcia, drove the forklift.")
  expect board(tab).contains("also named [name?]")
  choose(tab, 2, "Maria Garcia")
  tab.reload()
  expect board(tab).contains("also named [name?]") and board(tab).contains("Draft: 1 name")
  go_to(tab, "Names")
  expect tab.texts(css(".question.open mark")) == ["Garcia"]
  choose(tab, 1, "Maria Garcia")
  expect tab.texts(css(".question mark")) == ["Garcia", "Mariah"]
  choose(tab, 1, "Someone else")
  expect board(tab).contains("also named [another person]") and not board(tab).contains("Draft")
}

fn questions(tab: BrowserTab) -> List<Text> {
  go_to(tab, "Names")
  tab.texts(css(".question mark"))
}

const phoned = "We phoned Mrs. Garcia, who drove Jose home. Mr. Garcia rested."

test "a wife doesn't get her husband's label" {
  tab = open_new_report()
  add_person(tab, 1, "Mr. Jose Garcia", "Picker")
  add_event(tab, phoned)
  expect questions(tab) == ["Mrs. Garcia"] and board(tab).contains("Draft: 1 name")
  choose(tab, 1, "Someone else")
  expect board(tab)
    .contains("We phoned [another person], who drove [Picker 1] home. [Picker 1] rested.")
}

test "a title is asked about until the listed name or a nickname has it" {
  tab = open_new_report()
  add_person(tab, 1, "Jose Garcia", "Picker")
  add_event(tab, phoned)
  expect questions(tab) == ["Mrs. Garcia", "Mr. Garcia"]
  go_to(tab, "People")
  tab.type("Nicknames", "Mr. Garcia")
  expect questions(tab) == ["Mrs. Garcia"]
}

test "a father doesn't get his son's label" {
  tab = open_new_report()
  add_person(tab, 1, "John Smith Jr.", "Picker")
  add_event(tab, "John Smith Sr. drove the truck that hit John Smith Jr.")
  expect questions(tab) == ["John Smith"]
  expect board(tab).contains("1. [name?] Sr. drove the truck that hit [Picker 1].")
}

test "Mrs is taken into a match, but Miss and Sr are left beside it" {
  tab = open_new_report()
  add_person(tab, 1, "Mr. Jose Garcia", "Picker")
  for event in ["We phoned Mrs. Garcia.", "We phoned Miss Garcia.", "We saw Garcia, Sr. drive."] {
    add_event(tab, event)
  }

  expect questions(tab) == ["Mrs. Garcia", "Garcia", "Garcia"]
  for question in 1..=3 { choose(tab, question, "Someone else") }
  expect numbered_lines(tab, "Notice board") == [
    "1. We phoned [another person].",
    "2. We phoned Miss [another person].",
    "3. We saw [another person], Sr. drive.",
  ]
}

test "a question's sentence ends at the full stop of miss, and not at that of Dr" {
  tab = open_new_report()
  add_person(tab, 1, "Jose Garcia", "Picker")
  add_event(tab, "It was a near miss. Garcia ran.")
  add_event(tab, "We told Dr. Garcia. Then Garcia ran.")
  go_to(tab, "Names")
  expect tab.texts(css(".question .sentence")) == ["Garcia ran.", "We told Dr. Garcia."]
}

test "a question says whether its match was overruled, or has changed since" {
  tab = open_new_report()
  add_person(tab, 1, "Maria Garcia", "Picker")
  add_event(tab, "Her brother, also named Garcia, drove the forklfit.")
  go_to(tab, "Names")
  tab.click("Garcia")
  tab.click(css("[role=menuitemradio]", showing: "Someone else"))
  expect tab.texts(css(".question header small")) == ["You changed this match."]
  go_to(tab, "Events")
  tab.type("Event 1", "Her brother, also named Garcia, drove the forklift.")
  go_to(tab, "Names")
  expect tab.texts(css(".question header small"))
    == ["You answered about a name here, and the text or the people have changed since."]
}

test "two people with one name are told apart by their numbers" {
  tab = open_new_report()
  add_person(tab, 1, "Jose Garcia", "Picker")
  add_person(tab, 2, "Jose Garcia", "Driver")
  add_event(tab, "Then Jose fell.")
  expect questions(tab) == ["Jose"]
  expect tab.texts(css(".question button"))
    == ["Jose Garcia (1), Picker", "Jose Garcia (2), Driver", "Someone else", "Not a person"]
  choose(tab, 1, "Driver")
  expect numbered_lines(tab, "Full record") == ["1. Then Jose [Jose Garcia (2)] fell."]
  expect numbered_lines(tab, "Notice board") == ["1. Then [Driver 2] fell."]
}
