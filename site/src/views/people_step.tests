import test_tabs { css }
import ../browsing {
  add_person, ago, go_to, numbered_lines, open_example, open_new_report, rating, recipients,
}

with test_tabs

test "a worse outcome raises the severity and brings more notices" {
  tab = open_new_report()
  add_person(tab, 1, "Ann Li", "Welder")
  tab.type("Outcome", "First aid only")
  expect rating(tab) == "Minor"
  tab.type("Outcome", "Admitted to hospital")
  tab.type("On site as", "Visitor")
  expect rating(tab) == "Serious"
  expect recipients(tab) == [
    "Site manager Within 1 hour",
    "Emergency contacts Within 2 hours",
    "Safety regulator Within 24 hours",
    "Insurer Within 48 hours",
    "Safety committee Within 72 hours",
    "Staff notice board Within 7 days",
  ]
}

test "labels stay as they are when people come and go" {
  tab = open_new_report()
  add_person(tab, 1, "Ann Li", "Welder")
  add_person(tab, 2, "Bo Diaz", "Welder")
  expect tab.texts(css(".tag")) == ["Welder 1", "Welder 2"]
  tab.click("Remove Ann Li")
  tab.click("Remove")
  add_person(tab, 3, "Cy Cook", "Cook")
  expect tab.texts(css(".tag")) == ["Welder 2", "Person 3"]
  expect tab.count(css(".alert")) == 1 and tab.has_text(css("#person-3"), "has a listed name in it")
}

test "a nickname that's typed and left without Enter still counts" {
  tab = open_new_report()
  add_person(tab, 1, "Ann Li", "Welder")
  tab.type("Nicknames", "Sparks, Annie")
  go_to(tab, "Incident")
  go_to(tab, "People")
  expect tab.count(css(".chip")) == 2 and tab.has_text(css(".multi-select"), "Annie")
}

test "removing someone who's still mentioned comes with a warning" {
  tab = open_example()
  go_to(tab, "People")
  tab.click("Remove Mark Lindqvist")
  expect tab.has_text(css("dialog"), "will no longer withhold it")
  tab.click("Cancel")
  expect tab.value("Who is writing this report?") == "4"
  tab.click("Remove Mark Lindqvist")
  tab.click("Remove")
  expect tab.count(css(".entry")) == 3 and tab.value("Who is writing this report?") == ""
}

test "someone who's removed is no longer withheld, the author or the owner of an action" {
  tab = open_example()
  go_to(tab, "People")
  tab.click("Remove Mark Lindqvist")
  tab.click("Remove")
  expect tab.texts(css(".omissions li")) == [
    "Say who is writing this",
    "Give each action an owner and a date",
    "Answer the questions about names",
  ]
  lines = numbered_lines(tab, "Notice board")
  expect lines[3].starts_with("4. Mark Lindqvist closed the aisle")
  expect lines[4..] == [
    "1. Inspect every upright in aisles 5 to 9 Done · due {ago(0s).first_bytes(10)}",
    "2. Mark a turning zone on the floor, and fit guards To do · due {ago(-168h).first_bytes(10)}",
  ]
}

test "removing someone who isn't mentioned doesn't warn about their name" {
  tab = open_example()
  add_person(tab, 5, "Ann Li", "Welder")
  tab.click("Remove Ann Li")
  expect tab.is_visible("Their details and any injury will be taken off the report.")
}

test "a nickname that's still being typed survives a reload, or the browser's Back button" {
  tab = open_new_report()
  add_person(tab, 1, "Ann Li", "Welder")
  tab.type("Nicknames", "Sparks")
  if each(true, false) {
    tab.reload()
  } else {
    tab.back()
    tab.forward()
  }

  go_to(tab, "People")
  expect tab.texts(css(".chip")) == ["Sparks ×"]
}

test "the nicknames that are saved are just the ones that show, as a new one is typed" {
  tab = open_new_report()
  add_person(tab, 1, "Al", "")
  tab.type("Nicknames", "x,xy")
  tab.press(each("y", "backspace"))
  tab.press(each("y", "backspace", ",", "enter", "escape"))
  if each(false, true) { tab.click("Remove: x") }

  typed = tab.value("Nicknames")
  var shown = tab.texts(css(".chip"))
  if not typed.is_empty() and not shown.has("{typed} ×") { shown.push("{typed} ×") }
  tab.reload()
  go_to(tab, "People")
  expect tab.texts(css(".chip")) == shown
}

test "a nickname that's being corrected keeps both spellings, until one is chosen" {
  tab = open_new_report()
  add_person(tab, 1, "Ann Li", "Welder")
  tab.type("Nicknames", "Big A, Sparks,")
  (last_key, kept) = each(
    ("enter", "Sparky ×"),
    ("tab", "Sparky ×"),
    ("escape", "Sparks ×"),
    ("end", "Sparks × Sparky ×"),
  )
  for key in ["backspace", "end", "backspace", "y", last_key] { tab.press(key) }
  tab.reload()
  go_to(tab, "People")
  expect tab.texts(css(".chip")).join(" ") == "Big A × {kept}"
}
