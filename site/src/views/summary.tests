import test_tabs { css }
import ../browsing { ago, choose, go_to, open_example, open_new_report }

with test_tabs

test "a new report lists what it lacks, and each line leads to its step" {
  tab = open_new_report()
  tab.type("When it happened", "2026-05-04T09:15")
  expect tab.texts(css(".omissions li")) == [
    "Give it a title and a place", "Say when it became known", "Give everyone's name and role",
    "Say who is writing this", "Describe what happened", "Add a follow-up action",
  ]
  tab.click("Describe what happened")
  expect tab.is_visible("What happened, in order?")
}

test "a finished report lacks nothing, until a row is left half filled" {
  tab = open_example()
  expect tab.texts(css(".omissions li")) == ["Answer the questions about names"]
  for question in 1..=4 { choose(tab, question, "Someone else") }
  expect not tab.is_visible(css(".omissions"))
  go_to(tab, "Damage")
  tab.click("Add a damaged item")
  tab.click("Next: Follow-up")
  tab.click("Add an action")
  tab.type(css("input:focus"), "Retrain the drivers")
  expect tab.texts(css(".omissions li"))
    == ["Estimate each item's cost", "Give each action an owner and a date"]
}

test "everyone has been told only while every notice is ticked and up to date" {
  tab = open_new_report()
  tab.resize(360, 740)
  tab.type("When it became known", ago(26h))
  go_to(tab, "Notices")
  expect tab.texts(css(".gist")) == ["Near miss Site manager 2h overdue"]
  tab.click("Site manager told")
  expect tab.texts(css(".gist")) == ["Near miss Safety committee 5d 22h left"]
  tab.click("Safety committee told")
  expect tab.texts(css(".gist")) == ["Near miss Everyone has been told"]

  tab.type("Site manager told at", ago(-24h))
  expect tab.texts(css(".gist")) == ["Near miss Site manager 2h overdue"]
  tab.type("Site manager told at", ago(3h))
  expect tab.texts(css(".gist")) == ["Near miss Everyone has been told"]

  go_to(tab, "Incident")
  tab.click("A vehicle hit something")
  expect tab.texts(css(".gist")) == ["Minor Site manager Tell again"]
}
