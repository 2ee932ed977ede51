import test_tabs
import ../browsing { add_person, ago, go_to, open_example, open_new_report }

with test_tabs

test "an action keeps its owner, and is overdue from the day after its date until it's done" {
  tab = open_new_report()
  add_person(tab, 1, "Ann Li", "Welder")
  go_to(tab, "Follow-up")
  tab.click("Add an action")
  tab.type("Who will do it", "Ann Li")
  tab.type("By when", ago(0s).first_bytes(10))
  expect tab.value("Who will do it") == "1" and not tab.is_visible("Overdue")
  tab.type("By when", ago(24h).first_bytes(10))
  expect tab.is_visible("Overdue")
  tab.click("Done")
  expect not tab.is_visible("Overdue")
}

test "an action can be put back, and the offer ends on leaving the step" {
  tab = open_example()
  go_to(tab, "Follow-up")
  tab.click("Remove action 1")
  tab.click("Undo")
  expect tab.value("Action 1") == "Inspect every upright in aisles 5 to 9"
  tab.click("Remove action 1")
  go_to(tab, "People")
  expect not tab.is_visible("Undo")
}
