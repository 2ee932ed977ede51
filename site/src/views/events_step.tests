import test_tabs { BrowserTab, css }
import ../browsing { add_event, open_new_report }

with test_tabs

fn with_three_events() -> BrowserTab {
  tab = open_new_report()
  for text in ["It creaked.", "It leaned.", "It fell."] { add_event(tab, text) }
  tab
}

fn events(tab: BrowserTab) -> List<Text> {
  List.filled_by(tab.count(css("textarea")), i => tab.value("Event {i + 1}"))
}

test "an event can be moved, and is then edited in its new place" {
  tab = with_three_events()
  tab.focus(css(".events li:first-child button:not(.ghost)"))
  for key in ["space", "down", "space"] { tab.press(key) }
  tab.type("Event 2", "It groaned.")
  expect events(tab) == ["It leaned.", "It groaned.", "It fell."]
}

test "a removed event can be put back, without losing what was typed meanwhile" {
  tab = with_three_events()
  tab.click("Remove event 2")
  tab.type("Event 2", "It toppled.")
  expect events(tab) == ["It creaked.", "It toppled."]
  tab.click("Undo")
  expect events(tab) == ["It creaked.", "It leaned.", "It toppled."]
}

test "two removed events come back in the order that they happened" {
  tab = with_three_events()
  tab.click("Remove event 1")
  tab.click("Remove event 1")
  tab.click(css(".toast:nth-of-type({each(1, 2)}) button", text: "Undo"))
  tab.click("Undo")
  expect events(tab) == ["It creaked.", "It leaned.", "It fell."]
}
