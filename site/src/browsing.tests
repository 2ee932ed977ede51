// Steps that the page tests share.
import test_tabs { BrowserTab, css, open_blank_tab, open_tab }

pub fn open_new_report(zone: Str = "UTC") -> BrowserTab {
  tab = open_blank_tab()
  tab.set_time_zone(zone)
  tab.visit("/")
  tab.click("Start a report")
  tab
}

pub fn open_example() -> BrowserTab {
  tab = open_tab("/")
  tab.click("Try an example")
  tab
}

pub fn rating(tab: BrowserTab) -> Text { tab.texts(css(".rating")).join("") }

pub fn recipients(tab: BrowserTab) -> List<Text> { tab.texts(css(".recipients li")) }

// What to type in a field for a time this long ago. A test's browser is in UTC.
pub fn ago(length: Duration) -> Text { "{Clock.now() - length}".first_bytes(16) }

pub fn go_to(tab: BrowserTab, step: Str) { tab.click(css("[role=tab] span", text: step)) }

pub fn add_person(tab: BrowserTab, number: Int, name: Str, job: Str) {
  go_to(tab, "People")
  tab.click("Add a person")
  tab.type(css("#name-{number}:focus"), name)
  tab.type(css("#role-{number}"), job)
}

pub fn add_event(tab: BrowserTab, text: Str) {
  go_to(tab, "Events")
  tab.click("Add an event")
  tab.type(css("textarea:focus"), text)
}

// Answers a question about a name. The questions are counted from 1.
pub fn choose(tab: BrowserTab, question: Int, answer: Str) {
  go_to(tab, "Names")
  tab.click(css(".question:nth-of-type({question}) button", showing: answer))
}
