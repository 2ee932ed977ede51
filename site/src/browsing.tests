// Steps that the page tests share.
import json
import test_tabs { BrowserTab, css, open_blank_tab, open_tab }
import ./rules/policy { Policy }

pub fn open_new_report(zone: Str = "UTC") -> BrowserTab {
  tab = open_blank_tab()
  tab.set_time_zone(zone)
  tab.visit("/")
  tab.click("Start a report")
  tab
}

pub fn open_example() -> BrowserTab {
  tab = open_tab("/")
  tab.click("Try an example")
  tab
}

pub fn rating(tab: BrowserTab) -> Text { tab.texts(css(".rating")).join("") }

pub fn recipients(tab: BrowserTab) -> List<Text> { tab.texts(css(".recipients li")) }

// What to type in a field for a time this long ago. A test's browser is in UTC.
pub fn ago(length: Duration) -> Text { "{Clock.now() - length}".first_bytes(16) }

pub fn go_to(tab: BrowserTab, step: Str) { tab.click(css("[role=tab] span", text: step)) }

pub fn add_person(tab: BrowserTab, number: Int, name: Str, job: Str) {
  go_to(tab, "People")
  tab.click("Add a person")
  tab.type(css("#name-{number}:focus"), name)
  tab.type(css("#role-{number}"), job)
}

pub fn add_event(tab: BrowserTab, text: Str) {
  go_to(tab, "Events")
  tab.click("Add an event")
  tab.type(css("textarea:focus"), text)
}

// Answers a question about a name. The questions are counted from 1.
pub fn choose(tab: BrowserTab, question: Int, answer: Str) {
  go_to(tab, "Names")
  tab.click(css(".question:nth-of-type({question}) button", showing: answer))
}

// Puts a policy in force, as another tab would.
pub fn put_in_force(tab: BrowserTab, policy: Policy) {
  tab.store(:unsent, "policy", json.encode(policy))
}

pub fn open_report_under(policy: Policy) -> BrowserTab {
  tab = open_tab("/")
  put_in_force(tab, policy)
  tab.click("Start a report")
  tab
}

pub fn set_outcome(tab: BrowserTab, number: Int, outcome: Str) {
  go_to(tab, "People")
  tab.type(css("#person-{number} .fields > label:last-child select"), outcome)
  go_to(tab, "Notices")
}

pub fn add_damage(tab: BrowserTab, cost: Str) {
  go_to(tab, "Damage")
  tab.click("Add a damaged item")
  tab.type("Estimate in dollars", cost)
}

pub fn lines_of(tab: BrowserTab, reader: Str) -> List<Text> {
  go_to(tab, "Copies")
  go_to(tab, reader)
  tab.texts(css(".paper > *"))
}

// A copy's events, then its damaged items, and then its actions.
pub fn numbered_lines(tab: BrowserTab, reader: Str) -> List<Text> {
  lines_of(tab, reader).filter(line => line.cut('.').0.to_int() is not none)
}

// Expects a new report to follow Acme, and the example to keep the sample. It begins at the list of
// reports, in a browser where Acme is in force.
pub fn expect_acme_answers(tab: BrowserTab) {
  tab.click("Start a report")
  add_damage(tab, "$10,000")
  expect rating(tab) == "Serious" and tab.texts(css(".grounds li")) == ["Damage of $10,000 or more"]
  expect recipients(tab) == [
    "Site manager Within 1 hour",
    "Safety committee Within 72 hours",
    "Insurer Within 5 days",
    "Staff notice board Within 7 days",
  ]
  tab.type("Estimate in dollars", "$9,999.99")
  expect rating(tab) == "Moderate"
  expect recipients(tab) == [
    "Site manager Within 24 hours",
    "Insurer Within 5 days",
    "Safety committee Within 7 days",
    "Staff notice board Within 7 days",
  ]
  for reader in ["Full record", "Safety committee", "Notice board"] {
    expect lines_of(tab, reader).join("\n").contains("Acme") == (reader == "Full record")
  }

  tab.click("All reports")
  tab.click("Try an example")
  expect rating(tab) == "Moderate" and not recipients(tab).join("").contains("Union rep")
}

pub fn open_policy(tab: BrowserTab) { tab.click(css(".top-bar button")) }

pub fn edit_policy(tab: BrowserTab) {
  open_policy(tab)
  tab.click("Edit")
}

// A field of one of the policy's rows, such as "Insurer, row 2". The fields are counted from 1.
pub fn row_field(row: Str, field: Int) -> Text {
  css("[aria-label='{row}'] label:nth-child({field}) :is(input, select)")
}

// Writes Acme in the sheet, starting from the sample, and saves it.
pub fn save_acme(tab: BrowserTab) {
  edit_policy(tab)
  tab.type("Policy name", "Acme")
  tab.type("Serious from", "10,000")
  tab.type(row_field("Safety regulator, row 2", 4), "12")
  tab.click("Add a recipient")
  tab.type(css("input:focus"), "Union rep")
  for i, typed in ["An injury outcome or worse", "First aid only", "Employees", "6"] {
    tab.type(row_field("Union rep, row 1", i + 1), typed)
  }

  tab.click("Save policy")
  tab.click("Close")
}

pub fn put_sample_back(tab: BrowserTab) {
  open_policy(tab)
  tab.click("Put the sample back")
  tab.click("Put it back")
  tab.click("Close")
}

pub fn stored_policy(tab: BrowserTab) -> Policy? {
  json.try_decode<Policy>(try tab.stored(:unsent, "policy"))
}

// The incident became known 30 hours ago, and the regulator heard of an admission this much later.
pub fn open_admission(told_after: Duration) -> BrowserTab {
  tab = open_new_report()
  tab.type("When it became known", ago(30h))
  add_person(tab, 1, "Tom Lee", "Picker")
  set_outcome(tab, 1, "Admitted to hospital")
  tab.click("Safety regulator told")
  tab.type("Safety regulator told at", ago(30h - told_after))
  tab
}

// How the full record writes a time this long ago.
pub fn stamp(length: Duration) -> Text { "{ago(length).replace("T", " ")} UTC" }
