import test_tabs { BrowserTab, css, open_blank_tab, open_tab }
import ../browsing { go_to, open_example, open_new_report, rating }
import ../rules/formats { dollars }

with test_tabs

test "the total and the severity follow the estimates" {
  tab = open_new_report()
  go_to(tab, "Damage")
  tab.click("Add a damaged item")
  tab.type(css("#cost-1"), "2,000.50")
  tab.click("Add a damaged item")
  expect tab.texts(css(".total")) == ["Estimated total $2,000.50 and 1 item with no estimate"]
  expect rating(tab) == "Minor"
  tab.type(css("#cost-2"), "499.5")
  expect tab.texts(css(".total")) == ["Estimated total $2,500"] and rating(tab) == "Moderate"
}

test "a negative or unreadable estimate takes nothing off the total" {
  tab = open_example()
  go_to(tab, "Damage")
  tab.type(css("#cost-3"), each("-9000", "lots"))
  expect tab.texts(css(".total")) == ["Estimated total $10,950 and 1 item with no estimate"]
}

test "a removed item can be put back" {
  tab = open_example()
  go_to(tab, "Damage")
  tab.click("Remove item 2")
  expect tab.texts(css(".total strong")) == ["$7,220"]
  tab.click("Undo")
  expect tab.texts(css(".total strong")) == ["$11,370"]
}

// Events and actions are put back by the same code.
test "rows keep their order, whichever are removed and in whatever order they're put back" {
  tab = open_example()
  go_to(tab, "Damage")
  for left in reverse 1..=3 { tab.click("Remove item {each(1..=left)}") }
  tab.click("Add a damaged item")
  for left in reverse 1..=3 {
    tab.click(css(".toast:nth-of-type({each(1..=left)}) button", text: "Undo"))
  }

  costs = List.filled_by(4, i => tab.value(css("[aria-label='Item {i + 1}'] .cost input")))
  expect costs == ["6800.00", "4150.00", "420.00", ""]
}

fn open_one_item() -> BrowserTab {
  tab = open_new_report()
  go_to(tab, "Damage")
  tab.click("Add a damaged item")
  tab
}

test "an estimate may begin with a dollar sign, and a refusal shows a good amount" {
  tab = open_one_item()
  tab.type(css("#cost-1"), "$30,000")
  expect tab.texts(css(".total strong")) == ["$30,000"] and rating(tab) == "Serious"
  tab.type(css("#cost-1"), "$ 2,499.99")
  expect tab.texts(css(".total strong")) == ["$2,499.99"] and rating(tab) == "Minor"
  for typed in ["30k", "$-5"] {
    tab.type(css("#cost-1"), typed)
    tab.press("tab")
    expect tab.texts(css(".total")) == ["Estimated total $0 and 1 item with no estimate"]
    expect tab.has_text(css(".toast", showing: typed), "such as 30,000")
  }
}

test "any amount can be typed as the page itself writes it" {
  tab = open_one_item()
  for cents in [0, 5, 999_00, 1_000_00, 24_999_99, 250_000_10, 1_234_567_890_12] {
    written = dollars(cents)
    for sign in ["$", " $ ", ""] {
      tab.type(css("#cost-1"), written.replace("$", sign))
      expect tab.texts(css(".total")) == ["Estimated total {written}"]
    }
  }
}

test "a comma marks the cents only where the reader's language does that" {
  (language, total) = each(("de", "$12.50"), ("en", "$0"))
  tab = open_blank_tab()
  tab.set_language(language)
  tab.visit("/")
  tab.click("Start a report")
  go_to(tab, "Damage")
  tab.click("Add a damaged item")
  tab.type(css("#cost-1"), "12,50")
  expect tab.texts(css(".total strong")) == [total]
}

test "an estimate follows another tab, and stays as it was typed in its own" {
  first = open_one_item()
  second = open_tab(first.address())
  go_to(second, "Damage")
  first.type(css("#cost-1"), "$3,000")
  expect (first.value(css("#cost-1")), second.value(css("#cost-1"))) == ("$3,000", "3000.00")
  second.type(css("#cost-1"), "")
  expect first.value(css("#cost-1")) == "" and not first.is_visible(css(".advice"))
  first.type(css("#cost-1"), "lots")
  expect first.has_text(css(".advice"), "such as 30,000")
}
