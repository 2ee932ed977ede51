// Steps that the page tests share.
import test_tabs { BrowserTab, css, open_tab, role }

pub fn open_new_report() -> BrowserTab {
  tab = open_tab("/")
  tab.click("Start a report")
  tab
}

pub fn open_example() -> BrowserTab {
  tab = open_tab("/")
  tab.click("Try an example")
  tab
}

pub fn rating(tab: BrowserTab) -> Text { tab.texts(css(".rating")).join("") }

pub fn recipients(tab: BrowserTab) -> List<Text> { tab.texts(css(".recipients li")) }

// What to type in a field for a time this long ago. A test's browser is in UTC.
pub fn ago(length: Duration) -> Text { "{Clock.now() - length}".first_bytes(16) }
