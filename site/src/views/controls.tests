import test_tabs { BrowserTab, css, open_tab, wait }
import ../browsing {
  add_person, ago, edit_policy, go_to, open_new_report, recipients, row_field, set_outcome,
}

with test_tabs

// Two clicks on the spot where this control is, 130 ms apart. The browser counts each as a first
// click, as it does if the hand slips between them.
fn click_twice(tab: BrowserTab, target: Str) {
  tab.hover(target)
  for pause in [130ms, 1s] {
    tab.pointer_down()
    tab.pointer_up()
    wait(pause)
  }
}

test "a double click on Remove takes one recipient or one row, and a later click takes another" {
  tab = open_tab("/")
  tab.resize(each(1280, 390), 800)
  edit_policy(tab)
  click_twice(tab, "Remove Managing director")
  expect tab.count(css("dialog .entry[role=group]")) == 9
  expect tab.value("Recipient 3") == "Safety regulator"
  click_twice(tab, "Remove Safety regulator, row 1")
  expect tab.value(row_field("Safety regulator, row 1", 2)) == "admitted"
  expect tab.value(row_field("Safety regulator, row 1", 4)) == "24"
  tab.click("Remove Safety regulator, row 1")
  expect tab.is_visible("With no rows, they're never told.")
}

fn with_two_tellings() -> BrowserTab {
  tab = open_new_report()
  tab.type("When it became known", ago(30m))
  add_person(tab, 1, "Tom Lee", "Picker")
  set_outcome(tab, 1, "First aid only")
  tab.click("Site manager told")
  set_outcome(tab, 1, "Died")
  tab.click("Told again")
  tab
}

test "a double click on Remove takes one telling" {
  tab = with_two_tellings()
  tab.resize(each(1280, 390), 800)
  click_twice(tab, "Remove Site manager telling 1")
  expect tab.texts(css(".covered")) == ["Critical, Died"]
  expect recipients(tab)[0] == "Site manager Told"
}

// The example, with two tellings to one recipient, so that every list has more than one row.
fn with_every_list(browser: Str) -> BrowserTab {
  tab = open_tab("/", browser: browser)
  tab.click("Try an example")
  tab.click("Fire or explosion")
  go_to(tab, "Notices")
  tab.click("Told again")
  tab
}

test "in every list, a double click on Remove does just what one click does" {
  set_time_limit(3m)
  buttons = css("[aria-label^=Remove]")
  (once, twice) = (with_every_list("one"), with_every_list("other"))
  lists: List<(Text, List<Text>)> = [
    ("Notices", ["Remove Human resources telling 1"]),
    ("Events", ["Remove event 1"]),
    ("Damage", ["Remove item 1"]),
    ("Follow-up", ["Remove action 1"]),
    ("People", [css("#person-2 [aria-label='Remove: Sam']"), "Remove Samuel Okafor"]),
    ("Policy", ["Remove Site manager", "Remove Insurer, row 1"]),
  ]
  for (list, rows) in lists {
    for tab in [once, twice] {
      if list == "Policy" { edit_policy(tab) } else { go_to(tab, list) }
    }

    for row in rows {
      before = once.count(buttons)
      once.click(row)
      twice.double_click(row)
      if once.is_visible("Remove Samuel Okafor?") {
        once.click("Remove")
        twice.double_click("Remove")
      }

      expect twice.count(buttons) == once.count(buttons) < before
      expect twice.screen().lines()[1..] == once.screen().lines()[1..]  // Their addresses differ.
    }
  }
}

test "each press of a key on Remove takes a row, however quick" {
  tab = open_tab("/")
  edit_policy(tab)
  tab.focus("Remove Insurer, row 1")
  for _ in 0..2 { tab.press("enter") }
  expect tab.count(css("[aria-label=Insurer] .duty")) == 1
}
