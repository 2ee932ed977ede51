import test_tabs { css, open_tab, role, wait }
import ./browsing {
  add_event, add_person, ago, go_to, lines_of, open_example, open_new_report, rating, recipients,
}

with test_tabs

test "the incident in README.md comes out as it's shown there" {
  tab = open_new_report()
  tab.type("Short title", "Ladder slipped")
  tab.type("When it happened", "2026-11-03T14:20")
  tab.type("When it became known", "2026-11-03T14:30")
  add_person(tab, 1, "Marta Kowalski", "Order picker")
  tab.type("Outcome", "Medical treatment")
  expect rating(tab) == "Moderate"
  add_event(tab, "The ladder slipped, and Marta fell.")
  go_to(tab, "Names")
  expect tab.is_visible("Every match is settled.")
  go_to(tab, "Notices")
  expect tab.texts(css("li:has([aria-label='Site manager told']) .when"))
    == ["2:30 PM Wed, Nov 4, 2026"]
  expect lines_of(tab, "Notice board").has("1. The ladder slipped, and [Order picker 1] fell.")
}

test "a new report is a near miss, whose deadlines haven't started" {
  tab = open_new_report()
  expect rating(tab) == "Near miss" and tab.count(css(".gauge .lit")) == 1
  expect tab.value("When it became known") == ""
  expect recipients(tab) == ["Site manager Within 24 hours", "Safety committee Within 7 days"]
}

test "the severity follows the hazards, and says why" {
  tab = open_new_report()
  tab.click("Fire or explosion")
  tab.click("A vehicle hit something")
  expect rating(tab) == "Serious" and tab.count(css(".gauge .lit")) == 4
  expect tab.texts(css(".grounds li")) == ["Fire or explosion"]
  tab.click("Fire or explosion")
  expect rating(tab) == "Minor"
}

test "a form that's filled in late is already overdue, and the clock keeps running" {
  tab = open_new_report()
  tab.type("When it happened", ago(100h))
  tab.type("When it became known", ago(30h))
  expect recipients(tab) == ["Site manager 6h overdue", "Safety committee 5d 18h left"]
  wait(90m)
  expect recipients(tab) == ["Site manager 7h 30m overdue", "Safety committee 5d 16h left"]
}

test "times that can't be right are pointed out" {
  tab = open_new_report()
  tab.type("When it happened", ago(-1h))
  expect tab.has_text(role(:alert), "happened is in the future")
  tab.type("When it happened", ago(2h))
  tab.click("It was known at once")
  expect recipients(tab)[0] == "Site manager 22h left" and not tab.is_visible(css(".alert"))
  tab.type("When it became known", ago(3h))
  expect tab.is_visible("It can't have become known before it happened.")
  tab.type("When it became known", ago(-48h))
  expect tab.has_text(role(:alert), "makes every deadline too late")
}

test "a half-filled report survives a reload, and doesn't spill into the next" {
  tab = open_new_report()
  tab.type("Short title", "Ladder slip")
  tab.reload()
  expect tab.value("Short title") == "Ladder slip"
  tab.click("All reports")
  tab.click("Start a report")
  expect tab.value("Short title") == ""
}

test "the list puts the most pressing report first" {
  tab = open_example()
  tab.click("All reports")
  tab.click("Start a report")
  tab.type("When it happened", "2020-03-01T08:00")
  tab.type("When it became known", "2020-03-02T09:30")
  tab.click("All reports")
  expect tab.texts(css("tbody a")) == ["Untitled incident", "Shelf collapse in aisle 7"]
  cells = tab.texts(css("tbody td"))
  expect cells[1..5] == ["Near miss", "Mar 1, 2020, 8:00 AM", "2", "Mar 3, 2020, 9:30 AM Overdue"]
  expect (cells[7], cells[9]) == ("Moderate", "4")
}

test "the list counts only those still to tell, and gives the first of their deadlines" {
  tab = open_new_report()
  tab.type("When it became known", "2020-03-02T09:30")
  for (recipient, left, next) in [
    ("Site manager", "1", "Mar 9, 2020, 9:30 AM Overdue"),
    ("Safety committee", "0", ""),
  ] {
    go_to(tab, "Notices")
    tab.click("{recipient} told")
    tab.click("All reports")
    cells = tab.texts(css("tbody td"))
    expect cells[3] == left and cells[4] == next
    tab.click("Untitled incident")
  }
}

test "the list's first column keeps clear of the row's edge" {
  tab = open_example()
  tab.click("All reports")
  expect tab.bounding_box(css("tbody a")).x - tab.bounding_box(css("tbody tr")).x >= 8.0
}

test "the list leaves a gap between a deadline and its badge" {
  tab = open_new_report()
  tab.type("When it became known", "2020-03-02T09:30")
  tab.click("All reports")
  tab.resize(each(1280, 600, 360), 800)
  (time, badge) = (tab.bounding_box(css(".deadline")), tab.bounding_box(css("tbody .badge")))
  expect badge.x - (time.x + time.width) >= 6.0 or badge.y - (time.y + time.height) >= 3.0
}

test "deleting asks first, and the old address then says that the report is gone" {
  tab = open_example()
  tab.click("All reports")
  tab.click("Delete Shelf collapse in aisle 7")
  tab.click("Cancel")
  tab.click("Delete Shelf collapse in aisle 7")
  tab.click("Delete")
  tab.back()
  expect tab.is_visible("This report isn't in this browser")
}

test "two tabs on one report keep each other's changes" {
  first = open_new_report()
  second = open_tab(first.address())
  first.type("Short title", "Ladder slip")
  second.type("Place", "Stockroom")
  first.click("Fire or explosion")
  for tab in [first, second] {
    expect (tab.value("Short title"), tab.value("Place"), rating(tab))
      == ("Ladder slip", "Stockroom", "Serious")
  }
}

test "the page says when it can't save, and keeps what was typed" {
  tab = open_new_report()
  tab.set_storage_full(true)
  tab.type("Short title", "Ladder slip")
  expect tab.has_text(css("main"), "This browser isn't saving your work.")
  expect tab.texts(css("h1")) == ["Ladder slip"]
}

test "a saved report that has been cut short is pointed out, and left in storage" {
  tab = open_example()
  id = tab.address().cut('=').1 else panic("no report is open")
  whole = tab.stored_file("reports/{id}") else panic("the example wasn't saved")
  damaged = whole.body[..whole.body.size / 2]
  tab.store_file("reports/damaged", damaged)
  tab.visit("/")
  expect tab.is_visible("1 saved report couldn't be read.")
  expect tab.texts(css("tbody a")) == ["Shelf collapse in aisle 7"]
  expect tab.stored_file("reports/damaged") is some(kept) and kept.body == damaged
}

test "every step fits a phone" {
  tab = open_example()
  tab.resize(360, 740)
  expect tab.texts(css(".gist")) == ["Moderate Site manager 7h left"]
  tab.click("Fire or explosion")  // So Notices offers its two choices.
  for step in tab.texts(css("[role=tab] span")) {
    go_to(tab, step)
    expect not tab.overflows_horizontally(css("html"))
  }

  tab.click("All reports")
  expect not tab.overflows_horizontally(css("html"))
}

test "random use never breaks the page" {
  set_time_limit(5m)
  tab = open_example()
  go_to(tab, each("People", "Events", "Damage", "Follow-up", "Names", "Notices", "Copies"))
  tab.run_random_steps(40)
}
