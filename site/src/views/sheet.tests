import test_tabs { BrowserTab, css }
import ../browsing { add_event, add_person, lines_of, open_new_report }

with test_tabs

fn middle(tab: BrowserTab, target: Str) -> F64 {
  box = tab.bounding_box(target)
  box.x + box.width / 2.0
}

test "a copy's labels come in the order that the story is read in" {
  set_time_limit(2m)
  (driver, picker, event, is_from_the_right) = each(
    ("דוד כהן", "משה לוי", "דוד דחף את משה", true),
    ("דוד כהן", "משה לוי", "דוד pushed משה", false),
    ("David Cohen", "Moshe Levi", "David דחף את Moshe", true),
  )
  tab = open_new_report()
  add_person(tab, 1, driver, "Driver")
  add_person(tab, 2, picker, "Picker")
  add_event(tab, event)
  verb = if is_from_the_right { "דחף את" } else { "pushed" }
  line = "1. [Driver 1] {verb} [Picker 2]"
  expect lines_of(tab, "Notice board").has(line)
  tab.click("Download")
  expect tab.downloads()[0].text().lines().has(line)
  for is_printing in [false, true] {
    tab.set_printing(is_printing)
    (first, second) =
      (middle(tab, css("b", text: "[Driver 1]")), middle(tab, css("b", text: "[Picker 2]")))
    expect (first > second) == is_from_the_right
  }
}
