import json
import test_tabs { BrowserTab, css, open_tab }
import ../browsing { add_event, add_person, go_to, lines_of, open_new_report }
import ../rules/helpers { listing }
import ../rules/report { Damage, Event, FollowUp, Person, Report }

with test_tabs

fn middle(tab: BrowserTab, target: Str) -> F64 {
  box = tab.bounding_box(target)
  box.x + box.width / 2.0
}

test "a copy's labels come in the order that the story is read in" {
  set_time_limit(3m)
  (driver, picker, event, is_from_the_right) = each(
    ("דוד כהן", "משה לוי", "דוד דחף את משה", true),
    ("דוד כהן", "משה לוי", "דוד pushed משה", false),
    ("David Cohen", "Moshe Levi", "David דחף את Moshe", true),
  )
  tab = open_new_report()
  add_person(tab, 1, driver, "Driver")
  add_person(tab, 2, picker, "Picker")
  add_event(tab, event)
  verb = if is_from_the_right { "דחף את" } else { "pushed" }
  line = "1. [Driver 1] {verb} [Picker 2]"
  expect lines_of(tab, "Notice board").has(line)
  tab.click("Download")
  expect tab.downloads()[0].text().lines().has(line)
  for is_printing in [false, true] {
    tab.set_printing(is_printing)
    (first, second) =
      (middle(tab, css("b", text: "[Driver 1]")), middle(tab, css("b", text: "[Picker 2]")))
    expect (first > second) == is_from_the_right
  }
}

fn open_saved(report: Report) -> BrowserTab {
  tab = open_tab("/?report=saved")
  tab.store_file("reports/saved", json.encode(report).bytes)
  tab.reload()
  tab
}

// What goes before the first name and between the two, and whether that's read from the right.
const stories: List<(Text, Text, Bool)> = [
  ("", " דחף ", true),
  ("", " دفع ", true),
  ("", " hit ", false),
  ("", " толкнул ", false),
  ("\u{200e}(3) ", " דחף PC ", true),
  ("\u{200f}؟ ", " hit את ", false),
  ("אז ", " hit ", true),
  ("", ", ", false),
  ("ואז ", ", ", true),
]

test "whatever is typed runs the way of its first letter that's outside a name" {
  set_time_limit(5m)
  (one, other, role) = each(("דוד", "משה", "Driver"), ("David", "Moshe", "נהג"))
  people: List<Person> = [Person { name: one, role }, Person { name: other, role }]
  texts = stories.map(((lead, between, _)) => "{lead}{one}{between}{other}.")
  var report = Report { ..listing(people), title: texts[0], place: texts[1], cause: texts[4] }
  for id, text in texts {
    report.events.push(Event { id, text })
    report.damage.push(Damage { id, item: text })
    report.follow_ups.push(FollowUp { id, text })
  }

  rows = stories.map(story => story.2)
  tab = open_saved(report)
  for reader in ["Full record", "Safety committee", "Notice board"] {
    _ = lines_of(tab, reader)
    var seen = copy rows

    // The record has "David hit Moshe" as an English phrase, inside the Hebrew.
    if reader == "Full record" and one == "David" { seen[6] = false }
    damage = if reader == "Notice board" { seen[..0] } else { seen[..] }
    wanted = seen[..2] + seen + damage + [seen[4]] + seen
    for is_printing in [true, false] {
      tab.set_printing(is_printing)
      names = tab.bounding_boxes(css(".paper span:has(> b + b, > .name + .name) > *"))
      expect names.chunks(2).map(pair => pair[0].x > pair[1].x) == wanted
    }
  }

  go_to(tab, "Names")
  names = tab.bounding_boxes(css(".highlight"))
  expect names.chunks(2).map(pair => pair[0].x > pair[1].x)
    == rows[..2] + rows + rows + [rows[4]] + rows
}

test "a label stays in one piece, and fits a phone" {
  set_time_limit(2m)
  people: List<Person> = [
    Person { name: "דוד", role: "Night shift forklift driver" },
    Person { name: "משה", role: "Deputy head of goods inward at the north warehouse" },
  ]
  tab = open_saved(Report { ..listing(people), cause: "ואז דוד נפל ".repeat(9) + "על משה" })
  tab.resize(360, 740)
  _ = lines_of(tab, "Notice board")
  heights = tab.bounding_boxes(css("b[data-hue='1']")).map(box => box.height)
  expect heights.all(height => height < 30.0) and not tab.overflows_horizontally(css("html"))
}
