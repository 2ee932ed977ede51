import test_tabs { BrowserTab, css, open_tab }
import ../browsing {
  add_damage, add_event, add_person, choose, go_to, lines_of, numbered_lines, open_example,
  open_new_report, set_outcome,
}

with test_tabs

test "only the full record has names, on the screen, the clipboard or the disk" {
  tab = open_example()
  tab.type("Short title", "Marta's accident")
  reader = each("Full record", "Safety committee", "Notice board")
  shown = lines_of(tab, reader).join("\n")
  tab.click("Copy text")
  tab.click("Download")
  copied = tab.copied() else panic("nothing was copied")
  [file] = tab.downloads() else panic("expected one download")
  expect not file.name.contains("Marta")
  expect file.name.contains("marta") == (reader == "Full record")
  for name in "Marta Kowa Sam Okafor Reyes Mark Lindqvist".words() {
    for text in [shown, copied, file.text()] {
      expect text.contains(name) == (reader == "Full record")
    }
  }
}

test "answers reach the copy" {
  tab = open_example()
  expect lines_of(tab, "Notice board").has("Draft: 4 names still to be checked.")
  expect tab.count(css(".paper .unsure")) == 4
  choose(tab, 1, "Samuel Okafor")
  choose(tab, 2, "Samantha Reyes")
  choose(tab, 3, "Someone else")
  choose(tab, 4, "Not a person")
  tab.type("In shared copies, write", "Paint")
  text = lines_of(tab, "Notice board").join("\n")
  expect text.contains("[Electrician 3] shouted") and text.contains("knocked [another person] to")
  expect text.contains("Paint a turning zone") and not text.contains("Draft")
}

test "a nickname that's listed after the story was written is withheld from then on" {
  tab = open_new_report()
  add_event(tab, "Sparks tripped over Ann's cable.")
  add_person(tab, 1, "Ann Li", "Welder")
  add_person(tab, 2, "Bo Diaz", "Welder")
  expect lines_of(tab, "Safety committee").has("1. Sparks tripped over [Welder 1]'s cable.")
  go_to(tab, "People")
  tab.type(css("#nicknames-2"), "Sparks")
  expect lines_of(tab, "Safety committee").has("1. [name?] tripped over [Welder 1]'s cable.")
  expect lines_of(tab, "Full record").has("1. Sparks tripped over Ann's cable.")
  choose(tab, 1, "Bo Diaz")
  expect lines_of(tab, "Safety committee").has("1. [Welder 2] tripped over [Welder 1]'s cable.")
}

test "the record leaves out an empty action and an unhurt person's injury, but not an unnamed item" {
  tab = open_new_report()
  add_person(tab, 1, "Tom Lee", "Picker")
  tab.type("Outcome", "First aid only")
  tab.type("Injury, for the full record only", "Cut thumb")
  set_outcome(tab, 1, "Not hurt")
  add_damage(tab, "$40")
  go_to(tab, "Follow-up")
  for _ in 0..2 { tab.click("Add an action") }
  tab.type(css("input:focus"), "Fit guards")
  expect not lines_of(tab, "Full record").any(line => line.contains("Cut thumb"))
  expect numbered_lines(tab, "Full record") == ["1. Unnamed item ($40)", "1. Fit guards To do"]
  set_outcome(tab, 1, "First aid only")
  expect lines_of(tab, "Full record").any(line => line.contains("Injury: Cut thumb"))
}

test "a copy gives the time as it was entered, with its zone" {
  tab = open_new_report(zone: "Asia/Kolkata")
  tab.type("When it happened", "2026-05-04T09:15")
  expect lines_of(tab, "Notice board").has("Happened: 2026-05-04 09:15 UTC+05:30")
}

test "a printout has the copy, and none of the page round it" {
  tab = open_example()
  tab.type("Short title", "Marta's accident")
  go_to(tab, "Copies")
  expect tab.screen().contains("Marta")
  tab.set_printing(true)
  expect tab.screen().contains("'s accident") and not tab.screen().contains("Marta")
  expect not tab.is_visible("Print")
}

test "the screen, the clipboard and the download all have the whole copy" {
  tab = open_example()
  choose(tab, 3, "Someone else")
  choose(tab, 4, "Not a person")
  shown = lines_of(tab, each("Full record", "Safety committee", "Notice board")).join("\n")
  tab.click("Copy text")
  tab.click("Download")
  copied = tab.copied() else panic("nothing was copied")
  expect copied.contains("a turning zone on the floor") and tab.downloads()[0].text() == copied
  expect shown.words().list() == copied.words().list()
}

// Downloads a copy, and returns the file's name, which the page has to have shown.
fn download(tab: BrowserTab, reader: Str) -> Text {
  go_to(tab, "Copies")
  go_to(tab, reader)
  shown = tab.texts(css(".download-name"))
  tab.click("Download")
  file = tab.downloads().last() else panic("nothing was downloaded")
  expect shown == ["Downloads as {file.name}"]
  file.name
}

test "a download is named after its date, its title as it stands, and its reader" {
  tab = open_new_report()
  tab.type("Short title", "Ladder slipped")
  tab.type("When it happened", "2026-11-03T14:20")
  expect download(tab, "Full record") == "2026-11-03-ladder-slipped-full-record.txt"
  expect download(tab, "Safety committee") == "2026-11-03-ladder-slipped-committee.txt"
  expect download(tab, "Notice board") == "2026-11-03-ladder-slipped-notice-board.txt"
  go_to(tab, "Incident")
  tab.type("Short title", "Ladder broke")
  expect download(tab, "Full record") == "2026-11-03-ladder-broke-full-record.txt"
}

test "a download with no title to go by is called an incident" {
  tab = open_new_report()
  expect download(tab, "Full record") == "incident-full-record.txt"
  expect download(tab, "Safety committee") == "incident-committee.txt"
  expect download(tab, "Notice board") == "incident-notice-board.txt"
  go_to(tab, "Incident")
  tab.type("Short title", "???")
  tab.type("When it happened", "2026-11-03T14:20")
  expect download(tab, "Safety committee") == "2026-11-03-incident-committee.txt"
}

test "a download has the local date when it happened, and never the date when it became known" {
  tab = open_new_report(zone: "America/New_York")
  tab.type("Short title", "Oil spill")
  tab.type("When it happened", "2026-12-31T23:30")
  tab.type("When it became known", "2027-01-02T09:00")
  expect download(tab, "Notice board") == "2026-12-31-oil-spill-notice-board.txt"
  go_to(tab, "Incident")
  tab.type("When it happened", "")
  expect download(tab, "Notice board") == "oil-spill-notice-board.txt"
}

test "a download's title is tidied and shortened" {
  rest = "fell from the top rack beside the loading dock"
  (title, name) = each(
    ("  Driver's cab: FIRE / smoke (bay #2)! ", "drivers-cab-fire-smoke-bay-2-committee.txt"),
    ("../Échelle cassée à l’entrepôt", "échelle-cassée-à-lentrepôt-committee.txt"),
    ("Pallet {rest}", "pallet-fell-from-the-top-rack-beside-the-committee.txt"),
    ("Pallets {rest}", "pallets-fell-from-the-top-rack-beside-committee.txt"),
    ("x".repeat(45), "{"x".repeat(40)}-committee.txt"),
  )
  tab = open_new_report()
  tab.type("Short title", title)
  expect download(tab, "Safety committee") == name
}

test "a download's name follows a change that's made in another tab" {
  tab = open_example()
  expect download(tab, "Notice board").ends_with("-shelf-collapse-in-aisle-7-notice-board.txt")
  other = open_tab(tab.address())
  go_to(other, "Incident")
  other.type("Short title", "Marta fell")
  expect download(tab, "Notice board").ends_with("-order-picker-1-fell-notice-board.txt")
}

test "a long name fits a phone, and isn't printed" {
  tab = open_new_report()
  tab.resize(360, 740)
  letter = each("x", "m")
  tab.type("Short title", letter.repeat(45))
  go_to(tab, "Copies")
  name = "{letter.repeat(40)}-committee.txt"
  expect tab.is_visible(name) and not tab.overflows_horizontally(css("html"))
  tab.set_printing(true)
  expect not tab.is_visible(name) and not tab.screen().contains(".txt")
}
