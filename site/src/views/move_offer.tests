import test_tabs { BrowserTab, css, open_tab }
import ../browsing {
  add_damage, ago, edit_policy, go_to, lines_of, open_admission, open_example, open_new_report,
  open_policy, open_report_under, put_in_force, put_sample_back, rating, recipients, save_acme,
  stamp,
}
import ../rules/helpers { acme, sample_but }

with test_tabs

const offer = "Use the current policy"

fn copies(tab: BrowserTab) -> List<List<Text>> {
  ["Full record", "Safety committee", "Notice board"].map(reader => lines_of(tab, reader))
}

fn move(tab: BrowserTab) {
  tab.click(offer)
  tab.click("Move the report")
}

fn moves(tab: BrowserTab) -> List<Text> {
  lines_of(tab, "Full record").filter(line => line.starts_with("Moved "))
}

// This is `open_admission(20h)`, as the release before policies saved it.
fn open_old_admission() -> BrowserTab {
  saved = `{"stet_version":2,"title":"","place":"","known_at":"2027-02-28T03:00:00.000Z",`
    + `"hazards":[],"people":[[1,{"name":"Tom Lee","nicknames":[],"role":"Picker",`
    + `"relation":"employee","involvement":"involved","harm":"admitted","injury":""}]],`
    + `"people_added":1,"events":[],"damage":[],"cause":"","follow_ups":[],"rows_added":0,`
    + `"answers":[],"tellings":[{"recipient":"regulator","at":"2027-02-28T23:00:00.000Z",`
    + `"severity":"serious","worst_harm":"admitted",`
    + `"outcomes":[{"number":1,"relation":"employee","harm":"admitted"}],`
    + `"duties":["manager_at_once","manager_routine","family","regulator_admission",`
    + `"human_resources","insurer_injury","committee_early","committee_routine","staff"]}]}`
  tab = open_tab("/?report=old")
  tab.store_file("reports/old", saved.bytes)
  tab.reload()
  tab
}

test "a report keeps its policy until it's moved, and lateness then goes by the new hours" {
  set_time_limit(2m)
  tab = if each(false, true) { open_old_admission() } else { open_admission(20h) }
  expect recipients(tab).has("Safety regulator Told") and not tab.is_visible(offer)
  before = (recipients(tab), copies(tab))
  save_acme(tab)
  expect (recipients(tab), copies(tab)) == before
  tab.reload()
  open_policy(tab)
  expect tab.texts(css("dialog h2")) == ["Sample company policy"]
  tab.click("Close")

  tab.click(offer)
  effect: List<Text> = [
    "Severity: Serious before, Serious after.",
    "Safety regulator: from 24 hours to 12 hours.",
    "Union rep: added, within 6 hours.",
  ]
  expect tab.texts(css("dialog li")) == effect
  tab.click("Cancel")
  expect (recipients(tab), copies(tab)) == before

  move(tab)
  tab.reload()
  expect recipients(tab).has("Safety regulator Told 8h late")
    and recipients(tab).has("Union rep 1d overdue")
  expect moves(tab) == [
    "Moved {stamp(0s)}: From Sample company policy to Acme (saved {stamp(0s)}). {effect.join(" ")}",
  ]
  expect not tab.is_visible(offer)
}

test "a move that raises the severity means telling again, and the first telling isn't late" {
  tab = open_new_report()
  tab.type("When it became known", ago(30h))
  add_damage(tab, "12,000")
  go_to(tab, "Notices")
  tab.click("Site manager told")
  tab.type("Site manager told at", ago(20h))
  put_in_force(tab, acme())
  tab.click(offer)
  expect tab.texts(css("dialog li"))[0] == "Severity: Moderate before, Serious after."
  tab.click("Move the report")
  expect rating(tab) == "Serious" and recipients(tab)[0] == "Site manager Tell again"
  expect tab.texts(css(".covered")) == ["Moderate, Not hurt"]
  expect tab.has_text(css(".timeline"), "or its policy has changed, since they were told.")
  expect lines_of(tab, "Full record")
    .join("")
    .contains("(Moderate, Not hurt), before it became worse or its policy changed.")
  go_to(tab, "Notices")
  tab.click("Told again")
  expect recipients(tab)[0] == "Site manager Told 1d 5h late"
  expect tab.texts(css(".covered")) == ["Moderate, Not hurt", "Serious, Not hurt 1d 5h late"]
}

test "a renamed recipient is new, and the old one's telling counts again after a move back" {
  set_time_limit(2m)
  tab = open_admission(20h)
  edit_policy(tab)
  tab.type("Recipient 4", "OSHA")
  tab.click("Save policy")
  tab.click("Close")
  move(tab)
  expect recipients(tab).has("OSHA 6h overdue")
  expect tab.texts(css(".timeline h3")).has("Safety regulator No longer required")
  told = "Told {stamp(10h)} (Serious, Admitted to hospital)"
  expect lines_of(tab, "Full record").has("Safety regulator: {told}, no longer required.")

  put_sample_back(tab)
  move(tab)
  go_to(tab, "Notices")
  expect recipients(tab).has("Safety regulator Told") and not tab.screen().contains("OSHA")
  expect lines_of(tab, "Full record").has("Safety regulator: Due {stamp(6h)}. {told}.")
  edited = "Sample company policy (saved {stamp(0s)})"
  expect moves(tab).map(line => "{line.cut_text(" Severity").0}") == [
    "Moved {stamp(0s)}: From Sample company policy to {edited}.",
    "Moved {stamp(0s)}: From {edited} to Sample company policy.",
  ]
}

test "saving a policy again without a change offers no move" {
  tab = open_report_under(acme())
  edit_policy(tab)
  tab.click("Save policy")
  tab.click("Close")
  expect not tab.is_visible(offer)
}

test "the preview follows another tab's policy, and goes if that tab makes the move" {
  first = open_admission(20h)
  second = open_tab(first.address())
  put_in_force(first, acme())
  first.click(offer)
  put_sample_back(second)
  expect not first.is_visible(css("dialog"))

  put_in_force(first, acme())
  first.click(offer)
  put_in_force(second, sample_but(terms => terms.recipients[3].duties[1].hours = 30))
  expect first.texts(css("dialog li"))[1..] == ["Safety regulator: from 24 hours to 30 hours."]
  move(second)
  expect not first.is_visible(css("dialog")) and moves(first).size == 1
}

test "long names fit a phone, in a report, its move and its sheet" {
  set_time_limit(2m)
  tab = open_example()
  tab.resize(360, 740)
  put_in_force(tab, sample_but(terms => {
    terms.name = "W".repeat(80)
    for edit recipient in terms.recipients { recipient.name += "W".repeat(80) }
  }))

  tab.click(offer)
  expect not tab.overflows_horizontally(css("html, dialog"))
  tab.click("Move the report")
  go_to(tab, "Notices")
  expect not tab.overflows_horizontally(css("html"))
  _ = lines_of(tab, "Full record")
  expect not tab.overflows_horizontally(css("html, .paper"))
  open_policy(tab)
  expect not tab.overflows_horizontally(css("dialog"))
}
