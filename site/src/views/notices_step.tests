import test_tabs { BrowserTab, css, open_tab, wait }
import ../browsing {
  add_damage, add_person, ago, go_to, lines_of, open_admission, open_example, open_new_report,
  open_report_under, rating, recipients, set_outcome, stamp,
}
import ../rules/helpers { acme, sample_but }
import ../rules/policy { Duty, Recipient }

with test_tabs

test "deadlines count real hours, and are shown on the reader's clock when it changes" {
  tab = open_new_report(zone: "America/New_York")
  go_to(tab, "Notices")
  tab.click("Enter the time")
  tab.type("When it became known", "2026-03-07T15:00")
  go_to(tab, "Notices")
  expect tab.texts(css(".when"))
    == ["3:00 PM Sat, Mar 7, 2026", "4:00 PM Sun, Mar 8, 2026", "4:00 PM Sat, Mar 14, 2026"]
  expect tab.is_visible("Within 24 hours. Every incident is reported.")
}

test "a notice that's ticked after its deadline is late, unless it was really given earlier" {
  tab = open_new_report()
  tab.type("When it became known", ago(26h))
  go_to(tab, "Notices")
  tab.click("Site manager told")
  wait(5m)
  expect recipients(tab)[0] == "Site manager Told 2h late"
  expect tab.texts(css(".done h3")) == ["Site manager Told 2h late"]
  tab.type("Site manager told at", ago(20h))
  expect recipients(tab)[0] == "Site manager Told" and not tab.is_visible(css(".alert"))
  tab.click("Site manager told")
  expect recipients(tab)[0] == "Site manager 2h 5m overdue"
  expect tab.texts(css(".overdue h3")) == ["Site manager 2h 5m overdue"]
}

test "nobody can be told in the future, or before the incident was known" {
  tab = open_example()
  go_to(tab, "Notices")
  tab.type("Human resources told at", ago(-1h))
  expect tab.is_visible("This time is in the future.")
  tab.type("Human resources told at", ago(30h))
  expect tab.is_visible("This is before the incident became known.")
}

test "someone who was told has to be told again if the severity rises" {
  tab = open_example()
  tab.click("Fire or explosion")
  expect recipients(tab).has("Human resources Tell again")
  go_to(tab, "Notices")
  tab.click("They already knew")
  expect recipients(tab).has("Human resources Told")
}

test "a rise in severity is measured from the severity that the telling covered" {
  tab = open_new_report()
  tab.type("When it became known", ago(30m))
  tab.click("Fire or explosion")
  go_to(tab, "Notices")
  tab.click("Site manager told")
  go_to(tab, "Incident")
  tab.click("Fire or explosion")
  expect (rating(tab), recipients(tab)[0]) == ("Near miss", "Site manager Told")
  add_damage(tab, "$30,000")
  expect (rating(tab), recipients(tab)[0]) == ("Serious", "Site manager Told")
  tab.type("Estimate in dollars", "$250,000")
  expect (rating(tab), recipients(tab)[0]) == ("Critical", "Site manager Tell again")
}

test "only a deadline that's close is marked as a warning" {
  expect open_example().texts(css(".recipients .warning")) == ["7h left"]
}

test "a second admission means another family to call" {
  tab = open_example()
  go_to(tab, "People")
  tab.type(css("#person-1 .fields > label:last-child select"), "Admitted to hospital")
  go_to(tab, "Notices")
  tab.click("Emergency contacts told")
  tab.reload()
  expect recipients(tab).has("Emergency contacts Told 15h late")
  go_to(tab, "People")
  tab.type(css("#person-2 .fields > label:last-child select"), "Admitted to hospital")
  expect recipients(tab).has("Emergency contacts Tell again")
}

fn recorded(tab: BrowserTab, recipient: Str) -> Text {
  lines_of(tab, "Full record").filter(line => line.starts_with("{recipient}:")).join("")
}

test "the full record doesn't say that someone was told at a time that's still to come" {
  tab = open_example()
  go_to(tab, "Notices")
  tab.type("Human resources told at", ago(-5h))
  expect recorded(tab, "Human resources").ends_with("Not yet told.")
}

test "the full record and the page agree on who has been told, as time passes" {
  tab = open_example()
  tab.type("When it became known", ago(48h))  // So the notice is due now.
  if each(false, true) { tab.click("Fire or explosion") }
  go_to(tab, "Notices")
  delay = each(-1h, 0s, 1m, 40h)
  tab.type("Human resources told at", ago(-delay))
  for pause in [0s, 1m] {
    wait(pause)
    line = recorded(tab, "Human resources")
    badge = recipients(tab).filter(row => row.starts_with("Human resources")).join("")
    expect line.contains("Not yet told") == (badge.ends_with("left") or badge.ends_with("overdue"))
    expect line.contains("before it became worse") == badge.ends_with("Tell again")
    expect line.contains(", late") == (0s < delay <= pause)
    expect badge.ends_with("late")
      == (line.contains(", late") and not badge.ends_with("Tell again"))
  }
}

test "a telling that an earlier release saved still opens, and can be saved again" {
  tab = open_tab("/?report=old")
  saved = `{"known_at": "2027-01-04T08:00:00.000Z", "told": [["site_manager", `
    + `{"at": "2027-01-05T10:00:00.000Z", "severity": "near_miss", "worst_harm": "unhurt"}]]}`
  tab.store_file("reports/old", saved.bytes)
  tab.reload()
  go_to(tab, "Notices")
  expect recipients(tab)[0] == "Site manager Told 2h late"
  tab.type("Site manager told at", "2027-01-05T11:00")
  tab.reload()
  expect recipients(tab)[0] == "Site manager Told 3h late"
}

test "a second telling is kept beside the first, and can be removed alone" {
  tab = open_admission(5h)
  set_outcome(tab, 1, "Died")
  expect recipients(tab).has("Safety regulator Tell again")
  tab.click("Told again")
  tab.reload()
  expect recipients(tab).has("Safety regulator Told 22h late")
  expect recorded(tab, "Safety regulator")
    == "Safety regulator: Due {stamp(22h)}. "
      + "Told {stamp(25h)} (Serious, Admitted to hospital). Told {stamp(0s)} (Critical, Died), late."
  go_to(tab, "Notices")
  expect tab.texts(css(".covered")) == ["Serious, Admitted to hospital", "Critical, Died 22h late"]
  tab.click("Remove Safety regulator telling 2")
  expect recipients(tab).has("Safety regulator Tell again")
  expect tab.value("Safety regulator told at") == ago(25h)
  tab.click("Undo")
  expect recipients(tab).has("Safety regulator Told 22h late")
}

test "a telling that was in time for an admission isn't late for a death, unless it covered that" {
  tab = open_admission(12h)
  set_outcome(tab, 1, "Died")
  (choice, badge, tellings) = each(
    (
      "Told again",
      "Told 22h late",
      "(Serious, Admitted to hospital). Told {stamp(0s)} (Critical, Died), late.",
    ),
    ("They already knew", "Told 4h late", "(Critical, Died), late."),
  )
  tab.click(choice)
  expect recipients(tab).has("Safety regulator {badge}")
  expect recorded(tab, "Safety regulator")
    == "Safety regulator: Due {stamp(22h)}. Told {stamp(18h)} {tellings}"
}

test "each telling is held to the deadline of the duty that it was first to cover" {
  tab = open_new_report()
  tab.type("When it became known", ago(100h))
  add_person(tab, 1, "Tom Lee", "Buyer")
  tab.type("On site as", "Visitor")
  set_outcome(tab, 1, "First aid only")
  tab.click("Insurer told")
  tab.type("Insurer told at", ago(90h))
  go_to(tab, "Damage")
  tab.click("Add a damaged item")
  tab.type("Estimate in dollars", "3,000")
  expect recipients(tab).has("Insurer Tell again")
  go_to(tab, "Notices")
  tab.click("Told again")
  expect recipients(tab).has("Insurer Told")
  expect tab.texts(css(".covered")) == ["Minor, First aid only", "Moderate, First aid only"]
  expect not recorded(tab, "Insurer").contains("late")
}

test "a telling stays when its notice stops applying" {
  tab = open_admission(30h)
  expect recipients(tab).has("Safety regulator Told 6h late")
  set_outcome(tab, 1, "Medical treatment")
  expect recorded(tab, "Safety regulator")
    == "Safety regulator: Told {stamp(0s)} (Serious, Admitted to hospital), no longer required."
  go_to(tab, "Notices")
  expect tab.texts(css(".timeline h3")).has("Safety regulator No longer required")
  expect tab.texts(css(".covered")) == ["Serious, Admitted to hospital"]
  expect tab.value("Safety regulator told at") == ago(0s)
  expect not recipients(tab).any(row => row.starts_with("Safety regulator"))
  set_outcome(tab, 1, "Admitted to hospital")
  expect recipients(tab).has("Safety regulator Told 6h late")
}

test "a second death is news to the site manager and the managing director" {
  set_time_limit(2m)
  tab = open_new_report()
  tab.type("When it became known", ago(20m))
  add_person(tab, 1, "Tom Lee", "Picker")
  add_person(tab, 2, "Ana Ruiz", "Driver")
  set_outcome(tab, 1, "Died")
  set_outcome(tab, 2, "Admitted to hospital")
  for who in ["Site manager", "Managing director", "Safety committee"] { tab.click("{who} told") }
  address = tab.address()
  tab.close()
  wait(48h)
  later = open_tab(address)
  set_outcome(later, 2, "Died")
  expect recipients(later).has("Safety committee Told")
  for who in ["Site manager", "Managing director"] {
    expect recipients(later).has("{who} Tell again")
    later.click(css("li:has([aria-label='{who} told']) button", text: "Told again"))
    expect recipients(later).has("{who} Told")
  }

  expect later.texts(css(".covered")) == List.filled(5, "Critical, Died")
}

test "a company's row about employees reopens for another employee, and not for a visitor" {
  tab = open_report_under(acme())
  tab.type("When it became known", ago(2h))
  add_person(tab, 1, "Tom Lee", "Picker")
  set_outcome(tab, 1, "First aid only")
  expect tab.texts(css(".rating")) == ["Minor"] and recipients(tab)[0] == "Union rep 4h left"
  expect tab.is_visible("Within 6 hours. An employee was hurt.")
  tab.click("Union rep told")
  add_person(tab, 2, "Ana Ruiz", "Buyer")
  tab.type(css("#person-2 select:has([value=visitor])"), "Visitor")
  set_outcome(tab, 2, "First aid only")
  expect recipients(tab)[0] == "Union rep Told" and recipients(tab).has("Insurer 1d 22h left")
  expect tab.is_visible("Within 48 hours. A visitor was hurt.")
  go_to(tab, "People")
  tab.type(css("#person-2 select:has([value=visitor])"), "Employee")
  expect recipients(tab)[0] == "Union rep Tell again"
}

test "nobody has to be told until a row applies, and a second death is news only if so marked" {
  hears_of_each_death = each(true, false)
  duties: List<Duty> = [Duty { condition: :severity(:critical), hours: 4 }]
  tab = open_report_under(sample_but(terms => {
    terms.recipients = [Recipient { name: "Head office", hears_of_each_death, duties }]
  }))

  expect tab.has_text(css("aside"), "Nobody has to be told")
  expect lines_of(tab, "Full record").has("Nobody has to be told.")
  go_to(tab, "Notices")
  expect tab.texts(css(".nothing-yet")) == ["Nobody has to be told"]
  tab.resize(360, 740)
  expect tab.texts(css(".gist")) == ["Near miss Nobody has to be told"]

  add_person(tab, 1, "Tom Lee", "Picker")
  set_outcome(tab, 1, "Died")
  tab.click("Head office told")
  expect recipients(tab) == ["Head office Told"] and not tab.screen().contains("Nobody has")
  add_person(tab, 2, "Ana Ruiz", "Driver")
  set_outcome(tab, 2, "Died")
  expect recipients(tab)
    == [if hears_of_each_death { "Head office Tell again" } else { "Head office Told" }]
}

fn correct_to(tab: BrowserTab, relation: Str) {
  go_to(tab, "People")
  tab.type("On site as", relation)
}

fn says_worse(tab: BrowserTab) -> Bool {
  record = lines_of(tab, "Full record").join("\n")
  go_to(tab, "Notices")
  record.contains("became worse") or tab.has_text(css(".timeline"), "become worse")
}

test "correcting what someone is on site as reopens only a notice whose row now applies" {
  set_time_limit(2m)
  tab = open_new_report()
  tab.type("When it became known", ago(30m))
  add_person(tab, 1, "Tom Lee", "Picker")
  set_outcome(tab, 1, "Admitted to hospital")
  for who in ["Emergency contacts", "Safety regulator", "Human resources", "Insurer"] {
    tab.click("{who} told")
  }

  correct_to(tab, "Contractor")
  expect recipients(tab)[1..5] == [
    "Emergency contacts Told",
    "Safety regulator Told",
    "Contractor's employer 23h 30m left",
    "Insurer Told",
  ]
  expect not says_worse(tab)
  expect tab.texts(css(".timeline h3")).has("Human resources No longer required")

  correct_to(tab, "Visitor")
  tab.reload()
  expect recipients(tab)[1..4]
    == ["Emergency contacts Told", "Safety regulator Told", "Insurer Tell again"]
  expect not says_worse(tab)
  expect tab.has_text(css(".timeline"), "Someone's “On site as” has been corrected since they were")
  expect recorded(tab, "Insurer").ends_with(", before someone's “On site as” was corrected.")
  set_outcome(tab, 1, "Died")
  expect says_worse(tab)
}
