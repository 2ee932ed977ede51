import test_tabs { BrowserTab, css, open_tab, role }
import ../browsing {
  expect_acme_answers, lines_of, open_example, open_policy, open_report_under, put_in_force,
  put_sample_back, save_acme, stored_policy,
}
import ../rules/helpers { acme, recipient, sample_but }
import ../rules/policy { Duty }

with test_tabs

test "the policy lists every level and every duty" {
  tab = open_tab("/")
  tab.click("Sample policy")
  expect tab.texts(css("dt")) == ["Critical", "Serious", "Moderate", "Minor", "Near miss"]
  expect tab.texts(css("[data-severity=minor] dd"))
    == ["Anyone hurt", "A vehicle hit something", "Anything damaged"]
  expect tab.count(css("tbody tr")) == 15
  expect tab.texts(css("tbody td"))[9..12] == ["Safety regulator", "Someone died", "8 hours"]
  expect tab.texts(css(".names")) == ["Hears of each death: Site manager, Managing director"]
  tab.press("escape")
  expect not tab.is_visible(css("dialog"))
}

test "a new report takes the policy in force, and the example keeps the sample" {
  tab = open_tab("/")
  put_in_force(tab, acme())
  expect_acme_answers(tab)
}

test "inside a report the sheet shows that report's policy, and elsewhere the one in force" {
  tab = open_example()
  put_in_force(tab, acme())
  tab.click("Sample policy")
  expect tab.texts(css("dialog h2")) == ["Sample company policy"]
  expect tab.has_text(css("dialog"), "This policy is made up.")
  tab.click("Close")
  tab.click("All reports")
  tab.click("Company policy")
  expect tab.texts(css("dialog h2, .saved")) == ["Acme", "Saved Jan 2, 2027, 10:00 AM"]
  expect tab.texts(css("[data-severity=serious] dd")).has("Damage of $10,000 or more")
  expect tab.texts(css("dialog tbody tr")).has("Union rep An employee was hurt 6 hours")
  expect not tab.has_text(css("dialog"), "This policy is made up.")
}

test "the sheet can show every row of a long policy, and a recipient who has none" {
  duties = List.filled(30, Duty { condition: :every_incident, hours: 4 })
  tab = open_report_under(sample_but(terms => terms.recipients = [
    recipient("Owner", duties),
    recipient("Bank", []),
  ]))
  tab.click("Company policy")
  expect tab.texts(css(".names")) == ["Has no rows, so is never told: Bank"]
  shown = tab.count(css("tbody tr"))
  tab.click("Next page")
  expect shown + tab.count(css("tbody tr")) == 30
}

test "the page says so if the policy in force can't be read" {
  tab = open_tab("/")
  expect not tab.is_visible(role(:alert))
  tab.store(:unsent, "policy", `{"terms":`)
  tab.reload()
  expect tab.has_text(role(:alert), "couldn't be read, so new reports take the sample")
}

fn load(tab: BrowserTab, contents: Str) {
  tab.add_file("chosen.json", "application/json", contents.bytes)
  tab.type(css("input[type=file]"), "chosen.json")
}

test "a policy goes to another browser in a file, which has nothing from any report" {
  office = open_example()
  save_acme(office)
  open_policy(office)
  office.click("Download")
  [file] = office.downloads() else panic("expected one download")
  expect file.text() == file_text(acme())

  tab = open_tab("/", browser: "phone")
  open_policy(tab)
  load(tab, file.text())
  expect tab.texts(css("dialog h2")) == ["Acme"]
  expect tab.texts(css("tbody tr")).has("Union rep An employee was hurt 6 hours")
  tab.click("Cancel")
  expect tab.texts(css("dialog h2")) == ["Sample company policy"] and stored_policy(tab) is none
  load(tab, file.text())
  tab.click("Save policy")
  expect tab.texts(css("dialog h2, .saved")) == ["Acme", "Saved Mar 1, 2027, 9:00 AM"]
  tab.reload()
  expect_acme_answers(tab)
}

test "a file that's damaged, isn't a policy or breaks a rule is refused, and changes nothing" {
  tab = open_report_under(acme())
  _ = lines_of(tab, "Full record")
  tab.click("Download")
  open_policy(tab)
  good = file_text(acme())
  damaged = "It's damaged, or isn't a policy. Choose a file that was downloaded from this sheet."
  for (contents, problem) in [
    ("", damaged),
    (
      good.replace(`"hours": 6`, `"hours": 0`),
      "Union rep, row 1: the hours must be a whole number from 1 to 8,760.",
    ),
    (tab.downloads()[0].text(), damaged),
    (good.first_bytes(good.size / 2), damaged),
  ] {
    load(tab, contents)
    expect tab.texts(css("[role=alert] li")) == [problem] and not tab.is_visible("Save policy")
    expect stored_policy(tab) == acme()
  }
}

test "saving, loading or putting back a policy changes no report, even one that's open" {
  tab = open_report_under(sample_but(terms => terms.name = "First"))
  tab.click("Fire or explosion")
  key = "reports/{tab.address().cut('=').1 else ""}"
  (stored, record) = (tab.stored_file(key), lines_of(tab, "Full record"))
  expect stored is not none
  match each(0..3) {
    0 => save_acme(tab)
    1 => put_sample_back(tab)
    else => {
      open_policy(tab)
      load(tab, file_text(acme()))
      tab.click("Save policy")
      tab.click("Close")
    }
  }

  expect stored_policy(tab)?.terms.name != "First" and lines_of(tab, "Full record") == record
  tab.reload()
  expect tab.stored_file(key) == stored and lines_of(tab, "Full record") == record
}
