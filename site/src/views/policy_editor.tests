import test_tabs { BrowserTab, css, open_tab, role }
import ../browsing {
  edit_policy, expect_acme_answers, open_policy, put_in_force, put_sample_back, row_field,
  save_acme, stored_policy,
}
import ../rules/helpers { acme }
import ../rules/policy { Duty, Recipient }
import ../rules/sample { sample }

with test_tabs

fn open_editor() -> BrowserTab {
  tab = open_tab("/")
  edit_policy(tab)
  tab
}

test "a policy that's saved outlasts a reload, until the sample is put back" {
  set_time_limit(2m)
  tab = open_tab("/")
  save_acme(tab)
  tab.reload()
  expect stored_policy(tab)?.terms == acme().terms
  open_policy(tab)
  expect tab.texts(css("dialog h2, .saved")) == ["Acme", "Saved Mar 1, 2027, 9:00 AM"]
  tab.click("Put the sample back")
  tab.click("Cancel")
  tab.click("Close")
  expect_acme_answers(tab)
  put_sample_back(tab)
  expect stored_policy(tab) == sample()
}

test "a policy that breaks a rule is refused, with what to mend" {
  set_time_limit(2m)
  hours = row_field("Insurer, row 1", 4)
  bad_hours = "Insurer, row 1: the hours must be a whole number from 1 to 8,760."
  (field, typed, problem) = each(
    (
      "Time off work",
      "Minor",
      "“Time off work” can't be less severe than “Medical treatment”, which is Moderate.",
    ),
    ("Died", "Serious", "“Died” must be Critical."),
    ("First aid only", "Near miss", "“First aid only” is an injury, so it can't be a Near miss."),
    (
      "Serious from",
      "$2,500",
      "The damage total for Serious must be an amount above the one for Moderate.",
    ),
    (
      "Serious from this many people hurt",
      "1",
      "The number of people hurt must be a whole number, 2 or more.",
    ),
    (hours, "0", bad_hours),
    (hours, "1.5", bad_hours),
    (hours, "8,761", bad_hours),
    (
      row_field("Insurer, row 3", 2),
      "30k",
      "Insurer, row 3: enter an amount of 0 or more, such as 30,000.",
    ),
    ("Recipient 10", " insurer", "Two recipients are named “Insurer”. Rename or remove one."),
    ("Recipient 10", "", "Recipient 10 needs a name."),
    ("Policy name", " ", "Give the policy a name."),
  )
  tab = open_editor()
  if field == "Died" { tab.type("Permanent injury", "Serious") }
  tab.type(field, typed)
  tab.click("Save policy")
  expect tab.texts(css("[role=alert] li")) == [problem]
  expect stored_policy(tab) is none
}

test "a refusal goes once it's mended, and hours of 1 and 8,760 are accepted" {
  tab = open_editor()
  tab.type(row_field("Insurer, row 1", 4), "0")
  expect not tab.is_visible(role(:alert))
  tab.click("Save policy")
  expect tab.is_visible(role(:alert))
  tab.type(row_field("Insurer, row 1", 4), "1")
  expect not tab.is_visible(role(:alert))
  tab.type(row_field("Insurer, row 2", 4), "8,760")
  tab.click("Save policy")
  expect tab.texts(css("tbody tr")).filter(row => row.starts_with("Insurer")) == [
    "Insurer A visitor was hurt 1 hour",
    "Insurer Damage of $2,500 or more 5 days",
    "Insurer Time off work or worse 365 days",
  ]
}

test "recipients and their rows can be added, renamed, marked and removed" {
  tab = open_editor()
  tab.click("Remove Site manager")
  tab.click("Remove Insurer, row 1")
  tab.type(row_field("Insurer, row 2", 2), "99.50")
  tab.click("Add a row for Insurer")
  tab.type(css("select:focus"), "A hazard")
  tab.type(row_field("Insurer, row 3", 2), "Fire or explosion")
  tab.type(row_field("Insurer, row 3", 3), "5")
  tab.click(css("[aria-label=Insurer] [type=checkbox]"))
  tab.type("Recipient 7", "Broker")
  tab.type("A vehicle hit something", "Critical")
  tab.click("Save policy")

  var wanted = sample().terms
  wanted.hazards.vehicle = :critical
  _ = wanted.recipients.remove(0)
  wanted.recipients[6] = Recipient {
    name: "Broker",
    hears_of_each_death: true,
    duties: [
      Duty { condition: :outcome(:time_off, none), hours: 72 },
      Duty { condition: :damage(99.50), hours: 120 },
      Duty { condition: :hazard(:fire), hours: 5 },
    ],
  }

  expect stored_policy(tab)?.terms == wanted
}

test "nothing takes effect until it's saved, and closing the sheet asks before it discards" {
  tab = open_editor()
  tab.type("Policy name", "Acme")
  tab.click("Cancel")
  tab.click("Edit")
  expect tab.value("Policy name") == "Sample company policy"
  tab.type("Policy name", "Acme")
  tab.press("escape")
  tab.click("Keep editing")
  expect tab.value("Policy name") == "Acme"
  tab.click("Close")
  tab.click("Discard")
  expect not tab.is_visible(css("dialog")) and stored_policy(tab) is none
}

test "another tab's save leaves a half-written policy alone, and the later save wins" {
  (first, second) = (open_editor(), open_editor())
  first.type("Policy name", "North")
  second.type("Policy name", "South")
  first.click("Save policy")
  expect second.value("Policy name") == "South"
  second.click("Save policy")
  for tab in [first, second] { expect tab.texts(css("dialog h2")) == ["South"] }
}

test "the sheet says so if the browser can't store the policy" {
  tab = open_editor()
  tab.set_storage_full(true)
  tab.type("Policy name", "Acme")
  tab.click("Save policy")
  expect tab.has_text(css("dialog .entry"), "couldn't store the policy in force")
}

test "the form fits a phone, with its buttons and its refusal in sight" {
  tab = open_tab("/")
  tab.resize(360, 740)
  edit_policy(tab)
  tab.type("Policy name", "")
  tab.type("Recipient 1", "W".repeat(80))
  tab.type(row_field("{"W".repeat(80)}, row 1", 3), "0")
  tab.click("Save policy")
  expect not tab.overflows_horizontally(css("html, dialog, [role=alert]"))
  for box in tab.bounding_boxes(css("dialog footer > *")) {
    expect box.x >= 0.0
      and box.x + box.width <= 360.0
      and box.y >= 0.0
      and box.y + box.height <= 740.0
  }
}

test "random use never breaks the form" {
  set_time_limit(5m)
  open_editor().run_random_steps(40)
}
