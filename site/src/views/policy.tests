import test_tabs { css, open_tab, role }
import ../browsing { expect_acme_answers, open_example, open_report_under, put_in_force }
import ../rules/helpers { acme, recipient, sample_but }
import ../rules/policy { Duty }

with test_tabs

test "the policy lists every level and every duty" {
  tab = open_tab("/")
  tab.click("Sample policy")
  expect tab.texts(css("dt")) == ["Critical", "Serious", "Moderate", "Minor", "Near miss"]
  expect tab.texts(css("[data-severity=minor] dd"))
    == ["Anyone hurt", "A vehicle hit something", "Anything damaged"]
  expect tab.count(css("tbody tr")) == 15
  expect tab.texts(css("tbody td"))[9..12] == ["Safety regulator", "Someone died", "8 hours"]
  expect tab.texts(css(".names")) == ["Hears of each death: Site manager, Managing director"]
  tab.press("escape")
  expect not tab.is_visible(css("dialog"))
}

test "a new report takes the policy in force, and the example keeps the sample" {
  tab = open_tab("/")
  put_in_force(tab, acme())
  expect_acme_answers(tab)
}

test "inside a report the sheet shows that report's policy, and elsewhere the one in force" {
  tab = open_example()
  put_in_force(tab, acme())
  tab.click("Sample policy")
  expect tab.texts(css("dialog h2")) == ["Sample company policy"]
  expect tab.has_text(css("dialog"), "This policy is made up.")
  tab.click("Close")
  tab.click("All reports")
  tab.click("Company policy")
  expect tab.texts(css("dialog h2, .saved")) == ["Acme", "Saved Jan 2, 2027, 10:00 AM"]
  expect tab.texts(css("[data-severity=serious] dd")).has("Damage of $10,000 or more")
  expect tab.texts(css("dialog tbody tr")).has("Union rep An employee was hurt 6 hours")
  expect not tab.has_text(css("dialog"), "This policy is made up.")
}

test "the sheet can show every row of a long policy, and a recipient who has none" {
  duties = List.filled(30, Duty { condition: :every_incident, hours: 4 })
  tab = open_report_under(sample_but(terms => terms.recipients = [
    recipient("Owner", duties),
    recipient("Bank", []),
  ]))
  tab.click("Company policy")
  expect tab.texts(css(".names")) == ["Has no rows, so is never told: Bank"]
  shown = tab.count(css("tbody tr"))
  tab.click("Next page")
  expect shown + tab.count(css("tbody tr")) == 30
}

test "the page says so if the policy in force can't be read" {
  tab = open_tab("/")
  expect not tab.is_visible(role(:alert))
  tab.store(:unsent, "policy", `{"terms":`)
  tab.reload()
  expect tab.has_text(role(:alert), "couldn't be read, so new reports take the sample")
}
