import test_tabs { css, open_tab }

test "the policy lists every level and every duty" with test_tabs {
  tab = open_tab("/")
  tab.click("Sample policy")
  expect tab.texts(css("dt")) == ["Critical", "Serious", "Moderate", "Minor", "Near miss"]
  expect tab.texts(css("[data-severity=minor] dd"))
    == ["Anyone hurt", "A vehicle hit something", "Anything damaged"]
  expect tab.count(css("tbody tr")) == 15
  expect tab.texts(css("tbody td"))[9..12] == ["Safety regulator", "Someone died", "8 hours"]
  tab.press("escape")
  expect not tab.is_visible(css("dialog"))
}
