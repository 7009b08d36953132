import test_tabs { browser_only, open_tab }

import ./playing { charted, let_days_pass }

with test_tabs

test "the bells sound in a real browser without an error, and muting them is remembered" {
  browser_only()
  tab = open_tab("/")
  let_days_pass(tab)
  expect charted(tab, "heard") == "122" and tab.browser_messages().is_empty()
  tab.click("Mute the bells")
  tab.reload()
  expect tab.attribute("Mute the bells", "aria-pressed") == "true"
}
