import test_tabs { css, open_tab }

import ../playing { charted, count_hedges, let_days_pass, sky, toggle }

with test_tabs

test "the hedges have to suit every rumor" {
  tab = open_tab("/?island=11")
  expect tab.texts(css(".evenings span")).join("") == "–4–432–3"
  expect tab.texts(css(".wish")) == ["never", "4", "never", "4"]
  toggle(tab, "Ada from Bo")
  toggle(tab, "Cy from Bo")
  let_days_pass(tab)
  expect tab.texts(css(".rumors .right")) == ["Rumor 1"]
  expect tab.texts(css(".rumors .wrong")) == ["Rumor 2"]
  expect tab.is_visible("In rumor 2, Ada never rang, but should ring on evening 3.")

  tab.click("Ask Ada why")
  expect tab.is_visible("What Ada believes") and sky(tab) == "Evening 3"
  expect charted(tab, "wanted") == "32-3" and charted(tab, "heard") == "-3-4"

  toggle(tab, "Ada from Bo")
  toggle(tab, "Ada from Dot")
  expect tab.texts(css(".wish")) == ["3", "2", "never", "3"]
  let_days_pass(tab)
  expect tab.is_visible("Right on schedule!")
}

test "choosing a rumor changes the eyes on the map and in the chart, and ends a daydream" {
  tab = open_tab("/?island=13")
  expect tab.texts(css("[role=tab]:first-of-type .eyes-blue")) == ["C"]
  expect tab.texts(css("[role=tab]:last-of-type .eyes-blue")) == ["B", "D"]
  tab.press_in("Ada, brown eyes", "enter")
  tab.click("Suppose that only Ada and Cy have blue eyes")
  tab.click(css(".rumors [role=tab]:last-of-type"))
  expect tab.texts(css("#map .name.blue")) == ["Bo", "Dot"]
  expect tab.texts(css(".chart .eyes-blue")) == ["Bo", "Dot"]
}

test "Undo stays with the rumor that's being looked at" {
  tab = open_tab("/?island=13")
  toggle(tab, "Dot from Cy")
  tab.click(css(".rumors [role=tab]:last-of-type"))
  tab.click("Undo")
  expect count_hedges(tab) == 0 and tab.texts(css("#map .name.blue")) == ["Bo", "Dot"]
}
