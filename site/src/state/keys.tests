import test_tabs { css, open_tab }

import ../playing { count_hedges, move_to, sky, toggle }
import ../rules/layout { spot }

with test_tabs

test "the shortcuts undo, redo, play and close" {
  tab = open_tab("/")
  toggle(tab, "Bo from Ada")
  tab.press("ctrl+z")
  expect count_hedges(tab) == 0
  tab.press("ctrl+shift+z")
  expect count_hedges(tab) == 1
  tab.press("p")
  expect sky(tab) == "Evening 1"
  tab.press_in("Ada, blue eyes", "space")
  expect tab.count(css(".notebook")) == 1
  tab.press("escape")
  expect tab.count(css(".notebook")) == 0
}

test "Escape drops a stroke that's half drawn" {
  tab = open_tab("/")
  move_to(tab, spot(3, 0))
  tab.pointer_down()
  move_to(tab, spot(3, 1))
  expect count_hedges(tab) == 1
  tab.press("escape")
  tab.pointer_up()
  expect count_hedges(tab) == 0
}
