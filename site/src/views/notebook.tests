import test_tabs { BrowserTab, css, open_tab, role }

import ../playing { charted, count_hedges, draw, listed, sky, toggle }
import ../rules/layout { spot }

with test_tabs

fn open_ada() -> BrowserTab {
  tab = open_tab("/")
  toggle(tab, "Bo from Ada")
  tab.press_in("Ada, blue eyes", "enter")
  tab
}

test "Ada's possibilities shrink from one day to the next" {
  tab = open_ada()
  expect tab.texts(css(".musing"))
    == ["I can see Cy, but not Bo. My eyes could still be either color."]
  expect listed(tab, ".if-blue .possibility") == ["A", "AB"]
  expect listed(tab, ".if-brown .possibility") == ["B"]
  expect tab.texts(css(".truth .eyes-blue")) == ["A"]
  expect tab.texts(css("#map .name.unseen")) == ["Ada", "Bo"]

  tab.click(role(:tab, "2"))
  expect tab.texts(css(".notebook .count")) == ["2", "0", "1"]
  expect listed(tab, ".discard") == ["B"]
  expect tab.texts(css(".discard small")) == ["Bo would have rung on evening 1, but didn’t."]
  expect tab.is_visible("My eyes must be blue, so I ring tonight!")
  expect tab.texts(css("#map .name.unseen")) == ["Bo"]
  tab.click(role(:tab, "3"))
  expect tab.is_visible("My eyes are blue. I rang on evening 2.")
}

test "Cy learns from Ada's bell, and Bo never does" {
  tab = open_ada()
  tab.click(role(:tab, "Later"))
  tab.press_in("Cy, brown eyes", "enter")
  expect listed(tab, ".if-brown .possibility") == ["A"] and listed(tab, ".discard") == ["AC"]
  expect tab.texts(css(".discard small")) == ["Ada wouldn’t have rung on evening 2, but did."]
  tab.press_in("Bo, brown eyes", "enter")
  expect tab.texts(css(".musing")) == ["I can see everyone else. I’ll never know my color."]
}

test "stepping into a possibility that was ruled out shows the bell that would have rung" {
  tab = open_ada()
  tab.click(role(:tab, "2"))
  tab.click(css(".discard"))
  expect tab.is_visible("What Bo would believe") and sky(tab) == "Evening 1"
  expect tab.texts(css(".islander[aria-label='Bo, blue eyes'] .ringing")) == ["Blue!"]
  expect listed(tab, ".if-blue .possibility") == ["B"]
  expect charted(tab, "heard") == "2??" and tab.count(css(".truth")) == 0

  tab.click("Step out")
  expect tab.is_visible("What Ada believes") and sky(tab) == "Evening 2"
}

test "daydreams nest, and a change to the hedges ends them all" {
  tab = open_ada()
  tab.click("Suppose that only Ada and Bo have blue eyes")
  expect tab.texts(css("#map .name.blue")) == ["Ada", "Bo"]
  tab.press_in("Cy, brown eyes", "enter")
  tab.click("Suppose that everyone has blue eyes")
  expect tab.texts(css(".daydreams li")) == [
    "Ada supposes that only Ada and Bo have blue eyes…",
    "Cy supposes that everyone has blue eyes…",
  ]

  toggle(tab, "Cy from Ada")
  expect tab.count(css(".daydreams")) == 0 and tab.texts(css("#map .name.blue")) == ["Ada"]
}

test "a click on an islander opens their beliefs, and another closes them" {
  tab = open_tab("/")
  draw(tab, [spot(3, 0)])
  expect tab.is_visible("What Ada believes") and count_hedges(tab) == 0
  tab.click("Ada, blue eyes")
  expect not tab.is_visible("What Ada believes")
}

test "a bell on the last possible evening isn't taken for never" {
  tab = open_tab("/?island=10")
  for hides in ["Fay from Bo", "Bo from Eli", "Ada from Fay"] { toggle(tab, hides) }
  tab.press_in("Bo, blue eyes", "enter")
  tab.click(role(:tab, "6"))
  expect charted(tab, "heard") == "????6?" and tab.count(css(".verdict")) == 0
  expect tab.texts(css(".musing strong")) == ["My eyes could still be either color."]

  tab.click(role(:tab, "Later"))
  expect charted(tab, "heard") == "----6-" and tab.is_visible("Right on schedule!")
  expect tab.texts(css(".musing strong")) == ["I’ll never know my color."]
  tab.press_in("Eli, blue eyes", "enter")
  expect tab.texts(css(".musing strong")) == ["My eyes are blue. I rang on evening 6."]
}

test "inside a possibility, an islander speaks of that one's eyes and bells" {
  tab = open_ada()
  tab.click("Suppose that only Bo has blue eyes")
  tab.press_in("Bo, blue eyes", "enter")
  expect tab.texts(css(".musing strong")) == ["My eyes must be blue, so I ring tonight!"]
}

test "someone who sees nobody says so, and lists what they ruled out last at the top" {
  tab = open_ada()
  toggle(tab, "Cy from Ada")
  tab.click(role(:tab, "3"))
  expect tab.texts(css(".musing"))
    == ["I can’t see anyone. My eyes must be blue, so I ring tonight!"]
  expect listed(tab, ".discard") == ["BC", "B", "C"]
}
