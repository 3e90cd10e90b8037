import test_tabs { css, open_tab }
import ./helpers { step_choices }

with test_tabs

test "choosing a liquid fills in its figures, and typing makes them your own" {
  tab = open_tab("/")
  expect tab.value("Liquid") == "light_tungstate"
  tab.type("Liquid", "Ethanol")
  expect (tab.value("Liquid density"), tab.value("Viscosity")) == ("0.789", "1.2")
  expect not tab.texts(css(".outcome")).has("Floating")
  tab.type("Liquid density", "0.8")
  expect tab.value("Liquid") == ""
}

test "a phone keeps the answer in sight beside the entries" {
  tab = open_tab("/")
  tab.resize(390, 700)
  expect tab.texts(css(".glance")) == ["2,700 rpm for 4 min 41 s"]
  tab.type("Method time", "")
  expect tab.texts(css(".glance")) == ["Check the marked entries"]
}

test "a step's name, repeats and what it keeps are saved" {
  tab = open_tab("/")
  expect step_choices(tab) == ["", "1", "liquid"]
  tab.type("Step name", "Acetolysis")
  tab.type("Repeats", "11")
  expect tab.texts(css("#problem-repeats")) == ["Enter a whole number from 1 to 10."]
  tab.type("Repeats", "10")
  tab.type("Keep", "the pellet")
  tab.reload()
  expect step_choices(tab) == ["Acetolysis", "10", "pellet"]
}
