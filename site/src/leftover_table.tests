import test_tabs { css, open_tab }
import ./helpers { left_of, load }

with test_tabs

test "the liquid has what the pellet hasn't" {
  tab = open_tab("/")
  expect tab.texts(css(".leftovers th"))
    == ["After step", "Pine pollen", "Grass pollen", "Chestnut pollen", "Quartz silt", "Clay"]
  expect tab.texts(css(".share")) == ["100%", "100%", "100%", "none", "25%"]
  tab.type("Keep", "the pellet")
  expect tab.texts(css(".share")) == ["none", "none", "none", "100%", "74%"]
}

test "the shares follow the order of the steps" {
  tab = open_tab("/")
  tab.click("Add a step")
  load(tab, "Wash in water")
  expect (left_of(tab, 4), left_of(tab, 5)) == (["none", "none"], ["25%", "25%"])
  tab.click("Move step 2 up")
  expect (left_of(tab, 4), left_of(tab, 5)) == (["100%", "none"], ["100%", "25%"])
  expect tab.texts(css(".after strong, .after span")) == ["1", "Wash in water", "2", ""]
}

test "a mistaken grain hides only its own shares, and no grains leave a hint" {
  tab = open_tab("/")
  tab.type("Diameter of Grass pollen", "")
  tab.type("Holes in the rotor", "")
  expect tab.texts(css(".share")) == ["100%", "–", "100%", "none", "25%"]
  for name in ["Pine pollen", "Grass pollen", "Chestnut pollen", "Quartz silt", "Clay"] {
    tab.click("Remove {name}")
  }

  expect tab.is_visible("Add a grain to see how much of it is left.")
}
