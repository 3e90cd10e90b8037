import test_tabs { BrowserTab, css, open_tab }
import ./helpers { lab_book }

with test_tabs

fn outcomes(tab: BrowserTab) -> List<Text> { tab.texts(css(".outcome")) }

test "in a heavy liquid the pollen floats and the minerals sink" {
  tab = open_tab("/")
  expect outcomes(tab) == ["Floating", "Floating", "Floating", "Settled", "74% settled"]
  expect tab.texts(css(".time")) == ["under 1 s", "under 1 s", "4.1 s", "under 1 s", "6 min 52 s"]
  expect tab.texts(css(".smallest")) == ["1.5 µm", "1.5 µm", "1.5 µm", "1.2 µm", "1.3 µm"]
}

test "a grain's outcome follows its size and density" {
  tab = open_tab("/")
  tab.type("Diameter of Clay", "2")
  expect outcomes(tab)[4] == "Settled" and tab.texts(css(".time"))[4] == "1 min 43 s"
  tab.type("Density of Clay", "1,900")
  expect outcomes(tab)[4] == "Stays suspended" and tab.texts(css(".time"))[4] == "never"
  tab.type("Density of Clay", "1.4")
  tab.type("Diameter of Clay", "0.5")
  expect outcomes(tab)[4] == "9% afloat"

  // Four times the viscosity takes twice the diameter.
  tab.type("Viscosity", "8.8")
  expect tab.texts(css(".smallest"))[4] == "2.9 µm"
}

test "each of the five fates has its own words, arrow, color and layer" {
  tab = open_tab("/")
  tab.type("Density of Pine pollen", "1.9")
  tab.type("Diameter of Grass pollen", "0.5")
  expect outcomes(tab) == ["Stays suspended", "9% afloat", "Floating", "Settled", "74% settled"]

  badges = List.filled_by(5, at => "tr:nth-child({at + 1}) .outcome")
  expect badges.map(badge => tab.attribute(css(badge), "class") else "")
    == ["outcome", "outcome up", "outcome up cleared", "outcome down cleared", "outcome down"]

  // These draw an equals sign, an arrow up, one up to a line, one down to a line, and one down.
  expect badges.map(badge => tab.attribute(css("{badge} path"), "d") else "") == [
    "M5 9 19 9M5 15 19 15",
    "M5 12l7-7 7 7M12 19V5",
    "M5 3h14M18 13l-6-6-6 6M12 7v14",
    "M12 17V3M6 11l6 6 6-6M19 21H5",
    "M12 5v14M19 12l-7 7-7-7",
  ]

  expect tab.texts(css(".panel dt, .panel dd .kind")) == [
    "All floating", "Chestnut pollen",
    "Not cleared", "Pine pollen", "Grass pollen", "Clay",
    "All in the pellet", "Quartz silt",
  ]

  expect lab_book(tab)[7..9] == [
    "Pine pollen (70 µm, 1.9 g/cm³): Stays suspended. Time to clear: never.",
    "Grass pollen (0.5 µm, 1.4 g/cm³): 9% afloat. Time to clear: 38 min 27 s.",
  ]
}

test "a half-filled row has no outcome, and leaves the others theirs" {
  tab = open_tab("/")
  tab.type("Diameter of Quartz silt", "")
  expect tab.is_visible("Enter a number from 0.01 to 2000.")
  expect outcomes(tab) == ["Floating", "Floating", "Floating", "74% settled"]
  tab.type("Liquid density", "")
  expect outcomes(tab).is_empty()
}

test "a grain can be added, named, removed and put back" {
  tab = open_tab("/")
  tab.click("Add a grain")
  expect tab.is_focused("Name of grain 6")
  tab.type("Name of grain 6", "Oak")
  tab.click("Remove Quartz silt")
  expect not outcomes(tab).has("Settled")

  // Pyrite takes the silt's color meanwhile, so the silt comes back in another.
  tab.click("Add Pyrite")
  tab.click("Undo")
  tab.reload()
  expect [4, 6, 7].map(id => tab.value("Name of grain {id}")) == ["Pyrite", "Oak", "Quartz silt"]
  expect outcomes(tab)[3..5] == ["Settled", "74% settled"]
}

test "the list can be emptied, and filled" {
  tab = open_tab("/")
  for name in ["Pine pollen", "Grass pollen", "Chestnut pollen", "Quartz silt", "Clay"] {
    tab.click("Remove {name}")
  }

  expect tab.is_visible("Add a grain to see where it goes.")
  for _ in 0..10 { tab.click("Add a grain") }
  expect outcomes(tab).size == 10 and tab.is_disabled("Add a grain")
}

test "two tabs can change the list by turns, and each grain keeps its own outcome" {
  (tab, other) = (open_tab("/"), open_tab("/"))
  tab.click("Remove Pine pollen")
  other.click("Add Pyrite")
  tab.click("Undo")
  other.type("Density of Pyrite", "1.9")
  tab.type("Density of Grass pollen", "3")
  expect outcomes(tab)
    == ["Floating", "Settled", "Floating", "Settled", "74% settled", "Stays suspended"]
  expect outcomes(other) == outcomes(tab)
}

test "a grain that hasn't cleared isn't said to need just the time that it had" {
  tab = open_tab("/")
  tab.type("Method time", "60")
  tab.type("Your radius to tube bottom", "140")
  tab.type("Your radius to liquid surface", "65")
  tab.type("Diameter of Clay", "0.343")
  expect (tab.texts(css("#time"))[0], outcomes(tab)[4]) == ("1 h", "97% settled")
  expect tab.texts(css(".time"))[4] == "1.1 h"
}
