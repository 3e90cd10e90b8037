import test_tabs { css, open_tab }
import ./helpers { lab_book, left_of, load, warnings }

with test_tabs

test "the liquid has what the pellet hasn't" {
  tab = open_tab("/")
  expect tab.texts(css(".leftovers th"))
    == ["After step", "Pine pollen", "Grass pollen", "Chestnut pollen", "Quartz silt", "Clay"]
  expect tab.texts(css(".share")) == ["100%", "100%", "100%", "none", "25%"]
  tab.type("Keep", "the pellet")
  expect tab.texts(css(".share")) == ["none", "none", "none", "100%", "74%"]
}

test "the shares follow the order of the steps" {
  tab = open_tab("/")
  tab.click("Add a step")
  load(tab, "Wash in water")
  expect (left_of(tab, 4), left_of(tab, 5)) == (["none", "none"], ["25%", "25%"])
  tab.click("Move step 2 up")
  expect (left_of(tab, 4), left_of(tab, 5)) == (["100%", "none"], ["100%", "25%"])
  expect tab.texts(css(".after strong, .after span")) == ["1", "Wash in water", "2", ""]
}

test "a mistaken grain hides only its own shares, and no grains leave a hint" {
  tab = open_tab("/")
  tab.type("Diameter of Grass pollen", "")
  tab.type("Holes in the rotor", "")
  expect tab.texts(css(".share")) == ["100%", "–", "100%", "none", "25%"]
  for name in ["Pine pollen", "Grass pollen", "Chestnut pollen", "Quartz silt", "Clay"] {
    tab.click("Remove {name}")
  }

  expect tab.is_visible("Add a grain to see how much of it is left.")
}

test "a wanted grain that's lost is warned of, on the page and in the lab book" {
  tab = open_tab("/")
  expect warnings(tab) == []
  tab.type("Keep", "the pellet")
  expected = ["Pine", "Grass", "Chestnut"].map(
    kind => "{kind} pollen is wanted, but none is left at the end. The largest loss is in step 1."
  )
  expect warnings(tab) == expected

  tab.click("Wanted: Pine pollen")
  tab.reload()
  expect warnings(tab) == expected[1..]
  expect lab_book(tab).filter(line => line.contains("is wanted")) == expected[1..]

  tab.type("Diameter of Grass pollen", "")
  expect warnings(tab) == expected[2..]
  expect tab.texts(css("#unchecked"))
    == ["Not checked for losses until the marked entries are mended: Grass pollen."]
}

test "the warning begins below 95%" {
  tab = open_tab("/")
  tab.click("Wanted: Clay")
  tab.type("Diameter of Clay", "0.237")
  expect (left_of(tab, 5), warnings(tab).size) == (["95%"], 0)
  tab.type("Diameter of Clay", "0.238")
  expect (left_of(tab, 5), warnings(tab).size) == (["94%"], 1)
}

test "the step that's named loses the most of the starting amount, and not of what it was given" {
  tab = open_tab("/")
  tab.click("Wanted: Clay")
  tab.click("Add a step")
  load(tab, "Short spin, to pour off clay")
  expect left_of(tab, 5) == ["25%", "1%"] and tab.texts(css(".costliest")) == ["25%"]
  expect warnings(tab)
    == ["Clay is wanted, but 1% is left at the end. The largest loss is in step 1."]
}

test "only the listed pollens and spores start as wanted" {
  tab = open_tab("/")
  for name in ["Lycopodium spores", "Microcharcoal", "Phytoliths", "Pyrite", "a grain"] {
    tab.click("Add {name}")
  }

  names = List.filled_by(10, at => tab.value("Name of grain {at + 1}"))
  expect names[..9].filter(name => tab.is_checked("Wanted: {name}"))
    == ["Pine pollen", "Grass pollen", "Chestnut pollen", "Lycopodium spores"]
  expect not tab.is_checked("Wanted: Grain 10")
}
