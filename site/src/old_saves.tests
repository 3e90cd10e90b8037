import test_tabs { css }
import ./helpers { bare_save, open_save, total }

with test_tabs

// A release with a single spin wrote this, with "Wash in water" loaded and Lycopodium spores added.
const wash_save = """
  \{"typed": [
    ["method_speed", "2500"], ["method_time", "3"], ["method_bottom", "140"],
    ["method_surface", "65"], ["liquid_density", "0.998"], ["viscosity", "1"],
    ["own_bottom", "170"], ["own_surface", "95"], ["top_speed", "4400"], ["rated_density", "1.2"],
    ["holes", "12"], ["samples", "7"]
  ], "speed_unit": "rpm", "dial": "fifties", "pairs_only": false, "grains": [
    \{"id": 1, "name": "Pine pollen", "diameter": "70", "density": "1.4"},
    \{"id": 2, "name": "Grass pollen", "diameter": "30", "density": "1.4"},
    \{"id": 3, "name": "Chestnut pollen", "diameter": "12", "density": "1.4"},
    \{"id": 4, "name": "Quartz silt", "diameter": "20", "density": "2.65"},
    \{"id": 5, "name": "Clay", "diameter": "1", "density": "2.6"},
    \{"id": 6, "name": "Lycopodium spores", "diameter": "32", "density": "1.4"}
  ], "was_top_speed_typed": false}
  """

test "a save of a single spin opens with every entry as it was" {
  tab = open_save(wash_save)
  expect Field.all.map(field => tab.value(field.label))
    == ["2500", "3", "140", "65", "170", "95", "4400", "1.2", "", "0.998", "1", "12", "7", "1"]
  expect (tab.value("Step name"), tab.value("Keep")) == ("", "pellet")
  expect tab.value("Time is set in steps of") == "seconds"
  expect tab.texts(css("#speed, #time")) == ["2,250 rpm", "2 min 49 s"]
  expect tab.value("Name of grain 6") == "Lycopodium spores"
  expect (tab.value("Diameter of Clay"), tab.value("Density of Clay")) == ("1", "2.6")

  expect tab.texts(css(".step-repeats, .step-keep")) == ["once", "the pellet"]
  names = List.filled_by(6, at => tab.value("Name of grain {at + 1}"))
  expect names.map(name => tab.is_checked("Wanted: {name}"))
    == [true, true, true, false, false, true]
}

test "its choices are kept too, and are still there once it has been saved again" {
  tab = open_save(
    wash_save.replace("rpm", "gravity").replace("fifties", "tens").replace("false", "true")
  )
  tab.type("Sample tubes", "9")
  tab.reload()
  names = ["Method speed", "Method speed unit", "Speed is set in steps of", "Sample tubes"]
  expect names.map(name => tab.value(name)) == ["2500", "gravity", "tens", "9"]
  expect tab.is_checked("Pairs only") and not tab.has_text(css(".readout"), "still the example's")
}

test "it keeps the liquid just if that's denser than 1.4" {
  (density, keep) = each(("1.4", "pellet"), ("1,401", "liquid"), ("", "pellet"), ("19", "pellet"))
  expect open_save(wash_save.replace("0.998", density)).value("Keep") == keep
}

// The last release before the timer wrote this, with "A whole preparation" loaded.
const preparation_save = """
  \{"stet_version": 2, "shared": \{"typed": [
    ["own_bottom", "170"], ["own_surface", "95"], ["top_speed", "4400"], ["rated_density", "1.2"],
    ["holes", "12"], ["samples", "7"], ["method_bottom", "140"], ["method_surface", "65"]
  ], "dial": "fifties", "pairs_only": false, "grains": [
    \{"id": 1, "name": "Pine pollen", "diameter": "70", "density": "1.4", "is_wanted": true},
    \{"id": 2, "name": "Grass pollen", "diameter": "30", "density": "1.4", "is_wanted": true},
    \{"id": 3, "name": "Chestnut pollen", "diameter": "12", "density": "1.4", "is_wanted": true},
    \{"id": 4, "name": "Quartz silt", "diameter": "20", "density": "2.65", "is_wanted": false},
    \{"id": 5, "name": "Clay", "diameter": "1", "density": "2.6", "is_wanted": false}
  ], "was_top_speed_typed": false}, "steps": [
    \{"id": 2, "name": "Wash in water", "typed": [
      ["method_speed", "2500"], ["method_time", "3"], ["repeats", "2"],
      ["liquid_density", "0.998"], ["viscosity", "1"]
    ], "speed_unit": "rpm", "keep": "pellet"},
    \{"id": 3, "name": "Short spin, to pour off clay", "typed": [
      ["method_speed", "750"], ["method_time", "1"], ["repeats", "3"],
      ["liquid_density", "0.998"], ["viscosity", "1"]
    ], "speed_unit": "rpm", "keep": "pellet"},
    \{"id": 4, "name": "Float pollen off the minerals", "typed": [
      ["method_speed", "3000"], ["method_time", "5"], ["repeats", "1"],
      ["liquid_density", "1.9"], ["viscosity", "2.2"]
    ], "speed_unit": "rpm", "keep": "liquid"},
    \{"id": 5, "name": "Wash in water", "typed": [
      ["method_speed", "2500"], ["method_time", "3"], ["repeats", "2"],
      ["liquid_density", "0.998"], ["viscosity", "1"]
    ], "speed_unit": "rpm", "keep": "pellet"}
  ], "last_id": 5}
  """

test "a save from before the timer opens with it at 1 s" {
  tab = open_save(preparation_save)
  expect (tab.value("Time is set in steps of"), total(tab)) == ("seconds", "18 min 36 s")
}

test "a save from before tubes had a rating opens with none" {
  tab = open_save(bare_save.replace("3000", "2500"))
  expect tab.value("Tubes rated to") == "" and tab.texts(css("#speed")) == ["2,250 rpm"]
}
