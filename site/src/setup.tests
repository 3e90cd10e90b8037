import test_tabs { BrowserTab, css, open_tab, wait }
import ./helpers { load }

with test_tabs

test "choosing a liquid fills in its figures, and typing makes them your own" {
  tab = open_tab("/")
  expect tab.value("Liquid") == "light_tungstate"
  tab.type("Liquid", "Ethanol")
  expect (tab.value("Liquid density"), tab.value("Viscosity")) == ("0.789", "1.2")
  expect not tab.texts(css(".outcome")).has("Floating")
  tab.type("Liquid density", "0.8")
  expect tab.value("Liquid") == ""
}

test "the short spin settles the pollen and leaves the clay" {
  tab = open_tab("/")
  load(tab, "Short spin, to pour off clay")
  expect tab.texts(css("#speed, #time")) == ["700 rpm", "53 s"]
  expect tab.texts(css(".outcome")) == ["Settled", "Settled", "Settled", "Settled", "5% settled"]
}

test "an example leaves your centrifuge alone, and Undo brings back your method" {
  tab = open_tab("/")
  tab.type("Top speed", "5000")
  tab.type("Method speed", "1234")
  tab.type("Method speed unit", "× g")
  load(tab, "Wash in water")
  expect tab.texts(css("#speed, #time")) == ["2,250 rpm", "2 min 49 s"]

  tab.type("Sample tubes", "9")
  tab.click("Undo")
  names = ["Method speed", "Method speed unit", "Liquid density", "Top speed", "Sample tubes"]
  expect names.map(name => tab.value(name)) == ["1234", "gravity", "1.9", "5000", "9"]
}

test "a phone keeps the answer in sight beside the entries" {
  tab = open_tab("/")
  tab.resize(390, 700)
  expect tab.texts(css(".glance")) == ["2,700 rpm for 4 min 41 s"]
  tab.type("Method time", "")
  expect tab.texts(css(".glance")) == ["Check the marked entries"]
}

test "Undo leaves what has been typed since, in another tab too" {
  (tab, other) = (open_tab("/"), open_tab("/"))
  load(tab, "Wash in water")
  other.type("Liquid density", "2.35")
  tab.click("Undo")
  expect (other.value("Liquid density"), other.value("Method speed")) == ("2.35", "3000")
}

test "Undo brings back your method after two examples, even if the oldest is pressed first" {
  tab = open_tab("/")
  tab.type("Method speed", "1234")
  for example in ["Wash in water", "Short spin, to pour off clay"] { load(tab, example) }

  while tab.count(css(".toast")) > 0 { tab.click(css(".toast:last-child button", text: "Undo")) }
  expect tab.value("Method speed") == "1234"
}

test "Undo doesn't put an old speed with a unit that was chosen since" {
  tab = open_tab("/")
  load(tab, "Wash in water")
  tab.type("Method speed unit", "× g")
  tab.click("Undo")
  names = ["Method speed", "Method speed unit", "Method time"]
  expect names.map(name => tab.value(name)) == ["2500", "gravity", "5"]
}

test "an example that was kept is what the next one's Undo goes back to" {
  tab = open_tab("/")
  load(tab, "Wash in water")
  tab.click("Dismiss")
  load(tab, "Short spin, to pour off clay")
  tab.click("Undo")
  expect tab.value("Method speed") == "2500"
}

test "Undo brings back a measured liquid that the list replaced" {
  tab = open_tab("/")
  tab.type("Liquid", "Glycerol, 50%")
  expect not tab.is_visible("Undo")

  // The arrow keys choose each liquid that they pass.
  tab.type("Liquid density", "2.35")
  tab.type("Liquid", "Water")
  tab.type("Liquid", "Ethanol")
  tab.click("Undo")
  expect (tab.value("Liquid density"), tab.value("Viscosity")) == ("2.35", "6")
}

test "Undo is still offered five minutes after an example or a listed liquid" {
  tab = open_tab("/")
  tab.type("Method speed", "3200")
  load(tab, "Wash in water")
  wait(5m)
  tab.click("Undo")
  names = ["Method speed", "Method speed unit", "Method time", "Liquid"]
  expect names.map(name => tab.value(name)) == ["3200", "rpm", "5", "light_tungstate"]
  expect not tab.is_visible("Undo")

  tab.type("Liquid density", "2.35")
  tab.type("Liquid", "Water")
  wait(5m)
  tab.click("Undo")
  expect tab.value("Liquid density") == "2.35"
}

test "an example's Undo outlasts other notices and a removed grain's, but not a reload" {
  tab = open_tab("/")
  load(tab, "Wash in water")
  for _ in 0..4 { tab.click("Copy for the lab book") }
  tab.click("Remove Clay")
  tab.hover(css("h1"))
  wait(9s)
  expect tab.is_visible("Removed Clay.")
  wait(2s)
  expect tab.count(css(".toast")) == 1 and tab.is_visible("Loaded “Wash in water”.")
  tab.reload()
  expect tab.count(css(".toast")) == 0
}

test "on a phone, the offer of Undo doesn't cover the answer" {
  tab = open_tab("/")
  tab.resize(390, 700)
  load(tab, "Wash in water")
  wait(1s)
  (offer, answer) = (tab.bounding_box(css(".toast")), tab.bounding_box(css(".glance")))
  expect offer.y + offer.height <= answer.y
}

fn step_choices(tab: BrowserTab) -> List<Text> {
  ["Step name", "Repeats", "Keep"].map(name => tab.value(name))
}

test "a step's name, repeats and what it keeps are saved" {
  tab = open_tab("/")
  expect step_choices(tab) == ["", "1", "liquid"]
  tab.type("Step name", "Acetolysis")
  tab.type("Repeats", "11")
  expect tab.texts(css("#problem-repeats")) == ["Enter a whole number from 1 to 10."]
  tab.type("Repeats", "10")
  tab.type("Keep", "the pellet")
  tab.reload()
  expect step_choices(tab) == ["Acetolysis", "10", "pellet"]
}

test "an example names its step, is done once and says what to keep, until it's undone" {
  tab = open_tab("/")
  tab.type("Step name", "Mine")
  tab.type("Repeats", "3")
  for (example, keep) in [
    ("Wash in water", "pellet"),
    ("Float pollen off the minerals", "liquid"),
    ("Short spin, to pour off clay", "pellet"),
  ] {
    load(tab, example)
    expect step_choices(tab) == [example, "1", keep]
  }

  tab.click("Undo")
  expect step_choices(tab) == ["Mine", "3", "liquid"]

  load(tab, "Wash in water")
  tab.type("Step name", "Rinse")
  tab.click("Undo")
  expect step_choices(tab) == ["Rinse", "3", "liquid"]
}
