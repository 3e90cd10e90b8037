import test_tabs { css, open_tab }
import ./helpers {
  float_setting, lab_book, left_of, load, marks, open_preparation, select, selected, settings,
  total, warnings, wash_setting,
}

with test_tabs

test "the short spin settles the pollen and leaves the clay" {
  tab = open_tab("/")
  load(tab, "Short spin, to pour off clay")
  expect tab.texts(css("#speed, #time")) == ["700 rpm", "53 s"]
  expect tab.texts(css(".outcome")) == ["Settled", "Settled", "Settled", "Settled", "5% settled"]
}

test "a whole preparation keeps all the pollen, and outlasts a reload" {
  tab = open_preparation()
  for _ in 0..2 {
    expect settings(tab) == [wash_setting, "700 rpm for 53 s", float_setting, wash_setting]
    expect tab.texts(css(".step-repeats")) == ["twice", "3 times", "once", "twice"]
    expect (selected(tab), total(tab), warnings(tab)) == (["1"], "18 min 36 s", [])
    for pollen in 1..=3 {
      expect left_of(tab, pollen) == ["100%", "100%", "100%", "100%"]
    }

    expect left_of(tab, 4) == ["100%", "100%", "none", "none"]
    expect left_of(tab, 5) == ["100%", "under 1%", "under 1%", "under 1%"]
    tab.reload()
  }

  tab.type("Sample tubes", "13")
  expect total(tab) == "37 min 12 s"
}

test "a short spin that's too slow pours the chestnut away" {
  tab = open_preparation()
  select(tab, 2)
  expect tab.is_visible("Loaded “A whole preparation”.")
  tab.type("Method speed", "500")
  expect settings(tab) == [wash_setting, "450 rpm for 57 s", float_setting, wash_setting]
  expect not tab.is_visible("Undo") and left_of(tab, 3)[3] == "43%"
  expect warnings(tab) == [
    "Chestnut pollen is wanted, but 43% is left at the end. The largest loss is in step 2 (Short spin, to pour off clay).",
  ]

  tab.type("Repeats", "1")
  expect (left_of(tab, 3)[3], left_of(tab, 5)[1], total(tab)) == ("75%", "2%", "16 min 54 s")
}

test "each step has its own liquid's limit and dummy" {
  tab = open_preparation()
  tab.type("Top speed", "3000")
  tab.type("Method speed", "3200")
  tab.type("Sample tubes", "11")
  expect [settings(tab)[0], settings(tab)[2]]
    == ["2,900 rpm for 2 min 47 s", "2,350 rpm for 6 min 11 s"]
  expect marks(tab) == ["", "", "Held to your rotor's limit", ""]
  expect tab.texts(css(".tube-label.dummy")) == ["H₂O"]

  lines = lab_book(tab)
  select(tab, 3)
  expect tab.texts(css(".tube-label.dummy")) == ["Liq"] and lab_book(tab) == lines
  expect tab.has_text(css(".held-back"), "the limit is 2,384 rpm")

  rests = lines.filter_map(
    it => it.strip_prefix("Rotor's limit with this liquid: ").map(rest => "{rest}")
  )
  expect rests == ["3,000 rpm", "3,000 rpm", "2,384 rpm, which held the speed back", "3,000 rpm"]
  expect lines.filter(it => it.starts_with("Dummies: ")).map(it => it.contains("water"))
    == [true, true, false, true]
  expect lines.count(it => it.contains("dummy in hole 12")) == 1
}

test "a mistake in one step hides only what depends on it" {
  tab = open_preparation()
  select(tab, 3)
  tab.type("Method time", "")
  select(tab, 1)
  expect settings(tab) == [wash_setting, "700 rpm for 53 s", "– for –", wash_setting]
  expect marks(tab) == ["", "", "Check: Method time", ""]
  expect left_of(tab, 1) == ["100%", "100%", "–", "–"]
  expect total(tab) is none and tab.is_disabled("Copy for the lab book")

  select(tab, 3)
  tab.type("Method time", "5")
  tab.type("Repeats", "11")
  expect settings(tab)[2] == float_setting and marks(tab) == ["", "", "Check: Repeats", ""]
  expect left_of(tab, 1) == ["100%", "100%", "–", "–"]
  expect total(tab) is none and tab.is_disabled("Copy for the lab book")
}
