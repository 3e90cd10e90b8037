import test_tabs { BrowserTab, css, open_tab }
import ./helpers { figures, lab_book, left_of, load, marks, select, settings, total, warnings }

with test_tabs

const label = "Time is set in steps of"
const fitted_to_minutes = "Fitted to your timer's steps of 1 min, at the slowest speed that clears the same grains in that time."

fn open_with_timer(steps: Str) -> BrowserTab {
  tab = open_tab("/")
  tab.type(label, steps)
  tab
}

test "a timer in minutes gets a fitted spin everywhere, until it's put back to 1 s" {
  tab = open_tab("/")
  expect tab.value(label) == "seconds" and settings(tab) == ["2,700 rpm for 4 min 41 s"]
  (screen, record) = (tab.texts(css(".workspace")), lab_book(tab))

  tab.type(label, "1 min")
  for _ in 0..2 {
    expect figures(tab) == ["2,650 rpm", "5 min", "1,335 × g"]
    expect (settings(tab), total(tab)) == (["2,650 rpm for 5 min"], "5 min")
    expect tab.texts(css("#own-tube .setting, #clock")) == ["5 min of 5 min", "2,650 rpm"]
    expect tab.texts(css(".readout .note"))[1..3]
      == ["The method's 1,409 × g takes 2,722 rpm in your rotor.", fitted_to_minutes]
    expect lab_book(tab)[2..6] == [
      "Method: 3,000 rpm for 5 min, 1,409 × g, liquid 65 to 140 mm from the axis",
      "Our spin: 2,650 rpm for 5 min, 1,335 × g, liquid 95 to 170 mm from the axis",
      "Rotor's limit with this liquid: 3,496 rpm",
      fitted_to_minutes,
    ]
    tab.reload()
  }

  tab.type(label, "1 s")
  expect (tab.texts(css(".workspace")), lab_book(tab)) == (screen, record)
}

test "a shorter time takes a faster speed, and a finer dial overshoots by less" {
  tab = open_with_timer("30 s")
  expect figures(tab) == ["2,800 rpm", "4 min 30 s", "1,490 × g"]
  expect (tab.texts(css(".outcome"))[4], left_of(tab, 5)) == ("76% settled", ["23%"])
  tab.type("Speed is set in steps of", "10 rpm")
  expect (settings(tab), left_of(tab, 5)) == (["2,760 rpm for 4 min 30 s"], ["25%"])
}

test "every step of a whole preparation is fitted" {
  tab = open_with_timer("1 min")
  load(tab, "A whole preparation")
  wash = "2,200 rpm for 3 min"
  expect tab.value(label) == "minutes" and total(tab) == "20 min"
  expect settings(tab) == [wash, "700 rpm for 1 min", "2,650 rpm for 5 min", wash]
  expect lab_book(tab).count(line => line == fitted_to_minutes) == 4

  select(tab, 2)
  tab.type("Method speed", "500")
  expect settings(tab)[1] == "450 rpm for 1 min"
  expect warnings(tab) == [
    "Chestnut pollen is wanted, but 49% is left at the end. The largest loss is in step 2 (Short spin, to pour off clay).",
  ]
}

test "in the method's own rotor, a tie takes the longer time, and no time is zero" {
  tab = open_with_timer("1 min")
  tab.type("Your radius to tube bottom", "140")
  tab.type("Your radius to liquid surface", "65")
  expect settings(tab) == ["3,000 rpm for 5 min"]
  tab.type("Method time", "2.5")
  expect settings(tab) == ["2,750 rpm for 3 min"]
  tab.type("Method time", "0.25")
  expect settings(tab) == ["1,500 rpm for 1 min"]
}

test "a setting that's too short for the tubes' limit is passed over, and the page says why" {
  tab = open_with_timer("30 s")
  tab.type("Tubes rated to", "1450")
  note = "Fitted to your timer's steps of 30 s, at the slowest speed that clears the same grains in that time. No setting within your tubes' limit would clear them in 4 min 30 s."
  expect (settings(tab), marks(tab)) == (["2,650 rpm for 5 min"], [""])
  expect tab.is_visible(note) and lab_book(tab).has(note)
}

test "a slow rotor is said to hold a fitted spin back only if it makes it longer" {
  // At 2,350 rpm it takes 6 min 11 s, and 6 min would take 2,386 rpm. The limit is 2,384.
  tab = open_with_timer("1 min")
  tab.type("Top speed", "3000")
  expect (settings(tab), marks(tab)) == (["2,250 rpm for 7 min"], ["Held to your rotor's limit"])
  expect tab.has_text(css("#timer-note"), "within your rotor's limit would clear them in 6 min.")

  tab.type("Method time", "0.25")
  expect (settings(tab), marks(tab)) == (["1,350 rpm for 1 min"], [""])
  expect lab_book(tab)[4..6] == ["Rotor's limit with this liquid: 2,384 rpm", fitted_to_minutes]
}
