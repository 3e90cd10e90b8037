import test_tabs { css, open_tab }
import ./helpers {
  lab_book, line, load, marks, select, selected, settings, step_names, total, warnings,
}

with test_tabs

test "the first page has one step, which is also the total" {
  tab = open_tab("/")
  expect line(tab, 1)
    == ["Unnamed", "Sodium polytungstate, 1.9", "once", "the liquid", "2,700 rpm", "4 min 41 s"]
  expect (marks(tab), selected(tab), total(tab)) == ([""], ["1"], "4 min 41 s")
  expect ["Remove step 1", "Move step 1 up", "Move step 1 down"].all(name => tab.is_disabled(name))
}

test "an added step is a copy of the selected one, and follows it" {
  tab = open_tab("/")
  tab.click("Add a step")
  load(tab, "Wash in water")
  tab.type("Repeats", "3")
  select(tab, 1)
  tab.type("Step name", "Float")
  tab.click("Add a step")
  expect selected(tab) == ["2"] and line(tab, 2) == line(tab, 1)

  tab.type("Method time", "10")
  tab.type("Viscosity", "2.5")
  tab.reload()
  expect line(tab, 2)
    == ["Float", "1.9 g/cm³, 2.5 mPa·s", "once", "the liquid", "2,700 rpm", "9 min 22 s"]
  expect line(tab, 3)
    == ["Wash in water", "Water", "3 times", "the pellet", "2,250 rpm", "2 min 49 s"]
  expect settings(tab)[0] == "2,700 rpm for 4 min 41 s" and total(tab) == "22 min 30 s"
  expect tab.texts(css("#method-title, #selected-step, #time"))
    == ["Step 2 says", "Step 2: Float", "9 min 22 s"]

  tab.type("Sample tubes", "25")
  expect tab.texts(css(".total")) == ["Total spinning: 1 h 7 min 30 s, for 3 runs"]
}

test "the entries and answers are the selected step's, and each tab selects its own" {
  (tab, other) = (open_tab("/"), open_tab("/"))
  tab.click("Add a step")
  load(tab, "Wash in water")
  answers = css("#speed, #own-tube .setting, tr:first-child .outcome")
  expect tab.texts(answers) == ["2,250 rpm", "2,250 rpm", "Settled"]
  expect other.texts(answers) == ["2,700 rpm", "2,700 rpm", "Floating"]

  other.type("Method time", "10")
  tab.type("Method time", "6")
  expect settings(tab) == ["2,700 rpm for 9 min 22 s", "2,250 rpm for 5 min 38 s"]
  expect settings(other) == settings(tab)
  tab.resize(390, 700)
  expect tab.texts(css(".glance")) == ["Step 2: 2,250 rpm for 5 min 38 s"]
}

test "a name is shown without the spaces around it, and spaces alone are no name" {
  tab = open_tab("/")
  tab.type("Keep", "the pellet")
  for (typed, listed, title, place) in [
    ("   ", "Unnamed", "Step 1", "in step 1."),
    (" Rinse ", "Rinse", "Step 1: Rinse", "in step 1 (Rinse)."),
  ] {
    tab.type("Step name", typed)
    expect step_names(tab) == [listed] and lab_book(tab)[0] == title
    expect warnings(tab)[0].ends_with(place)
  }
}

test "a name of only a no-break space is left out of the title, but counts elsewhere" {
  tab = open_tab("/")
  tab.type("Keep", "the pellet")
  tab.type("Step name", "\u{a0}")
  lines = lab_book(tab)
  expect lines[0] == "Step 1" and lines.any(it => it.ends_with("in step 1 (\u{a0})."))
  expect not tab.is_visible("Unnamed")
}

test "a blank bottom marks only the steps that need it" {
  tab = open_tab("/")
  tab.click("Add a step")
  tab.type("Method speed unit", "× g")
  tab.type("Method speed", "1400")
  tab.type("Method radius to tube bottom", "")
  tab.type("Method radius to liquid surface", "")
  expect settings(tab) == ["– for –", "2,700 rpm for 5 min 4 s"] and total(tab) is none
  expect marks(tab) == ["Check: Method radius to tube bottom", ""]
  expect tab.attribute("Method radius to tube bottom", "aria-invalid") == "false"
  select(tab, 1)
  expect tab.attribute("Method radius to tube bottom", "aria-invalid") == "true"

  tab.click("Remove step 1")
  expect (selected(tab), total(tab)) == (["1"], "5 min 4 s")
  tab.click("Undo")
  expect marks(tab) == ["Check: Method radius to tube bottom", ""] and selected(tab) == ["1"]
}

test "a method holds twenty steps, and the longest that can be entered still add up" {
  set_time_limit(120s)
  tab = open_tab("/")
  for (label, text) in [
    ("Method speed", "100000"),
    ("Method time", "600"),
    ("Repeats", "10"),
    ("Method radius to tube bottom", "500"),
    ("Method radius to liquid surface", "499.999"),
    ("Your radius to tube bottom", "500"),
    ("Your radius to liquid surface", "5"),
    ("Top speed", "500"),
    ("Holes in the rotor", "2"),
    ("Sample tubes", "240"),
  ] {
    tab.type(label, text)
  }

  for _ in 1..20 { tab.click("Add a step") }
  expect settings(tab).size == 20 and tab.is_disabled("Add a step")

  // 10 h × (100,000 ÷ 350)² × ln(100) ÷ ln(500 ÷ 499.999) × 10 × 20 × 120 is 4.51118 × 10¹⁶ h.
  [hours, ..] = (total(tab) else "").replace(",", "").split(' ').list() else panic("no total")
  expect hours.size == 17 and hours.starts_with("45111")

  tab.click("Remove step 20")
  tab.click("Add a step")
  tab.click("Undo")
  expect tab.is_visible("The method is full, so “Step 20” can't go back.")
  expect settings(tab).size == 20
}

test "the example's top speed is warned of for as long as any step has a speed" {
  tab = open_tab("/")
  tab.click("Add a step")
  tab.type("Method time", "")
  expect tab.has_text(css(".readout"), "The top speed is still the example's.")
}

test "the list fits a phone, a tablet, a laptop and a printout, with nothing covered" {
  set_time_limit(120s)
  tab = open_tab("/")
  tab.type("Step name", "Hydrofluoric-acid-digestion-of-silicates")
  tab.type("Top speed", "3000")
  tab.click("Add a step")
  tab.type("Method time", "600")
  tab.type("Viscosity", "?")
  parts = ".row-link, .mistakes, .held, td > span, .buttons button"
  for (width, is_printing) in [(340, false), (750, false), (1210, false), (700, true)] {
    tab.resize(width, 800)
    tab.set_printing(is_printing)
    panel = tab.bounding_box(css(".steps"))
    boxes = tab.bounding_boxes(css(".steps :is({parts})"))
    expect boxes.size == if is_printing { 15 } else { 21 }
    for at, box in boxes {
      expect panel.x <= box.x and box.x + box.width <= panel.x + panel.width
      expect boxes[..at].all(other => not other.overlaps(box))
    }
  }
}
