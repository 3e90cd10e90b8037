import test_tabs { BrowserTab, css, open_tab }
import ./helpers { coordinate, grain_names, lab_book, listed_runs }

with test_tabs

fn summary_on(tab: BrowserTab) -> List<Text> { tab.texts(css("#load-summary")) }

// What is drawn in each hole, and where that hole's circle is.
fn drawn_holes(tab: BrowserTab) -> List<(Text, F64, F64)> {
  List.filled_by(tab.count(css(".rotor g")), at => {
    hole = ".rotor g:nth-of-type({at + 1})"
    label = tab.texts(css("{hole} .tube-label")).join("")
    (label, coordinate(tab, "{hole} circle", "cx"), coordinate(tab, "{hole} circle", "cy"))
  })
}

test "seven tubes in twelve holes go as a ring of three and two pairs" {
  tab = open_tab("/")
  expect summary_on(tab) == ["7 samples and no dummies, balanced in 1 run."]
  expect tab.texts(css(".groups li")) == [
    "Ring of 3: S1 in hole 1, S4 in hole 5, S6 in hole 9",
    "Pair: S2 in hole 2, S5 in hole 8",
    "Pair: S3 in hole 4, S7 in hole 10",
  ]

  holes = drawn_holes(tab)
  expect holes.map(hole => hole.0) == ["S1", "S2", "", "S3", "S4", "", "", "S5", "S6", "S7", "", ""]
  expect holes[3] == ("S3", 140.0, 0.0)
  expect tab.texts(css(".rotor g:nth-of-type(4) .hole-number")) == ["4"]
  expect tab.attribute(css(".rotor polygon:not(.pair)"), "points") == "0,-140 121.24,70 -121.24,70"
}

test "a ring is named alike on the page and in the lab book, which needs no grains" {
  tab = open_tab("/")
  tab.type("Holes in the rotor", "15")
  tab.type("Sample tubes", "5")
  for name in grain_names(tab) { tab.click("Remove {name}") }

  ring = "Ring of 5: S1 in hole 1, S2 in hole 4, S3 in hole 7, S4 in hole 10, S5 in hole 13"
  lines = lab_book(tab)
  expect tab.texts(css(".groups li")) == [ring] and listed_runs(lines) == [[ring]]
  expect lines.has("Total spinning: 4 min 41 s") and not lines.has("Left at the end")
}

test "the drawn tubes have their center on the axis, and each sample is drawn once" {
  set_time_limit(120s)
  (hole_count, samples) = each((2, 1), (7, 3), (12, 5), (12, 11), (15, 8), (30, 23), (45, 37))
  tab = open_tab("/")
  tab.type("Holes in the rotor", "{hole_count}")
  tab.type("Sample tubes", "{samples}")

  holes = drawn_holes(tab)
  var x = 0.0, y = 0.0
  for (label, hole_x, hole_y) in holes {
    if not label.is_empty() { (x, y) = (x + hole_x, y + hole_y) }
  }

  expect holes.size == hole_count and x.hypot(y) < 0.1
  for number in 1..=samples { expect holes.count(hole => hole.0 == "S{number}") == 1 }
}

test "pairs only adds a dummy, and says how to fill it" {
  tab = open_tab("/")
  tab.click("Pairs only")
  expect summary_on(tab) == ["7 samples and 1 dummy of the same liquid, balanced in 1 run."]
  expect tab.texts(css(".groups li")).last() == "Pair: S4 in hole 5, dummy in hole 11"
  expect drawn_holes(tab)[10].0 == "Liq"
  expect tab.has_text(css("#weighing"), "Fill each dummy on a balance, with the same liquid.")
  tab.type("Liquid", "Ethanol")
  expect tab.has_text(css("#weighing"), "weighs as much as 7.9 mL of water.")
  tab.type("Liquid", "Water")
  expect drawn_holes(tab)[10].0 == "H₂O"
  expect tab.has_text(css("#weighing"), "Fill each dummy on a balance.")

  tab.type("Holes in the rotor", "9")
  expect tab.is_disabled("Pairs only") and not tab.is_checked("Pairs only")
  expect summary_on(tab) == ["7 samples and 2 water-filled dummies, balanced in 1 run."]
}

test "more samples than holes take more runs, and fewer go back to one" {
  tab = open_tab("/")
  tab.type("Sample tubes", "25")
  expect summary_on(tab) == ["25 samples and no dummies, balanced in 3 runs."]
  tab.click("Run 3")
  expect tab.texts(css(".groups li")) == ["Ring of 3: S23 in hole 1, S24 in hole 5, S25 in hole 9"]

  tab.click("One tube fewer")
  expect tab.count(css(".rotor .tube")) == 12
  expect tab.texts(css(".rotor .tube-label")).first() == "S1"
}

test "the count stops at its ends, and doesn't step from a mistake" {
  tab = open_tab("/")
  tab.type("Sample tubes", "0")
  expect tab.count(css(".rotor")) == 0
    and tab.is_visible("Sample tubes, needed for the arrangement")
  tab.click("One tube more")
  expect tab.value("Sample tubes") == "0"
  tab.type("Sample tubes", "1")
  tab.click("One tube fewer")
  expect tab.value("Sample tubes") == "1"
  tab.type("Sample tubes", "239")
  tab.click("One tube more")
  tab.click("One tube more")
  expect tab.value("Sample tubes") == "240"
}

test "pointing at a group picks out its tubes" {
  tab = open_tab("/")
  tab.hover(css(".groups li:nth-child(2)"))
  expect tab.texts(css(".rotor g:not(.faded) .tube-label")) == ["S2", "S5"]
  tab.hover(css("h1"))
  expect tab.count(css(".rotor .faded")) == 0
}

test "the most samples that can be entered all get a hole" {
  tab = open_tab("/")
  tab.type("Sample tubes", "240")
  expect summary_on(tab) == ["240 samples and no dummies, balanced in 20 runs."]
  tab.click("Run 20")
  expect drawn_holes(tab).map(hole => hole.0) == List.filled_by(12, at => "S{229 + at}")
}

test "a tube's name is drawn on it, and its hole's number beside it, clockwise from the top" {
  hole_count = each(2, 7, 12, 60)
  tab = open_tab("/")
  tab.type("Holes in the rotor", "{hole_count}")
  tab.type("Sample tubes", "{hole_count - 1}")
  expect tab.texts(css(".hole-number")) == List.filled_by(hole_count, at => "{at + 1}")

  for at, (_, x, y) in drawn_holes(tab) {
    hole = ".rotor g:nth-of-type({at + 1})"
    [label, number] = [".tube-label", ".hole-number"].map(
      part => (coordinate(tab, "{hole} {part}", "x"), coordinate(tab, "{hole} {part}", "y"))
    ) else panic("there are two")
    expect label == (x, y)

    angle = (360.0 * F64(at) / F64(hole_count)).to_radians()
    for (across, down) in [label, number] {
      radius = across.hypot(down)
      expect (across / radius).is_near(angle.sin(), 0.001)
        and (down / radius).is_near(-angle.cos(), 0.001)
    }
  }
}

test "a dummy holds the liquid itself if that's denser than 1.1" {
  tab = open_tab("/")
  tab.type("Sample tubes", "11")
  for (density, dummy, label) in [
    ("1.9", "dummy of the same liquid", "Liq"),
    ("1.101", "dummy of the same liquid", "Liq"),
    ("1.1", "water-filled dummy", "H₂O"),
    ("", "dummy", "D"),
  ] {
    tab.type("Liquid density", density)
    expect summary_on(tab) == ["11 samples and 1 {dummy}, balanced in 1 run."]
    expect drawn_holes(tab)[11].0 == label
  }
}

test "the buttons leave a count that's too high as it was typed" {
  tab = open_tab("/")
  tab.type("Sample tubes", "241")
  for button in ["One tube fewer", "One tube more"] {
    tab.click(button)
    expect tab.value("Sample tubes") == "241"
    expect tab.attribute("Sample tubes", "aria-invalid") == "true"
  }

  tab.type("Sample tubes", "")
  tab.click("One tube fewer")
  expect tab.value("Sample tubes") == ""
  tab.click("One tube more")
  expect tab.value("Sample tubes") == "1"
}

test "the drawing is followed by what to do about buckets that hold several tubes" {
  tab = open_tab("/")
  tab.type("Sample tubes", each("7", "25"))
  expect tab.texts(css(":has(.rotor) + #buckets")) == [
    "This plan is for one ring of evenly spaced holes. If your buckets hold several tubes, use Pairs only, and put each pair in matching places of opposite buckets.",
  ]
}
