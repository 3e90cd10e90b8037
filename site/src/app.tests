import test_tabs { css, open_tab }
import ./field { Field }
import ./helpers { figures, lab_book, load, select }

with test_tabs

test "the example in README.md runs as it's shown" {
  tab = open_tab("/")
  for (label, text) in [
    ("Method speed", "2000"),
    ("Method time", "4"),
    ("Keep", "the pellet"),
    ("Liquid", "Water"),
    ("Method radius to tube bottom", "160"),
    ("Method radius to liquid surface", "80"),
    ("Your radius to tube bottom", "145"),
    ("Your radius to liquid surface", "70"),
    ("Top speed", "4000"),
    ("Speed is set in steps of", "100 rpm"),
    ("Sample tubes", "9"),
    ("Holes in the rotor", "16"),
  ] {
    tab.type(label, text)
  }

  expect figures(tab) == ["2,100 rpm", "3 min 49 s", "715 × g"]
  expect tab.texts(css(".outcome")) == List<Text>.filled(5, "Settled")
  expect tab.texts(css("#load-summary, .groups li")) == [
    "9 samples and 1 water-filled dummy, balanced in 1 run.",
    "Pair: S1 in hole 1, S6 in hole 9",
    "Pair: S2 in hole 2, S7 in hole 10",
    "Pair: S3 in hole 4, S8 in hole 12",
    "Pair: S4 in hole 5, S9 in hole 13",
    "Pair: S5 in hole 7, dummy in hole 15",
  ]
}

test "the lab book's record has the settings, the grains and every run" {
  tab = open_tab("/")
  tab.type("Holes in the rotor", "4")
  tab.type("Diameter of Pine pollen", "")
  tab.click("Copy for the lab book")
  expect tab.copied() == """
    Step 1
    Done once, keeping the liquid
    Method: 3,000 rpm for 5 min, 1,409 × g, liquid 65 to 140 mm from the axis
    Our spin: 2,700 rpm for 4 min 41 s, 1,386 × g, liquid 95 to 170 mm from the axis
    Rotor's limit with this liquid: 3,496 rpm
    Liquid: 1.9 g/cm³, 2.2 mPa·s
    Dummies: 1 dummy of the same liquid. Fill each dummy on a balance, with the same liquid.
    Pine pollen: not filled in
    Grass pollen (30 µm, 1.4 g/cm³): Floating. Time to clear: under 1 s.
    Chestnut pollen (12 µm, 1.4 g/cm³): Floating. Time to clear: 4.1 s.
    Quartz silt (20 µm, 2.65 g/cm³): Settled. Time to clear: under 1 s.
    Clay (1 µm, 2.6 g/cm³): 74% settled. Time to clear: 6 min 52 s.

    Total spinning: 9 min 22 s, for 2 runs

    Left at the end
    Pine pollen: not filled in
    Grass pollen: 100%
    Chestnut pollen: 100%
    Quartz silt: none
    Clay: 25%

    The top speed is still the example's. Enter your rotor's own before you spin.
    These are estimates by Stokes' law. Pollen that holds air, as pine can, may float and be poured away.

    7 samples and 1 dummy, balanced in 2 runs.
    Run 1, in 4 holes
      Pair: S1 in hole 1, S3 in hole 3
      Pair: S2 in hole 2, S4 in hole 4
    Run 2, in 4 holes
      Pair: S5 in hole 1, S7 in hole 3
      Pair: S6 in hole 2, dummy in hole 4
    This plan is for one ring of evenly spaced holes. If your buckets hold several tubes, use Pairs only, and put each pair in matching places of opposite buckets.
    This balances only if all the tubes in a run weigh the same.
    """
}

test "it gives every step in order, whichever is selected, and the holes once" {
  tab = open_tab("/")
  tab.type("Sample tubes", "11")
  tab.click("Add a step")
  load(tab, "Wash in water")
  tab.type("Repeats", "2")
  lines = lab_book(tab)
  starts = ["Step", "Done", "Our spin", "Rotor's", "Dummies", "Clay (", "Total", "Run"]
  expect lines.filter(line => starts.any(start => line.starts_with(start))) == [
    "Step 1",
    "Done once, keeping the liquid",
    "Our spin: 2,700 rpm for 4 min 41 s, 1,386 × g, liquid 95 to 170 mm from the axis",
    "Rotor's limit with this liquid: 3,496 rpm",
    "Dummies: 1 dummy of the same liquid. Fill each dummy on a balance, with the same liquid.",
    "Clay (1 µm, 2.6 g/cm³): 74% settled. Time to clear: 6 min 52 s.",
    "Step 2: Wash in water",
    "Done twice, keeping the pellet",
    "Our spin: 2,250 rpm for 2 min 49 s, 962 × g, liquid 95 to 170 mm from the axis",
    "Rotor's limit with this liquid: 4,400 rpm",
    "Dummies: 1 water-filled dummy. Fill each dummy on a balance.",
    "Clay (1 µm, 2.6 g/cm³): Settled. Time to clear: 1 min 58 s.",
    "Total spinning: 10 min 19 s",
    "Run 1, in 12 holes",
  ]

  select(tab, 1)
  expect lab_book(tab) == lines
  tab.type("Viscosity", "")
  select(tab, 2)
  expect tab.is_disabled("Copy for the lab book")
}

test "there's nothing to copy while an answer is missing" {
  tab = open_tab("/")
  tab.type("Method time", "soon")
  expect tab.is_disabled("Copy for the lab book")
}

test "the page fits a phone, a tablet and a laptop, even with many runs" {
  tab = open_tab("/")
  tab.type("Sample tubes", "240")
  for width in [340, 800, 900, 1210, 1280] {
    tab.resize(width, 800)
    expect not tab.overflows_horizontally(css("html"))

    // The table scrolls by itself, so it could hide its last column without widening the page.
    (button, panel) =
      (tab.bounding_box("Remove Clay"), tab.bounding_box(css(".panel:has(.outcome)")))
    expect button.x + button.width <= panel.x + panel.width
  }
}

test "random use doesn't break the page" {
  set_time_limit(120s)
  tab = open_tab("/")
  tab.set_frame_rate(4)
  tab.run_random_steps(120)
}

test "a mistake in any field hides just the answers that depend on it, and each names the field" {
  field = Field.all[each(0..Field.all.size)]
  hidden: List<Text> = match field {
    :holes | :samples => ["the arrangement"]
    :viscosity => ["the tubes"]
    :repeats => []
    else => ["the speed", "the tubes"]
  }

  tab = open_tab("/")
  tab.type(field.label, "?")
  for (answer, shown) in [
    ("the speed", "#speed"), ("the tubes", ".tubes"), ("the arrangement", ".rotor"),
  ] {
    expect tab.is_visible(css(shown)) == not hidden.has(answer)
    expect tab.is_visible("{field.label}, needed for {answer}") == hidden.has(answer)
  }

  expect tab.count(css(".waiting li")) == hidden.size
  expect tab.count(css(".outcome")) == if hidden.has("the tubes") { 0 } else { 5 }
  expect tab.is_visible(css("#total")) == (field is :viscosity)
  expect tab.texts(css(".share")).count(share => share != "–")
    == if field is :holes | :samples { 5 } else { 0 }
  expect tab.texts(css(".mistakes"))
    == if field is :holes | :samples { [] } else { ["Check: {field.label}"] }
  expect tab.is_disabled("Copy for the lab book")
}
