import test_tabs { open_tab }
import ./helpers { lab_book, load, select }

with test_tabs

test "the lab book's record has the settings, the grains and every run" {
  tab = open_tab("/")
  tab.type("Holes in the rotor", "4")
  tab.type("Diameter of Pine pollen", "")
  tab.click("Copy for the lab book")
  expect tab.copied() == """
    Step 1
    Done once, keeping the liquid
    Method: 3,000 rpm for 5 min, 1,409 × g, liquid 65 to 140 mm from the axis
    Our spin: 2,700 rpm for 4 min 41 s, 1,386 × g, liquid 95 to 170 mm from the axis
    Rotor's limit with this liquid: 3,496 rpm
    Liquid: 1.9 g/cm³, 2.2 mPa·s
    Dummies: 1 dummy of the same liquid. Fill each dummy on a balance, with the same liquid.
    Pine pollen: not filled in
    Grass pollen (30 µm, 1.4 g/cm³): Floating. Time to clear: under 1 s.
    Chestnut pollen (12 µm, 1.4 g/cm³): Floating. Time to clear: 4.1 s.
    Quartz silt (20 µm, 2.65 g/cm³): Settled. Time to clear: under 1 s.
    Clay (1 µm, 2.6 g/cm³): 74% settled. Time to clear: 6 min 52 s.

    Total spinning: 9 min 22 s, for 2 runs

    Left at the end
    Pine pollen: not filled in
    Grass pollen: 100%
    Chestnut pollen: 100%
    Quartz silt: none
    Clay: 25%

    The top speed is still the example's. Enter your rotor's own before you spin.
    These are estimates by Stokes' law. Pollen that holds air, as pine can, may float and be poured away.

    7 samples and 1 dummy, balanced in 2 runs.
    Run 1, in 4 holes
      Pair: S1 in hole 1, S3 in hole 3
      Pair: S2 in hole 2, S4 in hole 4
    Run 2, in 4 holes
      Pair: S5 in hole 1, S7 in hole 3
      Pair: S6 in hole 2, dummy in hole 4
    This plan is for one ring of evenly spaced holes. If your buckets hold several tubes, use Pairs only, and put each pair in matching places of opposite buckets.
    This balances only if all the tubes in a run weigh the same.
    """
}

test "it gives every step in order, whichever is selected, and the holes once" {
  tab = open_tab("/")
  tab.type("Sample tubes", "11")
  tab.click("Add a step")
  load(tab, "Wash in water")
  tab.type("Repeats", "2")
  lines = lab_book(tab)
  starts = ["Step", "Done", "Our spin", "Rotor's", "Dummies", "Clay (", "Total", "Run"]
  expect lines.filter(line => starts.any(start => line.starts_with(start))) == [
    "Step 1",
    "Done once, keeping the liquid",
    "Our spin: 2,700 rpm for 4 min 41 s, 1,386 × g, liquid 95 to 170 mm from the axis",
    "Rotor's limit with this liquid: 3,496 rpm",
    "Dummies: 1 dummy of the same liquid. Fill each dummy on a balance, with the same liquid.",
    "Clay (1 µm, 2.6 g/cm³): 74% settled. Time to clear: 6 min 52 s.",
    "Step 2: Wash in water",
    "Done twice, keeping the pellet",
    "Our spin: 2,250 rpm for 2 min 49 s, 962 × g, liquid 95 to 170 mm from the axis",
    "Rotor's limit with this liquid: 4,400 rpm",
    "Dummies: 1 water-filled dummy. Fill each dummy on a balance.",
    "Clay (1 µm, 2.6 g/cm³): Settled. Time to clear: 1 min 58 s.",
    "Total spinning: 10 min 19 s",
    "Run 1, in 12 holes",
  ]

  select(tab, 1)
  expect lab_book(tab) == lines
  tab.type("Viscosity", "")
  select(tab, 2)
  expect tab.is_disabled("Copy for the lab book")
}

test "there's nothing to copy while an answer is missing" {
  tab = open_tab("/")
  tab.type("Method time", "soon")
  expect tab.is_disabled("Copy for the lab book")
}
