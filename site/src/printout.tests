// What the page shows while it has its styles for paper.
import random
import test_tabs { css, open_tab }
import ./helpers { lab_book, listed_runs, load, tubes_in }

with test_tabs

test "a printout has every run in order, whichever tab is open" {
  tab = open_tab("/")
  tab.type("Sample tubes", "30")
  tab.click("Run 2")
  listed = listed_runs(lab_book(tab)).flat_map(run => run)
  second_run = List.filled_by(12, at => "S{13 + at}")
  expect tab.texts(css(".tube-label")) == second_run

  tab.set_printing(true)
  expect tab.texts(css(".tube-label")) == List.filled_by(30, at => "S{at + 1}")
  expect tab.texts(css(".groups li")) == listed
  expect tab.texts(css(".panel:has(.rotor) h3")) == ["Run 1", "Run 2", "Run 3"]
  expect not tab.is_visible(css("[role=tab]"))

  tab.set_printing(false)
  expect tab.texts(css(".tube-label")) == second_run and tab.count(css(".rotor")) == 1
  expect tab.texts(css("[role=tab][aria-selected=true]")) == ["Run 2"]
}

// A page takes a while to open in Chromium, so this tries many loads on one.
test "a printout draws and lists every tube in the run and hole that the lab book gives" {
  set_time_limit(120s)
  var draw = random.new(1)
  loads =
    List.filled_by(8, _ => (2 + draw.below(59), 1 + draw.below(240))) + [(2, 240), (60, 60), (2, 1)]
  tab = open_tab("/")
  for (holes, samples) in loads {
    tab.type("Holes in the rotor", "{holes}")
    tab.type("Sample tubes", "{samples}")
    runs = listed_runs(lab_book(tab))
    if runs.size > 1 { tab.click("Run {1 + draw.below(runs.size)}") }

    // Each run has its heading, then its drawing's holes and tubes, and then its list.
    var expected = List<Text>()
    for at, run in runs {
      if runs.size > 1 { expected.push("Run {at + 1}") }
      tubes = Map.of(run.flat_map(tubes_in), ((name, hole)) => (hole, name))
      for hole in 1..=holes {
        expected.push("{hole}")
        if tubes.get(hole) is some(name) { expected.push(name.replace("dummy", "Liq")) }
      }

      expected.extend(run)
    }

    tab.set_printing(true)
    expect tab.texts(css(".panel:has(.rotor) :is(h3, .rotor text, .groups li)")) == expected
    tab.set_printing(false)
  }
}

test "a printout has every column, even with ten grains" {
  set_time_limit(120s)
  tab = open_tab("/")
  load(tab, "A whole preparation")
  for name in ["Lycopodium spores", "Microcharcoal", "Phytoliths", "Pyrite", "a grain"] {
    tab.click("Add {name}")
  }

  tab.resize(700, 1000)
  tab.set_printing(true)
  panel = tab.bounding_box(css(".leftovers"))
  tables = tab.bounding_boxes(css("table"))
  expect tables.size == 3 and tables.all(box => box.x + box.width <= panel.x + panel.width)
}
