import test_tabs { css, open_tab }
import ./field { Field }
import ./helpers { figures }

with test_tabs

test "the example in README.md runs as it's shown" {
  tab = open_tab("/")
  for (label, text) in [
    ("Method speed", "2000"),
    ("Method time", "4"),
    ("Keep", "the pellet"),
    ("Liquid", "Water"),
    ("Method radius to tube bottom", "160"),
    ("Method radius to liquid surface", "80"),
    ("Your radius to tube bottom", "145"),
    ("Your radius to liquid surface", "70"),
    ("Top speed", "4000"),
    ("Speed is set in steps of", "100 rpm"),
    ("Sample tubes", "9"),
    ("Holes in the rotor", "16"),
  ] {
    tab.type(label, text)
  }

  expect figures(tab) == ["2,100 rpm", "3 min 49 s", "715 × g"]
  expect tab.texts(css(".outcome")) == List<Text>.filled(5, "Settled")
  expect tab.texts(css("#load-summary, .groups li")) == [
    "9 samples and 1 water-filled dummy, balanced in 1 run.",
    "Pair: S1 in hole 1, S6 in hole 9",
    "Pair: S2 in hole 2, S7 in hole 10",
    "Pair: S3 in hole 4, S8 in hole 12",
    "Pair: S4 in hole 5, S9 in hole 13",
    "Pair: S5 in hole 7, dummy in hole 15",
  ]
}

test "the page fits a phone, a tablet and a laptop, even with many runs" {
  tab = open_tab("/")
  tab.type("Sample tubes", "240")
  for width in [340, 800, 900, 1210, 1280] {
    tab.resize(width, 800)
    expect not tab.overflows_horizontally(css("html"))

    // The table scrolls by itself, so it could hide its last column without widening the page.
    (button, panel) =
      (tab.bounding_box("Remove Clay"), tab.bounding_box(css(".panel:has(.outcome)")))
    expect button.x + button.width <= panel.x + panel.width
  }
}

test "random use doesn't break the page" {
  set_time_limit(120s)
  tab = open_tab("/")
  tab.set_frame_rate(4)
  tab.run_random_steps(120)
}

test "a mistake in any field hides just the answers that depend on it, and each names the field" {
  field = Field.all[each(0..Field.all.size)]
  hidden: List<Text> = match field {
    :holes | :samples => ["the arrangement"]
    :viscosity => ["the tubes"]
    :repeats => []
    else => ["the speed", "the tubes"]
  }

  tab = open_tab("/")
  tab.type(field.label, "?")
  for (answer, shown) in [
    ("the speed", "#speed"), ("the tubes", ".tubes"), ("the arrangement", ".rotor"),
  ] {
    expect tab.is_visible(css(shown)) == not hidden.has(answer)
    expect tab.is_visible("{field.label}, needed for {answer}") == hidden.has(answer)
  }

  expect tab.count(css(".waiting li")) == hidden.size
  expect tab.count(css(".outcome")) == if hidden.has("the tubes") { 0 } else { 5 }
  expect tab.is_visible(css("#total")) == (field is :viscosity)
  expect tab.texts(css(".share")).count(share => share != "–")
    == if field is :holes | :samples { 5 } else { 0 }
  expect tab.texts(css(".mistakes"))
    == if field is :holes | :samples { [] } else { ["Check: {field.label}"] }
  expect tab.is_disabled("Copy for the lab book")
}
