import test_tabs { BrowserTab, css, open_tab, wait }
import ./helpers { coordinate }

with test_tabs

// The heights of one kind's dots, which grow away from the axis.
fn heights(tab: BrowserTab, tube: Str, id: Int) -> List<F64> {
  List.filled_by(24, at => coordinate(tab, "{tube} .grain-{id} circle:nth-child({at + 1})", "cy"))
}

fn clock_on(tab: BrowserTab) -> Text { tab.texts(css("#clock")).join("") }

fn layers(tab: BrowserTab) -> List<List<Text>> {
  ["surface", "liquid", "pellet"].map(name => tab.texts(css("#layer-{name} .kind")))
}

test "the key sorts the grains into layers" {
  tab = open_tab("/")
  expect layers(tab)
    == [["Pine pollen", "Grass pollen", "Chestnut pollen"], ["Clay"], ["Quartz silt"]]
  tab.type("Liquid density", "1.4")
  expect layers(tab)
    == [[], ["Pine pollen", "Grass pollen", "Chestnut pollen"], ["Quartz silt", "Clay"]]
}

// The axis is at 46 and a millimeter is 2 units, so the method's liquid is drawn from 176 to 326,
// and the technician's from 236 to 386.
test "the tubes are to scale, with the pollen at the surface and the silt at the bottom" {
  tab = open_tab("/")
  expect tab.texts(css(".tubes .setting")) == ["3,000 rpm", "2,700 rpm"]
  expect tab.texts(css(".tubes .radius")) == ["65 mm", "140 mm", "95 mm", "170 mm"]

  (tube, surface, bottom) = each(("#method-tube", 176.0, 326.0), ("#own-tube", 236.0, 386.0))
  expect coordinate(tab, "{tube} .surface", "y1") == surface
  expect heights(tab, tube, 1).all(y => surface < y < surface + 20.0)
  expect heights(tab, tube, 4).all(y => bottom - 20.0 < y < bottom)

  // The highest clay has come about 60% of the way.
  highest = heights(tab, tube, 5).min() else panic("no clay is drawn")
  expect surface + 80.0 < highest < surface + 105.0
}

test "each tube runs for its own time" {
  tab = open_tab("/")
  tab.type("Top speed", "1000")
  highest = heights(tab, "#method-tube", 5).min() else panic("no clay is drawn")
  expect 176.0 + 80.0 < highest < 176.0 + 105.0
  own_highest = heights(tab, "#own-tube", 5).min() else panic("no clay is drawn")
  expect 236.0 + 80.0 < own_highest < 236.0 + 105.0
}

test "the slider goes back to a mixed tube, from which pollen only rises" {
  tab = open_tab("/")
  tab.type("Time into your spin", "0")
  mixed = heights(tab, "#own-tube", 3)
  expect clock_on(tab) == "0.00 s of 4 min 41 s" and mixed[0] < 265.0 and mixed[23] > 355.0

  // Halfway along is (√(1 + 20 × 281) − 1) ÷ 20 seconds.
  tab.type("Time into your spin", "50")
  expect clock_on(tab) == "3.70 s of 4 min 41 s"
  for at, y in heights(tab, "#own-tube", 3) { expect y <= mixed[at] }
}

test "the spin plays, pauses, carries on and ends" {
  tab = open_tab("/")
  tab.set_frame_rate(10)
  tab.click("Play the spin")
  wait(4s)
  tab.click("Pause")
  paused = clock_on(tab)
  expect paused.starts_with("2.") or paused.starts_with("3.")
  wait(2s)
  expect clock_on(tab) == paused

  tab.click("Play the spin")
  wait(5s)
  expect clock_on(tab) == "4 min 41 s of 4 min 41 s" and tab.is_visible("Play the spin")
}

test "moving the slider stops the playback" {
  tab = open_tab("/")
  tab.set_frame_rate(10)
  tab.click("Play the spin")
  wait(1s)
  tab.type("Time into your spin", "50")
  wait(2s)
  expect clock_on(tab) == "3.70 s of 4 min 41 s"
}

test "a mistake during playback takes the tubes away until it's mended" {
  tab = open_tab("/")
  tab.set_frame_rate(10)
  tab.click("Play the spin")
  tab.type("Viscosity", "")
  expect tab.count(css(".tubes")) == 0 and tab.is_visible("Viscosity, needed for the tubes")
  wait(10s)
  tab.type("Viscosity", "2.5")
  expect clock_on(tab) == "4 min 41 s of 4 min 41 s"
}
