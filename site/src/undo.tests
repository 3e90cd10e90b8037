// Loads examples and listed liquids on the page, and reads back what Undo does. The Undo of a
// removed step or grain is in removals.tests.
import random
import test_tabs { BrowserTab, css, open_tab, wait }
import ./examples { Example, KnownLiquid }
import ./helpers { line, load, open_preparation, select, selected, settings, step_choices, total }

with test_tabs

// What goes back, and what stays.

test "an example leaves your centrifuge alone, and Undo brings back your method" {
  tab = open_tab("/")
  tab.type("Top speed", "5000")
  tab.type("Method speed", "1234")
  tab.type("Method speed unit", "× g")
  load(tab, "Wash in water")
  expect tab.texts(css("#speed, #time")) == ["2,250 rpm", "2 min 49 s"]

  tab.type("Sample tubes", "9")
  tab.click("Undo")
  names = ["Method speed", "Method speed unit", "Liquid density", "Top speed", "Sample tubes"]
  expect names.map(name => tab.value(name)) == ["1234", "gravity", "1.9", "5000", "9"]
}

test "an example names its step, is done once and says what to keep, until it's undone" {
  tab = open_tab("/")
  tab.type("Step name", "Mine")
  tab.type("Repeats", "3")
  for (example, keep) in [
    ("Wash in water", "pellet"),
    ("Float pollen off the minerals", "liquid"),
    ("Short spin, to pour off clay", "pellet"),
  ] {
    load(tab, example)
    expect step_choices(tab) == [example, "1", keep]
  }

  tab.click("Undo")
  expect step_choices(tab) == ["Mine", "3", "liquid"]

  load(tab, "Wash in water")
  tab.type("Step name", "Rinse")
  tab.click("Undo")
  expect step_choices(tab) == ["Rinse", "3", "liquid"]
}

test "Undo brings back a measured liquid that the list replaced" {
  tab = open_tab("/")
  tab.type("Liquid", "Glycerol, 50%")
  expect not tab.is_visible("Undo")

  // The arrow keys choose each liquid that they pass.
  tab.type("Liquid density", "2.35")
  tab.type("Liquid", "Water")
  tab.type("Liquid", "Ethanol")
  tab.click("Undo")
  expect (tab.value("Liquid density"), tab.value("Viscosity")) == ("2.35", "6")
}

test "Undo leaves what has been typed since, in another tab too" {
  (tab, other) = (open_tab("/"), open_tab("/"))
  load(tab, "Wash in water")
  other.type("Liquid density", "2.35")
  tab.click("Undo")
  expect (other.value("Liquid density"), other.value("Method speed")) == ("2.35", "3000")
}

test "Undo doesn't put an old speed with a unit that was chosen since" {
  tab = open_tab("/")
  load(tab, "Wash in water")
  tab.type("Method speed unit", "× g")
  tab.click("Undo")
  names = ["Method speed", "Method speed unit", "Method time"]
  expect names.map(name => tab.value(name)) == ["2500", "gravity", "5"]
}

test "Undo brings back your method after two examples, even if the oldest is pressed first" {
  tab = open_tab("/")
  tab.type("Method speed", "1234")
  for example in ["Wash in water", "Short spin, to pour off clay"] { load(tab, example) }

  while tab.count(css(".toast")) > 0 { tab.click(css(".toast:last-child button", text: "Undo")) }
  expect tab.value("Method speed") == "1234"
}

test "an example that was kept is what the next one's Undo goes back to" {
  tab = open_tab("/")
  load(tab, "Wash in water")
  tab.click("Dismiss")
  load(tab, "Short spin, to pour off clay")
  tab.click("Undo")
  expect tab.value("Method speed") == "2500"
}

test "neither an example nor its Undo changes the timer, in any tab" {
  (tab, other) = (open_tab("/"), open_tab("/"))
  label = "Time is set in steps of"
  tab.type(label, "1 min")
  load(tab, each("Wash in water", "A whole preparation"))
  expect tab.value(label) == "minutes"
  other.type(label, "30 s")
  tab.click("Undo")
  expect (tab.value(label), settings(tab)) == ("half_minutes", ["2,800 rpm for 4 min 30 s"])
}

// How long the offer lasts, and which step it belongs to.

test "Undo is still offered five minutes after an example or a listed liquid" {
  tab = open_tab("/")
  tab.type("Method speed", "3200")
  load(tab, "Wash in water")
  wait(5m)
  tab.click("Undo")
  names = ["Method speed", "Method speed unit", "Method time", "Liquid"]
  expect names.map(name => tab.value(name)) == ["3200", "rpm", "5", "light_tungstate"]
  expect not tab.is_visible("Undo")

  tab.type("Liquid density", "2.35")
  tab.type("Liquid", "Water")
  wait(5m)
  tab.click("Undo")
  expect tab.value("Liquid density") == "2.35"
}

test "an example's Undo outlasts other notices and a removed grain's, but not a reload" {
  tab = open_tab("/")
  load(tab, "Wash in water")
  for _ in 0..4 { tab.click("Copy for the lab book") }
  tab.click("Remove Clay")
  tab.hover(css("h1"))
  wait(9s)
  expect tab.is_visible("Removed Clay.")
  wait(2s)
  expect tab.count(css(".toast")) == 1 and tab.is_visible("Loaded “Wash in water”.")
  tab.reload()
  expect tab.count(css(".toast")) == 0
}

test "on a phone, the offer of Undo doesn't cover the answer" {
  tab = open_tab("/")
  tab.resize(390, 700)
  load(tab, "Wash in water")
  wait(1s)
  (offer, answer) = (tab.bounding_box(css(".toast")), tab.bounding_box(css(".glance")))
  expect offer.y + offer.height <= answer.y
}

test "filling another step starts a fresh Undo" {
  tab = open_tab("/")
  tab.click("Add a step")
  load(tab, "Wash in water")
  select(tab, 1)
  if each(true, false) {
    load(tab, "Short spin, to pour off clay")
  } else {
    tab.type("Liquid", "Ethanol")
  }

  select(tab, 2)
  tab.click("Undo")
  expect line(tab, 1)[..2] == ["Unnamed", "Sodium polytungstate, 1.9"]
  expect settings(tab) == ["2,700 rpm for 4 min 41 s", "2,250 rpm for 2 min 49 s"]
  expect not tab.is_visible("Undo")
}

test "an example's Undo follows its step when that moves" {
  tab = open_tab("/")
  tab.click("Add a step")
  load(tab, "Wash in water")
  expect total(tab) == "7 min 30 s"
  tab.click("Move step 2 up")
  expect settings(tab) == ["2,250 rpm for 2 min 49 s", "2,700 rpm for 4 min 41 s"]
  expect selected(tab) == ["1"] and tab.is_focused("Select step 1: Wash in water")

  select(tab, 2)
  tab.click("Undo")
  expect line(tab, 1)
    == ["Unnamed", "Sodium polytungstate, 1.9", "once", "the liquid", "2,700 rpm", "4 min 41 s"]
  expect total(tab) == "9 min 22 s"
}

test "an example's Undo goes for good when its step is removed, in either tab" {
  (tab, other) = (open_tab("/"), open_tab("/"))
  tab.click("Add a step")
  load(tab, "Wash in water")
  remover = if each(true, false) { tab } else { other }
  expect tab.is_visible("Loaded “Wash in water”.")
  remover.click("Remove step 2")
  expect not tab.is_visible("Loaded “Wash in water”.") and selected(tab) == ["1"]
  remover.click("Undo")
  expect line(tab, 2)[0] == "Wash in water" and tab.count(css(".toast")) == 0
}

// The method's two radii.

const bottom = "Method radius to tube bottom"
const surface = "Method radius to liquid surface"

fn radii_on(tab: BrowserTab) -> (Text, Text) { (tab.value(bottom), tab.value(surface)) }

// Each notice's words, without its button.
fn notices(tab: BrowserTab) -> List<Text> {
  tab.texts(css(".toast")).map(notice => notice.replace(" ×", ""))
}

fn radii_in_notice(tab: BrowserTab) -> Text? {
  (_, radii) = (try notices(tab).first()).cut_text("they had been ")
  "{try (try radii).strip_suffix(".")}"
}

fn open_wash_over(radii: (Text, Text)) -> BrowserTab {
  tab = open_tab("/")
  tab.type(bottom, radii.0)
  tab.type(surface, radii.1)
  load(tab, "Wash in water")
  tab
}

test "Undo keeps both radii if one has been changed, and says what they had been" {
  tab = open_wash_over(("235", "160"))
  tab.type(surface, "70")
  tab.click("Undo")
  expect radii_on(tab) == ("140", "70") and settings(tab) == ["2,700 rpm for 5 min 11 s"]
  expect ["Method speed", "Method time", "Liquid"].map(name => tab.value(name))
    == ["3000", "5", "light_tungstate"]

  tab.hover(css("h1"))
  wait(5m)
  expect notices(tab) == [
    "The method's radii were kept, since one had been changed. Before the example, they had been 235 and 160.",
  ]

  tab.click("Dismiss")
  expect notices(tab).is_empty()
}

test "Undo takes back both radii if neither has been changed" {
  tab = open_wash_over(("235", "160"))
  tab.click("Undo")
  expect radii_on(tab) == ("235", "160") and settings(tab) == ["3,450 rpm for 5 min 44 s"]
  expect notices(tab).is_empty()
}

test "a radius that's changed and then typed back counts as unchanged" {
  tab = open_wash_over(("235", "160"))
  for text in ["70", "65"] { tab.type(surface, text) }
  tab.click("Undo")
  expect radii_on(tab) == ("235", "160") and settings(tab) == ["3,450 rpm for 5 min 44 s"]
  expect notices(tab).is_empty()
}

test "there's a notice just if an example's radius is left in place of a different one" {
  set_time_limit(120s)
  (own, typed, mentioned): ((Text, Text), (Text, Text), Text?) = each(
    (("140", "65"), ("140", "70"), none),
    (("140.0", "65"), ("140", "70"), none),
    (("140", "100"), ("140", "70"), none),
    (("235", "160"), ("150", "70"), none),
    (("235", "65"), ("140", "70"), some("235 and 65")),
    (("235", "160"), ("150", "65"), some("235 and 160")),
    (("235", ""), ("150", "65"), some("235 and blank")),
  )

  tab = open_wash_over(own)
  tab.type(bottom, typed.0)
  tab.type(surface, typed.1)
  tab.click("Undo")
  expect radii_on(tab) == typed and radii_in_notice(tab) == mentioned
}

test "a liquid or a second example doesn't make Undo mix the radii, or forget yours" {
  tab = open_wash_over(("235", "160"))
  tab.type(surface, "70")
  if each(true, false) {
    tab.type("Liquid", "Ethanol")
  } else {
    load(tab, "Short spin, to pour off clay")
  }

  tab.click("Undo")
  expect radii_on(tab) == ("140", "70") and radii_in_notice(tab) == "235 and 160"
}

test "after two examples, the notice gives the pair that the later one replaced" {
  tab = open_wash_over(("235", "160"))
  tab.type(bottom, "150")
  tab.type(surface, "70")
  load(tab, "Short spin, to pour off clay")
  open_tab("/").type(surface, "80")
  tab.click("Undo")
  expect radii_on(tab) == ("140", "80") and radii_in_notice(tab) == "150 and 70"
}

test "an example says so if it changes the radii that other steps use" {
  tab = open_tab("/")
  tab.type("Method radius to tube bottom", "200")
  tab.click("Add a step")
  before = settings(tab)
  load(tab, "Wash in water")
  expect tab.is_visible("Loaded “Wash in water”. The method's radii have changed, for every step.")
  tab.click("Undo")
  expect settings(tab) == before
}

// “A whole preparation”.

const preparation_notice = "Loaded “A whole preparation”."

test "a preparation's Undo restores the steps, the radii and the offer before it, even after two loads" {
  tab = open_tab("/")
  tab.type("Method speed", "1234")
  tab.click("Add a step")
  load(tab, "Wash in water")
  tab.type("Method radius to tube bottom", "200")
  mine = (line(tab, 1), line(tab, 2))

  for _ in 0..2 {
    load(tab, "A whole preparation")
    tab.click("Replace")
  }

  expect tab.value("Method radius to tube bottom") == "140"
  tab.type("Top speed", "5000")
  tab.click("Undo")
  expect (line(tab, 1), line(tab, 2)) == mine and settings(tab).size == 2 and selected(tab) == ["2"]
  expect (tab.value("Method radius to tube bottom"), tab.value("Top speed")) == ("200", "5000")

  tab.click("Undo")
  expect tab.value("Method speed") == "1234" and not tab.is_visible("Undo")
}

test "a preparation's Undo is withdrawn for good once a step or a radius changes, in either tab" {
  set_time_limit(120s)
  tab = open_preparation()
  other = open_tab("/")
  expect tab.is_visible(preparation_notice)
  match each(0..5) {
    0 => for text in ["66", "65"] { other.type("Method radius to liquid surface", text) }
    1 => for button in ["Move step 1 down", "Move step 2 up"] { tab.click(button) }
    2 => other.type("Step name", "Rinse")
    3 => tab.click("Add a step")
    else => load(tab, "Wash in water")
  }

  expect not tab.is_visible(preparation_notice)
}

// Drawn sessions, against a record of what was typed.

// The fields that a ready-made method fills in.
const filled_fields = [
  Field.method_speed,
  :method_time,
  :method_bottom,
  :method_surface,
  :liquid_density,
  :viscosity,
  :repeats,
]

const unit_label = "Method speed unit"

// Types a figure, and notes what the technician now means the fields to hold. A speed goes with
// the unit that's beside it, and a radius with the other radius.
fn retype(tab: BrowserTab, field: Field, text: Str, edit own: Map<Text, Text>) {
  tab.type(field.label, text)
  own[field.label] = text
  if field is :method_speed { own[unit_label] = tab.value(unit_label) }
  if field is :method_bottom | :method_surface {
    for label in [bottom, surface] { own[label] = tab.value(label) }
  }
}

fn press_every_undo(tab: BrowserTab, is_oldest_first: Bool) {
  position = if is_oldest_first { "last" } else { "first" }
  while tab.is_visible("Undo") {
    tab.click(css(".toast:{position}-child button", text: "Undo"))
  }

  if tab.count(css(".toast"), showing: "radii were kept") == 1 { tab.click("Dismiss") }
  expect tab.count(css(".toast")) == 0
}

// A page takes a second to open, so this has a few long sessions in place of many short ones.
test "after every Undo on offer, each field has what was last typed in it, in either tab" {
  set_time_limit(120s)
  var draw = random.new(each(1, 2, 3)), own = Map<Text, Text>()
  (tab, other) = (open_tab("/"), open_tab("/"))
  tab.type(unit_label, "× g")
  for field in filled_fields { retype(tab, field, "2.01", edit own) }

  for step in 1..=40 {
    match draw.below(6) {
      0 => tab.type("Liquid", KnownLiquid.all[draw.below(KnownLiquid.all.size)].label)
      1 | 2 => load(tab, Example.all[draw.below(Example.all.size)].label)
      3 | 4 => {
        // Nothing ready-made has this figure, and no earlier step typed it.
        (field, text) = (filled_fields[draw.below(filled_fields.size)], "{step}.01")
        retype(if draw.below(2) == 0 { tab } else { other }, field, text, edit own)
      }
      else => {
        press_every_undo(tab, draw.below(2) == 0)
        for label, text in own { expect (label, tab.value(label)) == (label, text) }
      }
    }
  }
}
