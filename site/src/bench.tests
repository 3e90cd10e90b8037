import random
import test_tabs { BrowserTab, css, open_tab }
import ./helpers { load }

with test_tabs

// The fields that a ready-made method fills in.
const filled_fields = [
  Field.method_speed,
  :method_time,
  :method_bottom,
  :method_surface,
  :liquid_density,
  :viscosity,
  :repeats,
]

const unit_label = "Method speed unit"

const radius_labels = [Field.method_bottom.label, Field.method_surface.label]

// Types a figure, and notes what the technician now means the fields to hold. A speed goes with
// the unit that's beside it, and a radius with the other radius.
fn retype(tab: BrowserTab, field: Field, text: Str, edit own: Map<Text, Text>) {
  tab.type(field.label, text)
  own[field.label] = text
  if field is :method_speed { own[unit_label] = tab.value(unit_label) }
  if field is :method_bottom | :method_surface {
    for label in radius_labels { own[label] = tab.value(label) }
  }
}

fn press_every_undo(tab: BrowserTab, is_oldest_first: Bool) {
  position = if is_oldest_first { "last" } else { "first" }
  while tab.is_visible("Undo") {
    tab.click(css(".toast:{position}-child button", text: "Undo"))
  }

  if tab.count(css(".toast"), showing: "radii were kept") == 1 { tab.click("Dismiss") }
  expect tab.count(css(".toast")) == 0
}

// A page takes a second to open, so this has a few long sessions in place of many short ones.
test "after every Undo on offer, each field has what was last typed in it, in either tab" {
  set_time_limit(120s)
  var draw = random.new(each(1, 2, 3)), own = Map<Text, Text>()
  (tab, other) = (open_tab("/"), open_tab("/"))
  tab.type(unit_label, "× g")
  for field in filled_fields { retype(tab, field, "2.01", edit own) }

  for step in 1..=40 {
    match draw.below(6) {
      0 => tab.type("Liquid", KnownLiquid.all[draw.below(KnownLiquid.all.size)].label)
      1 | 2 => load(tab, Example.all[draw.below(Example.all.size)].label)
      3 | 4 => {
        // Nothing ready-made has this figure, and no earlier step typed it.
        (field, text) = (filled_fields[draw.below(filled_fields.size)], "{step}.01")
        retype(if draw.below(2) == 0 { tab } else { other }, field, text, edit own)
      }
      else => {
        press_every_undo(tab, draw.below(2) == 0)
        for label, text in own { expect (label, tab.value(label)) == (label, text) }
      }
    }
  }
}
