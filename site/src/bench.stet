// The page's state: one worksheet, which is saved in the browser, and the answers that follow it.
import storage
import widgets/toasts
import ./examples { Example, KnownLiquid }
import ./sheet { Field, GrainRow, Part, SpeedUnit }
import ./speed { Dial }
import ./undo { Fill }

live store = storage.slot("worksheet", examples.first_sheet())

// What Undo would take back, for as long as it's offered.
var undoable: Fill? = none

pub live entries = @store.value
pub live method = @entries.method()
pub live transfer = @entries.transfer()
pub live liquid = @entries.liquid()
pub live liquid_density = @entries.liquid_density()
pub live listed_liquid = if @liquid is some(liquid) { examples.known_liquid(liquid) } else { none }
pub live runs = @entries.runs()

pub fn enter(field: Field, text: Str) { @store.change(it => it.enter(field, text)) }

pub fn choose_speed_unit(unit: SpeedUnit) { @store.change(it => it.speed_unit = unit) }

pub fn choose_dial(dial: Dial) { @store.change(it => it.dial = dial) }

// Trading one listed liquid for another loses nothing, so that needs no Undo.
pub fn choose_liquid(known: KnownLiquid) {
  part = Part { entries: known.entries() }
  if @listed_liquid is not none and @undoable is none {
    _ = @store.change(it => undo.fill_in(edit it, part, none))
  } else {
    fill_in(part, "Filled in the figures for “{known.label}”.")
  }
}

// An example leaves the technician's own centrifuge, tubes and grains as they are.
pub fn load_example(example: Example) { fill_in(example.part(), "Loaded “{example.label}”.") }

action fill_in(part: Part, notice: Text) {
  restart if running

  earlier = copy @undoable
  fill = @store.change(it => undo.fill_in(edit it, part, earlier))
  @undoable = fill

  // A toast with no duration stays until it's used or dismissed, or this action starts again.
  is_undone = await toasts.show_with_button(notice, "Undo", duration: 0s)
  @undoable = none
  if is_undone { @store.change(it => undo.take_back(edit it, fill)) }
}

pub fn allow_only_pairs(is_on: Bool) { @store.change(it => it.pairs_only = is_on) }

pub fn add_samples(change: Int) { @store.change(it => it.add_samples(change)) }

pub fn add_grain(row: GrainRow) -> Int? {
  @store.change(it => it.insert_grain(it.grains.size, row))
}

pub fn change_grain(changed: GrainRow) {
  @store.change(it => {
    for edit row in it.grains {
      if row.id == changed.id { row = copy changed }
    }
  })
}

pub action remove_grain(id: Int) {
  overlap if running

  (position, row) = @store.change(it => it.remove_grain(id)) else return
  if not await toasts.show_with_button("Removed {row.title()}.", "Undo") { return }
  if @store.change(it => it.insert_grain(position, row)) is none {
    toasts.show("The list is full, so {row.title()} can't go back.", kind: :warning)
  }
}
