// The page's state: one method, which is saved in the browser, the answers that follow it, and the
// plain edits. Edits that can be undone are in offers.stet and removals.stet.
import storage
import ./counts
import ./examples
import ./field { Field }
import ./grain_list
import ./grain_row { GrainRow }
import ./leftovers
import ./preparation { Preparation }
import ./settling { Keep }
import ./speed { Dial }
import ./step { SpeedUnit, Step }
import ./timer { Timer }

live store = storage.slot("worksheet", Preparation(examples.first_sheet()))

// The selected step's id. Each tab has its own, so that one never changes the other's readout.
live selection = storage.slot("selected_step", 0, area: :session, shows_notice: false)

pub live whole = @store.value
pub live sheets = @whole.sheets()
pub live selected_at = @whole.position(@selection.value) else 0
pub live entries = @sheets[@selected_at]
pub live method = @entries.method()
pub live transfer = @entries.transfer()
pub live liquid = @entries.liquid()
pub live liquid_density = @entries.liquid_density()
pub live listed_liquid = if @liquid is some(liquid) { examples.known_liquid(liquid) } else { none }
pub live runs = counts.runs(@whole.shared)
pub live trails = leftovers.trails(@whole)

// Changes the method as it's now saved, which another tab may just have done too.
pub fn change<R: Owned>(make_change: pure fn(edit Preparation) -> R) -> R {
  @store.change(make_change)
}

pub fn select(id: Int) { @selection.set(id) }

// The first step stands in for one that's gone or was never selected. Selecting it keeps the
// entries on that step when it's moved, in this tab or another.
task select_stand_in {
  run while @selection.value != @entries.step.id

  select(@entries.step.id)
}

pub fn add_step() {
  id = @entries.step.id
  if change(it => it.add_copy(id)) is some(added) { select(added) }
}

pub fn move_step(id: Int, places: Int) { change(it => it.move(id, places)) }

pub fn enter(field: Field, text: Str) {
  id = @entries.step.id
  change(it => it.enter(id, field, text))
}

pub fn choose_speed_unit(unit: SpeedUnit) { change_step(it => it.speed_unit = unit) }

pub fn name_step(name: Str) { change_step(it => it.name = name) }

pub fn choose_keep(keep: Keep) { change_step(it => it.keep = keep) }

fn change_step(make_change: pure fn(edit Step)) {
  id = @entries.step.id
  change(it => it.change_step(id, make_change))
}

pub fn choose_dial(dial: Dial) { change(it => it.shared.dial = dial) }

pub fn choose_timer(chosen: Timer) { change(it => it.shared.timer = chosen) }

pub fn allow_only_pairs(is_on: Bool) { change(it => it.shared.pairs_only = is_on) }

pub fn add_samples(count: Int) { change(it => counts.add_samples(edit it.shared, count)) }

pub fn add_grain(row: GrainRow) -> Int? { change(it => grain_list.add(edit it.shared, row)) }

pub fn change_grain(changed: GrainRow) { change(it => grain_list.change(edit it.shared, changed)) }
