// The page's state: one method, which is saved in the browser, and the answers that follow it.
import storage
import widgets/dialog
import widgets/toasts
import ./counts
import ./examples { Example, KnownLiquid }
import ./field { Field }
import ./grain_list
import ./grain_row { GrainRow }
import ./leftovers
import ./preparation { Preparation }
import ./report
import ./settling { Keep }
import ./sheet { Part, Sheet }
import ./speed { Dial }
import ./step { SpeedUnit, Step }
import ./timer { Timer }
import ./undo { Fill, Swap }

live store = storage.slot("worksheet", Preparation(examples.first_sheet()))

// The selected step's id. Each tab has its own, so that one never changes the other's readout.
live selection = storage.slot("selected_step", 0, area: :session, shows_notice: false)

data StepOffer { notice: Text, fill: Fill }

// Taking back a whole method brings back the selection and the offer that there were before it.
data MethodOffer { swap: Swap, selected: Int, earlier: StepOffer? }

type Offer = step(StepOffer) | method(MethodOffer)

// What Undo would take back, for as long as it's offered.
var undoable: Offer? = none

var is_asking_to_replace = false

pub live whole = @store.value
pub live sheets = @whole.sheets()
pub live selected_at = @whole.position(@selection.value) else 0
pub live entries = @sheets[@selected_at]
pub live method = @entries.method()
pub live transfer = @entries.transfer()
pub live liquid = @entries.liquid()
pub live liquid_density = @entries.liquid_density()
pub live listed_liquid = if @liquid is some(liquid) { examples.known_liquid(liquid) } else { none }
pub live runs = counts.runs(@whole.shared)
pub live trails = leftovers.trails(@whole)

// Changes the method as it's now saved, which another tab may just have done too.
pub fn change<R: Owned>(make_change: pure fn(edit Preparation) -> R) -> R {
  @store.change(make_change)
}

pub fn select(id: Int) { @selection.set(id) }

// The first step stands in for one that's gone or was never selected. Selecting it keeps the
// entries on that step when it's moved, in this tab or another.
task select_stand_in {
  run while @selection.value != @entries.step.id

  select(@entries.step.id)
}

pub fn add_step() {
  id = @entries.step.id
  if change(it => it.add_copy(id)) is some(added) { select(added) }
}

pub fn move_step(id: Int, places: Int) { change(it => it.move(id, places)) }

pub fn enter(field: Field, text: Str) {
  id = @entries.step.id
  change(it => it.enter(id, field, text))
}

pub fn choose_speed_unit(unit: SpeedUnit) { change_step(it => it.speed_unit = unit) }

pub fn name_step(name: Str) { change_step(it => it.name = name) }

pub fn choose_keep(keep: Keep) { change_step(it => it.keep = keep) }

fn change_step(make_change: pure fn(edit Step)) {
  id = @entries.step.id
  change(it => it.change_step(id, make_change))
}

fn change_sheet(make_change: pure fn(edit Sheet)) {
  id = @entries.step.id
  change(it => it.change(id, make_change))
}

pub fn choose_dial(dial: Dial) { change(it => it.shared.dial = dial) }

pub fn choose_timer(chosen: Timer) { change(it => it.shared.timer = chosen) }

// Trading one listed liquid for another loses nothing, so that needs no Undo.
pub fn choose_liquid(known: KnownLiquid) {
  part = Part { entries: known.entries() }
  if @listed_liquid is not none and @undoable is none {
    change_sheet(it => it.fill_part(part))
  } else {
    fill_in(part, "Filled in the figures for “{known.label}”.")
  }
}

// An example leaves the technician's own centrifuge, tubes and grains as they are.
pub fn load_example(example: Example) { fill_in(example.part(), "Loaded “{example.label}”.") }

fn fill_in(part: Part, notice: Text) {
  id = @entries.step.id
  earlier = if @undoable is some(:step(offer)) { some(copy offer.fill) } else { none }
  fill = change(it => undo.fill_in(edit it, id, part, earlier)) else return

  has_new_radii = fill.before.shared.method_radii() != fill.after.shared.method_radii()
  remark = if has_new_radii and @sheets.size > 1 {
    " The method's radii have changed, for every step."
  } else {
    ""
  }

  @undoable = Offer.step(StepOffer { notice: "{notice}{remark}", fill })
}

pub fn choose_preparation() {
  if @whole.steps.size > 1 { @is_asking_to_replace = true } else { load_preparation() }
}

// An Undo or another tab can change the number of steps while the question is open.
task ask_to_replace {
  run while @is_asking_to_replace
  restart on @whole.steps.size

  is_agreed = await dialog.confirm(
    "Replace your {@whole.steps.size.with_noun("step")}?",
    detail: "“{examples.preparation_label}” takes the place of your whole method. You can undo that until you change a step or the method's radii, or reload the page.",
    accept: "Replace",
    is_destructive: true,
  )
  @is_asking_to_replace = false
  if is_agreed { load_preparation() }
}

fn load_preparation() {
  (standing, selected, earlier): (Swap?, Int, StepOffer?) = match copy @undoable {
    some(:method(offer)) => (some(offer.swap), offer.selected, offer.earlier)
    some(:step(offer)) => (none, @entries.step.id, some(offer))
    none => (none, @entries.step.id, none)
  }

  swap = change(
    it => undo.swap_in(edit it, examples.preparation_steps(), examples.method_radii, standing)
  )
  select(swap.after.steps[0].id)
  @undoable = Offer.method(MethodOffer { swap, selected, earlier })
}

task offer_undo {
  restart on @undoable

  offer = copy @undoable else return
  notice = match offer {
    :step(filled) => filled.notice
    :method(_) => "Loaded “{examples.preparation_label}”."
  }

  // A toast with no duration stays until it's used or dismissed, or this task starts again.
  is_undone = await toasts.show_with_button(notice, "Undo", duration: 0s)
  @undoable = none
  if is_undone { take_back(offer) }
}

fn take_back(offer: Offer) {
  match offer {
    :step(StepOffer { fill, .. }) => {
      change(it => it.change(fill.after.step.id, entries => undo.take_back(edit entries, fill)))
      if fill.lost_radii(@whole.shared.method_radii()) is some(radii) {
        toasts.show(report.radii_kept(radii), kind: :warning, duration: 0s)
      }
    }
    :method(MethodOffer { swap, selected, earlier }) => {
      change(it => undo.swap_back(edit it, swap))
      select(selected)
      @undoable = earlier.map(filled => Offer.step(filled))
    }
  }
}

// This watches the entries, since another tab can change them too.
task withdraw_undo {
  run while match @undoable {
    some(:step(offer)) => @whole.position(offer.fill.after.step.id) is none
    some(:method(offer)) => not offer.swap.stands(@whole)
    none => false
  }

  @undoable = none
}

pub fn allow_only_pairs(is_on: Bool) { change(it => it.shared.pairs_only = is_on) }

pub fn add_samples(count: Int) { change(it => counts.add_samples(edit it.shared, count)) }

pub fn add_grain(row: GrainRow) -> Int? { change(it => grain_list.add(edit it.shared, row)) }

pub fn change_grain(changed: GrainRow) { change(it => grain_list.change(edit it.shared, changed)) }
