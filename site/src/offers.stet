// Loads the examples and the listed liquids, and keeps one Undo on offer for them. What an Undo
// restores is decided in undo.stet.
import widgets/toasts
import ./bench
import ./examples { Example, KnownLiquid }
import ./report
import ./sheet { Part }
import ./undo { Fill, Swap }

// The offer to take back the figures that were filled into one step.
data StepOffer { notice: Text, fill: Fill }

// Taking back a whole method brings back the selection and the offer that there were before it.
data MethodOffer { swap: Swap, selected: Int, earlier: StepOffer? }

type Offer = step(StepOffer) | method(MethodOffer)

// What Undo would take back, for as long as it's offered.
var undoable: Offer? = none

// Trading one listed liquid for another loses nothing, so that needs no Undo.
pub fn choose_liquid(known: KnownLiquid) {
  part = Part { entries: known.entries() }
  if bench.listed_liquid is not none and @undoable is none {
    id = bench.entries.step.id
    bench.change(it => it.change(id, entries => entries.fill_part(part)))
  } else {
    fill_selected(part, "Filled in the figures for “{known.label}”.")
  }
}

// An example leaves the technician's own centrifuge, tubes and grains as they are.
pub fn load_example(example: Example) { fill_selected(example.part(), "Loaded “{example.label}”.") }

fn fill_selected(part: Part, notice: Text) {
  id = bench.entries.step.id
  earlier = if @undoable is some(:step(offer)) { some(copy offer.fill) } else { none }
  fill = bench.change(it => undo.fill_in(edit it, id, part, earlier)) else return

  has_new_radii = fill.before.shared.method_radii() != fill.after.shared.method_radii()
  remark = if has_new_radii and bench.sheets.size > 1 {
    " The method's radii have changed, for every step."
  } else {
    ""
  }

  @undoable = Offer.step(StepOffer { notice: "{notice}{remark}", fill })
}

pub fn load_preparation() {
  (standing, selected, earlier): (Swap?, Int, StepOffer?) = match copy @undoable {
    some(:method(offer)) => (some(offer.swap), offer.selected, offer.earlier)
    some(:step(offer)) => (none, bench.entries.step.id, some(offer))
    none => (none, bench.entries.step.id, none)
  }

  swap = bench.change(
    it => undo.swap_in(edit it, examples.preparation_steps(), examples.method_radii, standing)
  )
  bench.select(swap.after.steps[0].id)
  @undoable = Offer.method(MethodOffer { swap, selected, earlier })
}

task offer_undo {
  restart on @undoable

  offer = copy @undoable else return
  notice = match offer {
    :step(filled) => filled.notice
    :method(_) => "Loaded “{examples.preparation_label}”."
  }

  // A toast with no duration stays until it's used or dismissed, or this task starts again.
  is_undone = await toasts.show_with_button(notice, "Undo", duration: 0s)
  @undoable = none
  if not is_undone { return }
  match offer {
    :step(filled) => undo_fill(filled.fill)
    :method(swapped) => undo_swap(swapped)
  }
}

fn undo_fill(fill: Fill) {
  bench.change(it => it.change(fill.after.step.id, entries => undo.take_back(edit entries, fill)))
  if fill.lost_radii(bench.whole.shared.method_radii()) is some(radii) {
    toasts.show(report.radii_kept(radii), kind: :warning, duration: 0s)
  }
}

fn undo_swap(offer: MethodOffer) {
  bench.change(it => undo.swap_back(edit it, offer.swap))
  bench.select(offer.selected)
  @undoable = offer.earlier.map(filled => Offer.step(filled))
}

// This watches the entries, since another tab can change them too.
task withdraw_undo {
  run while match @undoable {
    some(:step(offer)) => bench.whole.position(offer.fill.after.step.id) is none
    some(:method(offer)) => not offer.swap.stands(bench.whole)
    none => false
  }

  @undoable = none
}
