// Removes a step or a grain, and offers for ten seconds to put it back.
import widgets/toasts
import ./bench
import ./gaps { Removed }
import ./grain_list
import ./grain_row { GrainRow }
import ./preparation { Preparation }
import ./step { Step }

pub action remove_step(id: Int) {
  overlap if running

  was_selected = id == bench.entries.step.id
  removed = bench.change(it => it.remove(id)) else return
  if was_selected {
    bench.select(bench.whole.steps[min(removed.position, bench.whole.steps.size - 1)].id)
  }

  restored = await offer_back(:step(removed)) else return
  if was_selected { bench.select(restored) }
}

pub action remove_grain(id: Int) {
  overlap if running

  removed = bench.change(it => grain_list.remove(edit it.shared, id)) else return
  _ = await offer_back(:grain(removed))
}

// Waits until Undo is pressed or has gone, and returns the row's id if it went back.
fn offer_back(removal: Removal) -> Int? {
  title = removal.title()
  if not await toasts.show_with_button("Removed {title}.", "Undo") {
    bench.change(it => removal.give_up(edit it))
    return none
  }

  restored = bench.change(it => removal.put_back(edit it))
  if restored is none {
    toasts.show("The {removal.holder()} is full, so {title} can't go back.", kind: :warning)
  }

  restored
}

type Removal = step(Removed<Step>) | grain(Removed<GrainRow>)

fn Removal.title(self) -> Text {
  match self {
    :step(removed) => "“{removed.row.title(removed.position + 1)}”"
    :grain(removed) => removed.row.title()
  }
}

// What a notice calls the list that the row was in.
fn Removal.holder(self) -> Str {
  match self {
    :step(_) => "method"
    :grain(_) => "list"
  }
}

fn Removal.put_back(self, edit whole: Preparation) -> Int? {
  match self {
    :step(removed) => whole.put_back(removed)
    :grain(removed) => grain_list.put_back(edit whole.shared, removed)
  }
}

fn Removal.give_up(self, edit whole: Preparation) {
  match self {
    :step(removed) => whole.give_up(removed)
    :grain(removed) => grain_list.give_up(edit whole.shared, removed)
  }
}
