import ./examples

type Change = remove(u8) | put_back(u8) | give_up(u8) | move_up(u8) | add_copy(u8)

// The model keeps a removed step in its list, and only hides it.
data Slot { name: Text, removal: Removed<Step>? = none }

fn places(slots: [Slot], is_removed: Bool) -> List<Int> {
  List.filled_by(slots.size, at => at).filter(at => (slots[at].removal is not none) == is_removed)
}

test "steps go back where they'd be if they had only been hidden" (changes: List<Change>) {
  var whole = Preparation(examples.first_sheet()), slots: List<Slot> = [Slot { name: "" }]
  for turn, change in List.filled(5, Change.add_copy(0)) + changes {
    (shown, hidden) = (places(slots, false), places(slots, true))
    match change {
      :remove(pick) => {
        at = pick % shown.size
        slots[shown[at]].removal = whole.remove(whole.steps[at].id)
      }
      :put_back(pick) | :give_up(pick) => {
        if hidden.is_empty() { continue }
        at = hidden[pick % hidden.size]
        removed = slots[at].removal.take() else panic("a hidden step was removed")
        if change is :give_up(_) { whole.give_up(removed) } else { _ = whole.put_back(removed) }

        if change is :give_up(_) or shown.size == max_steps { _ = slots.remove(at) }
      }
      :move_up(pick) => {
        at = pick % shown.size
        whole.move(whole.steps[at].id, -1)
        if at > 0 { slots.swap(shown[at], shown[at - 1]) }
      }
      :add_copy(pick) => {
        at = pick % shown.size
        added = whole.add_copy(whole.steps[at].id) else continue
        whole.change_step(added, it => it.name = "{turn}")
        slots.insert(shown[at] + 1, Slot { name: "{turn}" })
      }
    }

    expect whole.steps.map(step => step.name) == places(slots, false).map(at => slots[at].name)
  }
}
