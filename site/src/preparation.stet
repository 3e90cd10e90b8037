// A whole method: its steps in order, and the entries that they share. This is what's saved.
import json { Json }
import ./old_saves { SheetV1 }
import ./sheet { Shared, Sheet, Step }

pub const max_steps = 20

// An edit or an Undo finds its step by the id, so no id is ever given out twice.
pub type Preparation { pub shared: Shared, pub readonly steps: List<Step>, last_id: Int }
  claim 1 <= @steps.size <= max_steps
  claim every step in @steps { step.id <= @last_id }
  claim every later in 0..@steps.size {
    every earlier in 0..later { @steps[earlier].id != @steps[later].id }
  }

pub Preparation is Json {
  is_saved = true
  version = 2
  fn upgrade(take old: SheetV1) -> Preparation { Preparation(old.sheet()) }
}

pub fn Preparation.new(only: Sheet) -> Preparation {
  Preparation { shared: only.shared, steps: [only.step], last_id: only.step.id }
}

pub fn Preparation.position(self, id: Int) -> Size? { @steps.find_where(step => step.id == id) }

// Another tab may have removed the step.
pub fn Preparation.sheet(self, id: Int) -> Sheet? {
  Sheet { shared: @shared, step: @steps[try @position(id)] }
}

pub fn Preparation.sheets(self) -> List<Sheet> {
  claim result == @steps.map(step => Sheet { shared: @shared, step })

  @steps.map(step => Sheet { shared: @shared, step })
}

// Every edit to a step comes through here.
pub fn Preparation.put(edit self, changed: Sheet) {
  claim @steps.size == old @steps.size
  claim every at, step in old @steps {
    identical(@steps[at], if step.id == changed.step.id { changed.step } else { step })
  }

  claim identical(
    @shared,
    if (old self).position(changed.step.id) is none { old @shared } else { changed.shared },
  )

  position = @position(changed.step.id) else return
  @steps[position] = changed.step
  @shared = changed.shared
}

// Does nothing if the step has gone.
pub fn Preparation.change(edit self, id: Int, make_change: fn(edit Sheet)) {
  var changed = @sheet(id) else return
  make_change(edit changed)
  @put(changed)
}

// Puts a copy of a step after it, and returns the copy's id.
pub fn Preparation.add_copy(edit self, id: Int) -> Int? {
  claim identical(@shared, old @shared)
  claim match (result, (old self).position(id)) {
    (some(added), some(at)) =>
      @steps == old @steps[..at + 1] + [Step { ..old @steps[at], id: added }] + old @steps[at + 1..]
    (some(_), none) => false
    (none, found) => identical(self, old self) and (found is none or @steps.size == max_steps)
  }

  position = try @position(id)
  if @steps.size == max_steps { return none }
  @last_id += 1
  @steps.insert(position + 1, Step { ..@steps[position], id: @last_id })
  @last_id
}

// In seconds. The longest spins that can be entered add up to more than an Int holds.
pub fn Preparation.total_spinning(self) -> i128? {
  var one_run: i128 = 0
  for entries in @sheets() {
    one_run += i128((try entries.transfer()).spin.seconds) * try entries.repeats()
  }

  one_run * (try @sheets()[0].runs()).size
}
