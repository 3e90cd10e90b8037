// A whole method: its steps in order, and the entries that they share. This is what's saved.
import json { Json }
import ./field { Field }
import ./gaps { Gaps, Removed }
import ./loading { Run }
import ./old_saves { SheetV1 }
import ./shared { Shared }
import ./sheet { Sheet }
import ./step { Step }

pub const max_steps = 20

// An edit or an Undo finds its step by the id, so no id is ever given out twice.
pub type Preparation {
  pub shared: Shared,
  pub readonly steps: List<Step>,
  step_gaps: Gaps = Gaps(),
  last_id: Int,
}
  claim 1 <= @steps.size <= max_steps
  claim every step in @steps { step.id <= @last_id }
  // allow(slow-guard): the first claim refuses a save with more than 20 steps.
  claim every later in 0..@steps.size {
    every earlier in 0..later { @steps[earlier].id != @steps[later].id }
  }

pub Preparation is Json {
  is_saved = true
  version = 2
  fn upgrade(take old: SheetV1) -> Preparation { Preparation(old.sheet()) }
}

pub fn Preparation.new(only: Sheet) -> Preparation {
  Preparation { shared: only.shared, steps: [only.step], last_id: only.step.id }
}

pub fn Preparation.position(self, id: Int) -> Size? { @steps.find_where(step => step.id == id) }

// Another tab may have removed the step.
pub fn Preparation.sheet(self, id: Int) -> Sheet? {
  Sheet { shared: @shared, step: @steps[try @position(id)] }
}

pub fn Preparation.sheets(self) -> List<Sheet> {
  @steps.map(step => Sheet { shared: @shared, step })
}

// Takes in a sheet's step and its shared entries, unless that step has gone.
pub fn Preparation.put(edit self, changed: Sheet) {
  claim @steps.size == old @steps.size
  claim every at, step in old @steps {
    identical(@steps[at], if step.id == changed.step.id { changed.step } else { step })
  }

  claim identical(
    @shared,
    if (old self).position(changed.step.id) is none { old @shared } else { changed.shared },
  )

  position = @position(changed.step.id) else return
  @steps[position] = changed.step
  @shared = changed.shared
}

// Does nothing if the step has gone.
pub fn Preparation.change(edit self, id: Int, make_change: fn(edit Sheet)) {
  var changed = @sheet(id) else return
  make_change(edit changed)
  @put(changed)
}

pub fn Preparation.enter(edit self, id: Int, field: Field, text: Str) {
  // A step's own entry is on no other step's sheet, so it can't change another's speed or time.
  claim if field is :method_speed | :method_time | :liquid_density | :viscosity | :repeats {
    @has_only_changed(id, old self)
  }

  claim if @sheet(id) is some(changed) { changed.text(field) == text }

  @change(id, it => it.enter(field, text))
}

// This is for a step's name, its speed's unit and what it keeps.
pub fn Preparation.change_step(edit self, id: Int, make_change: fn(edit Step)) {
  claim @has_only_changed(id, old self)

  position = @position(id) else return
  var step = copy @steps[position]
  make_change(edit step)
  @steps[position] = Step { ..step, id }
}

spec fn Preparation.has_only_changed(self, id: Int, before: Preparation) -> Bool {
  @steps.size == before.steps.size and every at, entries in before.sheets() {
    entries.step.id == id or identical(@sheets()[at], entries)
  }
}

// Swaps a step with the one before it if `change` is -1, or the one after it if that's 1.
pub fn Preparation.move(edit self, id: Int, change: Int) {
  claim identical(@shared, old @shared) and @steps.size == old @steps.size
  claim match (old self).position(id) {
    some(from) if 0 <= from + change < @steps.size => every at in 0..@steps.size {
      source = if at == from { from + change } else if at == from + change { from } else { at }
      identical(@steps[at], (old @steps)[source])
    }
    else => identical(self, old self)
  }

  position = @position(id) else return
  if 0 <= position + change < @steps.size { @steps.swap(position, position + change) }
}

// The only step can't be removed.
pub fn Preparation.remove(edit self, id: Int) -> Removed<Step>? {
  claim identical(@shared, old @shared)
  claim match result {
    some(Removed { row: step, position: at, .. }) =>
      step.id == id and old @steps == @steps[..at] + [step] + @steps[at..]
    none => identical(self, old self) and (@steps.size == 1 or @position(id) is none)
  }

  position = try @position(id)
  if @steps.size == 1 { return none }
  Removed { row: @steps.remove(position), position, gap: @step_gaps.leave(position) }
}

// Puts a removed step in its gap, and returns its new id. If the list is full, the step is given
// up.
pub fn Preparation.put_back(edit self, removed: Removed<Step>) -> Int? {
  claim identical(@shared, old @shared)
  claim match result {
    some(id) => @position(id) is some(at)
      and @steps == old @steps[..at] + [Step { ..removed.row, id }] + old @steps[at..]
    none => identical(@steps, old @steps) and @steps.size == max_steps
  }

  if @steps.size == max_steps {
    @give_up(removed)
    return none
  }

  @insert(@step_gaps.reclaim(removed.gap, @steps.size), removed.row)
}

// This is for a removed step that won't come back.
pub fn Preparation.give_up(edit self, removed: Removed<Step>) { @step_gaps.close(removed.gap) }

// The step gets a new id, which is returned unless the list is full.
fn Preparation.insert(edit self, position: Size, step: Step) -> Int? {
  proved require position <= @steps.size
  claim identical(@shared, old @shared)
  claim match result {
    some(id) => @steps == old @steps[..position] + [Step { ..step, id }] + old @steps[position..]
    none => identical(self, old self) and @steps.size == max_steps
  }

  if @steps.size == max_steps { return none }
  @last_id += 1
  @steps.insert(position, Step { ..step, id: @last_id })
  @last_id
}

// Puts a copy of a step after it, and returns the copy's id.
pub fn Preparation.add_copy(edit self, id: Int) -> Int? {
  position = try @position(id)
  added = try @insert(position + 1, @steps[position])
  @step_gaps.make_room(position + 1)
  added
}

// The steps get new ids, so nothing that was meant for an old step reaches one of them.
pub fn Preparation.replace_steps(edit self, fresh: [Step]) {
  require 1 <= fresh.size <= max_steps

  @steps = List.filled_by(fresh.size, at => Step { ..fresh[at], id: @last_id + at + 1 })
  @last_id += fresh.size
}

pub fn Preparation.restore_steps(edit self, earlier: Preparation) {
  @steps = earlier.steps
  @last_id = max(@last_id, earlier.last_id)
}

// In seconds. The longest spins that can be entered add up to more than an Int holds.
pub fn Preparation.total_spinning(self, runs: [Run]) -> i128? {
  claim (result is not none) == every entries in @sheets() {
    entries.transfer() is not none and entries.repeats() is not none
  }

  var one_run: i128 = 0
  for entries in @sheets() {
    one_run += i128((try entries.transfer()).spin.seconds) * try entries.repeats()
  }

  one_run * runs.size
}
