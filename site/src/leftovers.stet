// Follows each kind of grain through a method, for as far as its entries are right.
import ./grain_row { GrainRow }
import ./preparation { Preparation }
import ./shares { Share, Stage }
import ./sheet { Sheet }

// What's left after each step, up to the first that has a mistake. A mistaken grain has no shares.
pub data Trail { row: GrainRow, left: List<Share> }

// A wanted grain that ends too low, and the position of the step that loses the most of it.
pub data Loss { left: Share, costliest: Size }

fn stage_of(entries: Sheet) -> Stage? {
  claim (result is not none) == entries.is_complete()
  claim if result is some(stage) {
    entries.entered(:liquid_density) == stage.liquid.density
      and entries.entered(:viscosity) == stage.liquid.viscosity
      and entries.entered_whole(:repeats) == stage.repeats
      and entries.transfer()?.spin == stage.spin
      and entries.step.keep == stage.keep
  }

  Stage {
    liquid: try entries.liquid(),
    spin: (try entries.transfer()).spin,
    keep: entries.step.keep,
    repeats: try entries.repeats(),
  }
}

fn stages_of(sheets: [Sheet]) -> List<Stage> {
  claim result.size <= sheets.size and every at, stage in result { stage_of(sheets[at]) == stage }
  claim result.size == sheets.size or not sheets[result.size].is_complete()

  var stages = List<Stage>()
  for entries in sheets { stages.push(stage_of(entries) else break) }
  stages
}

fn trail_of(row: GrainRow, stages: [Stage]) -> Trail {
  Trail {
    row,
    left: if row.grain() is some(grain) { shares.left_after(grain, stages) } else { [] },
  }
}

pub fn trails(whole: Preparation) -> List<Trail> {
  spec sheets = whole.sheets()
  claim result.map(trail => trail.row) == whole.shared.grains

  // What's left never rises.
  claim every trail in result {
    every later in 0..trail.left.size {
      every earlier in 0..later { trail.left[later].is_at_most(trail.left[earlier]) }
    }
  }

  // By the densities as they're typed, none of a lighter grain is left once a pellet is kept.
  claim every trail in result {
    trail.left.size <= sheets.size and every later in 0..trail.left.size {
      every earlier in 0..=later {
        if is_lighter(trail.row, sheets[earlier]) and sheets[earlier].step.keep is :pellet {
          trail.left[later] is :nothing
        }
      }
    }
  }

  // A grain that's filled in is followed up to the first step with a mistake, and no further.
  claim every trail in result {
    if trail.row.grain() is not none {
      every at in 0..trail.left.size { sheets[at].is_complete() }
        and (trail.left.size == sheets.size or not sheets[trail.left.size].is_complete())
    }
  }

  stages = stages_of(whole.sheets())
  whole.shared.grains.map(row => trail_of(row, stages))
}

spec fn is_lighter(row: GrainRow, entries: Sheet) -> Bool {
  row.entered_density() is some(grain)
    and entries.entered(:liquid_density) is some(liquid)
    and grain < liquid
}

// Nothing is known about the end while any step has a mistake.
pub fn Trail.end(self, step_count: Int) -> Share? {
  if @left.size == step_count { @left.last() } else { none }
}

pub fn Trail.loss(self, step_count: Int) -> Loss? {
  claim (result is not none)
    == (@row.is_wanted
      and @left.size == step_count
      and @left.last() is some(last)
      and last.percent() < 95)
  claim if result is some(found) {
    @left.last() == found.left and found.costliest == shares.costliest(@left)
  }

  left = try @end(step_count)
  if not @row.is_wanted or left.percent() >= 95 { return none }
  Loss { left, costliest: shares.costliest(@left) }
}
