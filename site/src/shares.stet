// How much of a kind of grain is left, as something is thrown away after each spin.
import ./settling { Grain, Keep, Liquid }
import ./spin { Spin }
import ./units { Repeats }

pub type Fraction = F64 where 0.0 <= it <= 1.0

// A part is more than nothing and less than everything, even if its float has rounded to 0 or 1.
pub type Share = nothing | part(Fraction) | everything

// All that a grain goes through in one step.
pub data Stage { liquid: Liquid, spin: Spin, keep: Keep, repeats: Repeats }

pub fn Share.amount(self) -> Fraction {
  match self {
    :nothing => 0.0
    :part(fraction) => fraction
    :everything => 1.0
  }
}

// Rounded down.
pub fn Share.percent(self) -> Int {
  claim (result == 100) == (self is :everything)

  if self is :everything { 100 } else { (100.0 * @amount()).floor().to_int_clamped(0, 99) }
}

pub spec fn Share.is_at_most(self, other: Share) -> Bool {
  @amount() <= other.amount()
    and (self is not :everything or other is :everything)
    and (self is :nothing or other is not :nothing)
}

fn Share.rest(self) -> Share {
  match self {
    :nothing => :everything
    :part(fraction) => :part(1.0 - fraction)
    :everything => :nothing
  }
}

fn Share.times(self, other: Share) -> Share {
  claim result.is_at_most(self)

  match (self, other) {
    (:nothing, _) | (_, :nothing) => :nothing
    (:everything, :everything) => :everything
    else => :part(@amount() * other.amount())
  }
}

// What one spin keeps, of grains that start evenly mixed.
fn kept(grain: Grain, stage: Stage) -> Share {
  settled: Share = match settling.fate(grain, stage.liquid, stage.spin) {
    :settled => :everything
    :sinking(_) => :part(settling.share_arrived(grain, stage.liquid, stage.spin))
    :suspended | :rising(_) | :floating => :nothing
  }

  if stage.keep is :pellet { settled } else { settled.rest() }
}

spec fn is_poured_away(grain: Grain, stage: Stage) -> Bool {
  stage.keep is :pellet and grain.density <= stage.liquid.density
}

spec fn loses_nothing(grain: Grain, stage: Stage) -> Bool {
  match stage.keep {
    :pellet => settling.fate(grain, stage.liquid, stage.spin) is :settled
    :liquid => grain.density <= stage.liquid.density
  }
}

fn after_stage(before: Share, grain: Grain, stage: Stage) -> Share {
  claim result.is_at_most(before)
  claim if is_poured_away(grain, stage) { result is :nothing }
  claim (result is :everything) == (before is :everything and loses_nothing(grain, stage))

  each_spin = kept(grain, stage)
  var left = before
  for _ in 0..stage.repeats { left = left.times(each_spin) }
  left
}

// What's left of the starting amount after each stage.
pub fn left_after(grain: Grain, stages: [Stage]) -> List<Share> {
  claim result.size == stages.size

  // It never rises.
  claim every later in 0..result.size {
    every earlier in 0..later { result[later].is_at_most(result[earlier]) }
  }

  // Once a pellet has been kept that a grain can't sink into, none of that grain is left.
  claim every later in 0..result.size {
    every earlier in 0..=later {
      if is_poured_away(grain, stages[earlier]) { result[later] is :nothing }
    }
  }

  // Everything is left just if nothing has been lost.
  claim every later in 0..result.size {
    (result[later] is :everything)
      == every earlier in 0..=later { loses_nothing(grain, stages[earlier]) }
  }

  var all = List<Share>()
  for stage in stages {
    all.push(after_stage(all.last() else :everything, grain, stage))
  }

  all
}

spec fn lost_in(left: [Share], at: Int) -> F64 {
  (if at == 0 { 1.0 } else { left[at - 1].amount() }) - left[at].amount()
}

// The stage that loses the largest part of the starting amount, or the earliest of those that tie.
pub fn costliest(left: [Share]) -> Size {
  require not left.is_empty()
  claim result < left.size and every at in 0..left.size {
    if at < result {
      lost_in(left, at) < lost_in(left, result)
    } else {
      lost_in(left, at) <= lost_in(left, result)
    }
  }

  var worst: Size = 0, most = 1.0 - left[0].amount()
  for at in 1..left.size {
    invariant worst < at and most == lost_in(left, worst)
    invariant every other in 0..at {
      if other < worst { lost_in(left, other) < most } else { lost_in(left, other) <= most }
    }

    lost = left[at - 1].amount() - left[at].amount()
    if lost > most { (worst, most) = (at, lost) }
  }

  worst
}
