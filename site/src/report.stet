// The answers in sentences. The page draws them, and the lab book repeats most of them.
import ./dummies
import ./leftovers { Trail }
import ./loading { Hole, Run }
import ./shared { TypedRadii }
import ./spin { Transfer }
import ./step { Step }
import ./units { LiquidDensity }
import ./words

const water_density = 0.998

pub const assumed_radii =
  "What the method leaves out about its rotor is assumed from yours, so the time is less certain."

pub const unchecked_top_speed =
  "The top speed is still the example's. Enter your rotor's own before you spin."

pub const one_ring_only = "This plan is for one ring of evenly spaced holes. If your buckets hold several tubes, use Pairs only, and put each pair in matching places of opposite buckets."

pub const equal_weights = "This balances only if all the tubes in a run weigh the same."

pub fn load_summary(runs: [Run], liquid: LiquidDensity?) -> Text {
  samples = runs.sum(run => run.sample_count()).with_noun("sample")
  "{samples} and {dummies_in(runs, liquid)}, balanced in {runs.size.with_noun("run")}."
}

pub fn dummies_in(runs: [Run], liquid: LiquidDensity?) -> Text {
  filling = dummies.filling_for(liquid)
  match runs.sum(run => run.dummy_count()) {
    0 => "no dummies"
    count => count.with_noun(filling.singular, filling.plural)
  }
}

pub fn group_name(holes: [Int]) -> Text {
  if holes.size == 2 { "Pair" } else { "Ring of {holes.size}" }
}

pub fn placements(run: Run, holes: [Int]) -> Text {
  holes.map(at => "{tube_name(run.holes[at])} in hole {at + 1}").join(", ")
}

fn tube_name(hole: Hole) -> Text {
  match hole {
    :sample(number) => "S{number}"
    :dummy => "dummy"
    :empty => panic("a group has a tube in each of its holes")
  }
}

pub fn weighing_advice(runs: [Run], liquid: LiquidDensity?) -> Text {
  claim if liquid is some(density) and density > 1.1 { not result.contains("water") }

  if has_dummies(runs) { "{equal_weights} {filling_advice(liquid)}" } else { equal_weights }
}

pub fn has_dummies(runs: [Run]) -> Bool { runs.any(run => run.dummy_count() > 0) }

pub fn filling_advice(liquid: LiquidDensity?) -> Text {
  claim if liquid is some(density) and density > 1.1 { not result.contains("water") }

  weigh = "Fill each dummy on a balance"
  density = liquid else return "{weigh}."
  if dummies.filling_for(density) is :same_liquid { return "{weigh}, with the same liquid." }

  water = (10.0 * units.to_float(density) / water_density).to_fixed(1)
  if water == "10.0" { return "{weigh}." }
  "{weigh}: 10 mL of this liquid weighs as much as {water} mL of water."
}

pub fn timer_note(moved: Transfer) -> Text? {
  claim (result is none) == (moved.timer is :seconds)

  if not moved.timer.is_coarse() { return none }
  fitted = "Fitted to your timer's steps of {words.duration(moved.timer.step)}, at the slowest speed that clears the same grains in that time."
  nearest = moved.too_short else return fitted
  "{fitted} No setting within your {moved.limiter().owner} limit would clear them in {words.duration(nearest)}."
}

pub fn loss_warning(trail: Trail, steps: [Step]) -> Text? {
  loss = try trail.loss(steps.size)
  named = steps[loss.costliest].given_name().map(name => " ({name})") else ""
  step = "step {loss.costliest + 1}{named}"
  "{trail.row.title()} is wanted, but {words.share(loss.left)} is left at the end. The largest loss is in {step}."
}

pub fn radii_kept(earlier: TypedRadii) -> Text {
  (bottom, surface) = (as_typed(earlier.bottom), as_typed(earlier.surface))
  "The method's radii were kept, since one had been changed. Before the example, they had been {bottom} and {surface}."
}

fn as_typed(text: Str) -> Str {
  if text.is_blank() { "blank" } else { text.trim() }
}

pub fn over_runs(runs: [Run]) -> Text {
  if runs.size > 1 { ", for {runs.size} runs" } else { "" }
}
