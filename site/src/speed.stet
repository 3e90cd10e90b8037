// Chooses the speed at which one rotor pulls as hard as another. This is all whole numbers, so no
// rounding error can carry a speed past a limit.
import ./units { LiquidDensity, Millimeters, RatedDensity, Rpm, TopSpeed, TubeRating }

// How hard a spin pulls at the bottom of a tube: the square of the rpm times the radius in µm.
pub type Force = Int where 0 <= it <= 5_000_000_000_000_000

// The Force that equals the Earth's gravity, which is 9.80665 m/s² ÷ (2π ÷ 60 s)² in µm.
pub const gravity = 894_259_247

// The steps in which a centrifuge's speed can be set.
pub table Dial | step: Int {
  ones         | 1
  tens         | 10
  fifties      | 50
  hundreds     | 100
}

// A maker's top speed only holds for liquids up to the rated density.
pub data Rating { top_speed: TopSpeed, density: RatedDensity }

pub fn force_at(rpm: Rpm, radius: Millimeters) -> Force { rpm * rpm * radius.units }

pub fn times_gravity(force: Force) -> F64 { F64(force) / F64(gravity) }

// Both the pull on a grain and the load on a rotor grow with the square of the speed.
spec fn load(rpm: Int, factor: Int) -> Int { rpm * rpm * factor }

proof fn load_grows_with_speed(slow: Int, fast: Int, factor: Int) {
  about load(slow, factor), load(fast, factor)
  claim if 0 <= slow <= fast and factor >= 0 { load(slow, factor) <= load(fast, factor) }
}

// A rotor may neither turn faster than its top speed, nor carry more load than the rated liquid
// gives it at that speed.
pub spec fn is_safe(rpm: Int, rating: Rating, liquid: LiquidDensity) -> Bool {
  top = rating.top_speed
  rpm <= top and load(rpm, liquid.units) <= load(top, rating.density.units)
}

// The fastest that a rotor may turn with this liquid in its tubes.
pub fn speed_limit(rating: Rating, liquid: LiquidDensity) -> Rpm {
  claim every rpm: Size { is_safe(rpm, rating, liquid) == (rpm <= result) }
  claim result >= 250

  top = rating.top_speed
  if liquid <= rating.density { return top }
  limit = (top * top * rating.density.units / liquid.units).isqrt()

  // The load grows with the speed, so it's enough to know where it passes the rating.
  prove is_safe(limit, rating, liquid) and not is_safe(limit + 1, rating, liquid)
  limit
}

// The whole rpm at or just under the speed that gives this force.
pub fn exact_speed(force: Force, radius: Millimeters) -> Size {
  claim load(result, radius.units) <= force < load(result + 1, radius.units)

  (force / radius.units).isqrt()
}

// Tubes with no rating set no limit.
pub spec fn spares_tubes(rpm: Int, tubes: TubeRating?, radius: Millimeters) -> Bool {
  if tubes is some(rating) { load(rpm, radius.units) <= rating * gravity } else { true }
}

// The fastest that these tubes may turn, whatever is in them. It can be past any rotor's top speed.
pub fn tube_limit(rating: TubeRating, radius: Millimeters) -> Size {
  claim every rpm: Size { spares_tubes(rpm, rating, radius) == (rpm <= result) }
  claim result >= 250

  exact_speed(rating * gravity, radius)
}

pub spec fn miss(rpm: Int, radius: Millimeters, force: Force) -> Int {
  (load(rpm, radius.units) - force).abs()
}

// No setting on the dial within the limit pulls more nearly as hard as `force` than this speed
// does.
pub spec fn is_nearest(
  rpm: Int,
  force: Force,
  radius: Millimeters,
  dial: Dial,
  limit: Int,
) -> Bool {
  every other in 1..=limit {
    if other % dial.step == 0 { miss(rpm, radius, force) <= miss(other, radius, force) }
  }
}

// Of the settings on the dial that are within the limit, the one whose pull is nearest to `force`.
pub fn suggest(force: Force, radius: Millimeters, dial: Dial, limit: Rpm) -> Rpm {
  proved require limit >= dial.step
  claim 0 < result <= limit and result % dial.step == 0
  claim is_nearest(result, force, radius, dial, limit)

  exact = exact_speed(force, radius)
  fastest = limit.round_down(dial.step)
  slower = exact.round_down(dial.step)
  faster = slower + dial.step

  // The force lies between the pulls of two settings.
  prove load(slower, radius.units) <= force < load(faster, radius.units)

  // No other setting is between those two, so one of them is the nearest.
  prove every other: Int {
    if other % dial.step == 0 { other <= slower or other >= faster }
  }

  if slower >= fastest { return fastest }
  if slower == 0 { return faster }
  if force - force_at(slower, radius) <= force_at(faster, radius) - force { slower } else { faster }
}
