// A spin, and how to carry one from the method's centrifuge over to another.
import ./speed { Dial, Force, Rating }
import ./timer { Timer }
import ./units { LiquidDensity, Measure, Millimeters, Rpm, TopSpeed, TubeRating, to_float }

const radians_a_second_per_rpm = 0.10471975511965977

// Where the liquid is while the rotor turns, as two distances from the axis.
pub data Column { surface: Millimeters, bottom: Millimeters } where surface < bottom

pub data Spin { column: Column, force: Force, seconds: Size } where force > 0 and seconds > 0

pub data Centrifuge { column: Column, dial: Dial, timer: Timer, rating: Rating, tubes: TubeRating? }

pub table Limiter | owner: Str {
  rotor           | "rotor's"
  tubes           | "tubes'"
}

// Only `transfer` makes one, so no other file can alter a speed on its way to the page.
pub type Transfer {
  pub readonly rpm: Rpm,
  pub readonly spin: Spin,
  // The speed that would match the method's force, if there were no dial and no limit.
  pub readonly matching_rpm: F64,
  // The rotor's limit is under its top speed when the liquid is denser than it's rated for.
  pub readonly top_speed: TopSpeed,
  pub readonly rotor_limit: Rpm,
  pub readonly tube_limit: Size?,
  // The lower of those two limits.
  pub readonly limit: Rpm,
  pub readonly is_held_back: Bool,
  pub readonly timer: Timer,
  // The timer's nearest setting, if it was passed over because no safe speed would do in that time.
  pub readonly too_short: Size?,
}
  claim 0 < @rpm <= @limit <= @rotor_limit <= @top_speed
  claim @limit == min(@rotor_limit, @tube_limit else @rotor_limit)

  // The force, the time and the grains' fates all come from `spin`, so it has to turn at `rpm`.
  claim @spin.force == @rpm * @rpm * @spin.column.bottom.units
  claim @timer.can_be_set_to(@spin.seconds)

// Whose limit is the lower. It's the rotor's if they're equal.
pub fn Transfer.limiter(self) -> Limiter {
  claim (result is :tubes) == (@tube_limit is some(tubes) and tubes < @rotor_limit)

  if @limit < @rotor_limit { :tubes } else { :rotor }
}

// There's none unless both radii are known, and the surface is the nearer to the axis.
pub fn Column.between(surface_radius: Measure?, bottom_radius: Measure?) -> Column? {
  surface = try Millimeters.of(try surface_radius)
  bottom = try Millimeters.of(try bottom_radius)
  if surface < bottom { Column { surface, bottom } } else { none }
}

pub fn Column.depth(self) -> F64 { to_float(@bottom) - to_float(@surface) }

// A grain speeds up as it moves outward, so the time that it takes to cross the liquid depends on
// the logarithm of the two radii's ratio, and not on their difference.
pub fn Column.path(self) -> F64 { (to_float(@bottom) / to_float(@surface)).ln() }

fn rpm_for(force: Force, radius: Millimeters) -> F64 { (F64(force) / F64(radius.units)).sqrt() }

pub fn Spin.rpm(self) -> F64 { rpm_for(@force, @column.bottom) }

// In radians a second.
pub fn Spin.angular_speed(self) -> F64 { @rpm() * radians_a_second_per_rpm }

// How quickly a spin clears its tube. It's the inverse of what rotor makers call the k-factor.
fn Spin.clearing_power(self) -> F64 { @angular_speed().powi(2) / @column.path() }

// How long another column takes at this force to clear the same grains as this spin does. It's
// rounded up, though not for the last digits of a float's error, and is none if it's past counting.
fn Spin.seconds_to_match(self, column: Column, force: Force) -> Int? {
  stretch = @clearing_power() / Spin { column, force, seconds: 1 }.clearing_power()
  (F64(@seconds) * stretch - 1e-9).ceil().to_int()
}

// Whether a spin in another column clears every grain that this one does.
pub fn Spin.is_matched_by(self, column: Column, rpm: Rpm, seconds: Int) -> Bool {
  rpm > 0
    and @seconds_to_match(column, speed.force_at(rpm, column.bottom)) is some(needed)
    and needed <= seconds
}

fn Spin.time_at(self, column: Column, force: Force) -> Size {
  max(1, @seconds_to_match(column, force) else panic("the inputs' ranges keep a time finite"))
}

// This setting on the dial matches the method in that time, and the one below it doesn't.
spec fn is_just_enough(rpm: Rpm, method: Spin, centrifuge: Centrifuge, seconds: Size) -> Bool {
  (column, step) = (centrifuge.column, centrifuge.dial.step)
  rpm % step == 0
    and method.is_matched_by(column, rpm, seconds)
    and not method.is_matched_by(column, rpm - step, seconds)
}

// The slowest setting on the dial that matches the method in this time, given one that's enough.
fn slowest_match(method: Spin, centrifuge: Centrifuge, seconds: Size, enough: Rpm) -> Rpm {
  proved require enough % centrifuge.dial.step == 0
  proved require method.is_matched_by(centrifuge.column, enough, seconds)
  claim result <= enough and is_just_enough(result, method, centrifuge, seconds)

  (column, step) = (centrifuge.column, centrifuge.dial.step)

  // These count the dial's steps.
  var slow = 0, fast = enough / step
  while fast - slow > 1 {
    invariant method.is_matched_by(column, fast * step, seconds)
    invariant not method.is_matched_by(column, slow * step, seconds)

    middle = (slow + fast) / 2
    if method.is_matched_by(column, middle * step, seconds) { fast = middle } else { slow = middle }
  }

  fast * step
}

// The fastest that the rotor allows, the fastest that the tubes do, and the lower of the two.
data Limits { rotor: Rpm, tubes: Size?, lower: Rpm }

fn Centrifuge.limits(self, liquid: LiquidDensity) -> Limits {
  rotor = speed.speed_limit(@rating, liquid)
  tubes = @tubes.map(rating => speed.tube_limit(rating, @column.bottom))
  Limits { rotor, tubes, lower: Rpm(min(rotor, tubes else rotor)) }
}

// A speed and a time to set, and what the limit had to do with them.
data Setting { rpm: Rpm, seconds: Size, is_held_back: Bool, too_short: Size? = none }

// The speed matches the method's force as nearly as it safely can. The time makes up whatever
// difference is left, so that the same grains cross the whole tube.
fn match_force(method: Spin, centrifuge: Centrifuge, limit: Rpm) -> Setting {
  proved require limit >= centrifuge.dial.step

  column = centrifuge.column
  rpm = speed.suggest(method.force, column.bottom, centrifuge.dial, limit)
  Setting {
    rpm,
    seconds: method.time_at(column, speed.force_at(rpm, column.bottom)),
    is_held_back: speed.force_at(limit, column.bottom) < method.force,
  }
}

// Moves a setting's time to the nearest that the timer has, and lets the speed make up the
// difference. If that would take more than the limit, the time goes up instead of down.
fn fit_to_timer(method: Spin, centrifuge: Centrifuge, limit: Rpm, exact: Setting) -> Setting {
  proved require exact.rpm <= limit and exact.rpm % centrifuge.dial.step == 0
  proved require exact.seconds > 0
    and method.is_matched_by(centrifuge.column, exact.rpm, exact.seconds)
  claim result.rpm <= limit and is_just_enough(result.rpm, method, centrifuge, result.seconds)

  // The time is the nearest setting whenever the fastest safe speed would do in it.
  spec preferred = centrifuge.timer.nearest(exact.seconds)
  claim result.seconds == preferred
    or (result.seconds == preferred + centrifuge.timer.step
      and not method.is_matched_by(
        centrifuge.column,
        limit - limit % centrifuge.dial.step,
        preferred,
      ))

  (nearest, fastest) =
    (centrifuge.timer.nearest(exact.seconds), limit.round_down(centrifuge.dial.step))
  (seconds, enough, too_short): (Size, Rpm, Size?) = if nearest >= exact.seconds {
    (nearest, exact.rpm, none)
  } else if method.is_matched_by(centrifuge.column, fastest, nearest) {
    (nearest, fastest, none)
  } else {
    (nearest + centrifuge.timer.step, exact.rpm, some(nearest))
  }

  Setting {
    rpm: slowest_match(method, centrifuge, seconds, enough),
    seconds,
    // A limit costs nothing if the timer would have run for as long without it.
    is_held_back: exact.is_held_back and seconds > time_at_full_force(method, centrifuge),
    too_short,
  }
}

// The timer's setting for a spin that pulls as hard as the method's.
fn time_at_full_force(method: Spin, centrifuge: Centrifuge) -> Size {
  centrifuge.timer.nearest(method.time_at(centrifuge.column, method.force))
}

// Matches the method's force within the limits, and then fits that spin to a coarse timer.
pub fn transfer(method: Spin, centrifuge: Centrifuge, liquid: LiquidDensity) -> Transfer {
  claim 0 < result.rpm <= result.limit <= centrifuge.rating.top_speed
  claim speed.is_safe(result.rpm, centrifuge.rating, liquid)
  claim speed.spares_tubes(result.rpm, centrifuge.tubes, centrifuge.column.bottom)

  // Each limit rules out just the speeds that its rating does.
  claim every rpm: Size {
    speed.is_safe(rpm, centrifuge.rating, liquid) == (rpm <= result.rotor_limit)
  }

  claim (result.tube_limit is none) == (centrifuge.tubes is none)
  claim if result.tube_limit is some(fastest) {
    every rpm: Size {
      speed.spares_tubes(rpm, centrifuge.tubes, centrifuge.column.bottom) == (rpm <= fastest)
    }
  }

  claim result.rpm % centrifuge.dial.step == 0
  claim if centrifuge.timer is :seconds {
    speed.is_nearest(
      result.rpm, method.force, centrifuge.column.bottom, centrifuge.dial, result.limit,
    )
  }

  spec is_out_of_reach = result.limit * result.limit * centrifuge.column.bottom.units < method.force
  claim if centrifuge.timer is :seconds { result.is_held_back == is_out_of_reach }
  claim if result.is_held_back { is_out_of_reach }

  // Whatever the timer, it can be set to the time, and the method's grains clear in that time.
  claim result.timer == centrifuge.timer
  claim method.is_matched_by(centrifuge.column, result.rpm, result.spin.seconds)
  claim if centrifuge.timer is not :seconds {
    is_just_enough(result.rpm, method, centrifuge, result.spin.seconds)
  }

  // A setting is only passed over for the next, and only if the fastest safe speed needs longer.
  claim if result.too_short is some(passed) {
    fastest = result.limit - result.limit % centrifuge.dial.step
    result.spin.seconds == passed + centrifuge.timer.step
      and not method.is_matched_by(centrifuge.column, fastest, passed)
  }

  claim result.spin.column == centrifuge.column and result.top_speed == centrifuge.rating.top_speed

  limits = centrifuge.limits(liquid)
  exact = match_force(method, centrifuge, limits.lower)
  Setting { rpm, seconds, is_held_back, too_short } = if centrifuge.timer.is_coarse() {
    fit_to_timer(method, centrifuge, limits.lower, exact)
  } else {
    exact
  }

  column = centrifuge.column
  Transfer {
    rpm,
    spin: Spin { column, force: speed.force_at(rpm, column.bottom), seconds },
    matching_rpm: rpm_for(method.force, column.bottom),
    top_speed: centrifuge.rating.top_speed,
    rotor_limit: limits.rotor,
    tube_limit: limits.tubes,
    limit: limits.lower,
    is_held_back,
    timer: centrifuge.timer,
    too_short,
  }
}
