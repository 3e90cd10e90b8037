import ./speed
import ./spin { Centrifuge, Column }

const tungstate = Liquid { density: 2, viscosity: 2.5 }

const own_spin = Spin {
  column: Column { surface: 95, bottom: 170 },
  force: speed.force_at(2700, 170),
  seconds: 281,
}

fn grain_of(diameter: Micrometers, density: Density) -> Grain { Grain { diameter, density } }

test "the time to clear is Stokes' time" {
  // 18 × 0.0025 × ln(170 ÷ 95) ÷ ((2 × 10⁻⁶)² × 600 × (2700 × π ÷ 30)²) is 136.48 s.
  sinking = clearing_seconds(grain_of(2, 2.6), tungstate, own_spin) else panic("expected a value")
  expect sinking.is_near(136.48, 0.01)
  rising = clearing_seconds(grain_of(12, 1.4), tungstate, own_spin) else panic("expected a value")
  expect rising.is_near(3.79, 0.01)
}

test "each fate is reached" {
  expect fate(grain_of(20, 2.65), tungstate, own_spin) == :settled
  expect fate(grain_of(1, 2.6), tungstate, own_spin) == :sinking(58)
  expect fate(grain_of(2000, 2), tungstate, own_spin) == :suspended
  expect fate(grain_of(0.5, 1.4), tungstate, own_spin) == :rising(9)
  expect fate(grain_of(30, 1.4), tungstate, own_spin) == :floating
}

test "the smallest difference in density decides the direction" {
  expect fate(grain_of(2000, 1.999), tungstate, own_spin) == :floating
  expect fate(grain_of(2000, 2.001), tungstate, own_spin) == :settled
}

test "the smallest size that clears is where the fate changes" {
  diameter = smallest_cleared(grain_of(20, 2.6), tungstate, own_spin) else panic("expected a value")
  expect diameter.is_near(1.3939, 0.0001)
  expect fate(grain_of(1.394, 2.6), tungstate, own_spin) == :settled
  expect fate(grain_of(1.393, 2.6), tungstate, own_spin) == :sinking(99)

  // A grain that's as much lighter than the liquid crosses in the same time.
  expect fate(grain_of(1.394, 1.4), tungstate, own_spin) == :floating
  expect fate(grain_of(1.393, 1.4), tungstate, own_spin) == :rising(99)
}

// This knows only the balance of buoyancy and drag, and moves one grain in small steps.
fn stepped_radius(grain: Grain, start_mm: F64) -> F64 {
  sphere_radius = to_float(grain.diameter) * 0.5e-6
  excess_mass = 4.18879 * sphere_radius.powi(3) * (to_float(grain.density) - 2.0) * 1000.0
  drag = 18.84956 * 0.0025 * sphere_radius
  var radius = start_mm
  for _ in 0..28_100 {
    radius += excess_mass * 282.7433.powi(2) * radius / drag * 0.01
  }

  radius.clamp(95.0, 170.0)
}

test "a grain ends up where a step-by-step model puts it" {
  grain = grain_of(each(0.3, 1, 3), each(1.2, 1.9, 2, 2.6))
  start = each(0.0, 0.4, 1.0)
  expected = (stepped_radius(grain, 95.0 + 75.0 * start) - 95.0) / 75.0
  expect depth_after(grain, tungstate, own_spin, start, 281.0).is_near(expected, 0.001)
}

test "a light grain never goes deeper" (grain: Grain, liquid: Liquid, any_spin: Spin, place: u8) {
  start = F64(place) / 255.0
  depth = depth_after(grain, liquid, any_spin, start, F64(any_spin.seconds))
  expect 0.0 <= depth <= 1.0
  if grain.density < liquid.density { expect depth <= start + 1e-9 }
}

test "a moved spin takes grains as far as the method does" (
  grain: Grain,
  liquid: Liquid,
  own: Centrifuge,
  column: Column,
  rpm: units.TopSpeed,
) {
  method = Spin { column, force: speed.force_at(rpm, column.bottom), seconds: 300 }
  moved = spin.transfer(method, own, liquid.density).spin
  before = clearing_seconds(grain, liquid, method) else return
  after = clearing_seconds(grain, liquid, moved) else panic("expected a value")

  same_progress = 300.0 * after / before
  expect same_progress * 0.999999 <= F64(moved.seconds)
  if own.timer is :seconds {
    // The new time is that which gives the same progress, rounded up to a whole second.
    expect F64(moved.seconds) <= same_progress * 1.000001 + 1.0
  } else {
    // The dial's next setting down would fall short in that time.
    slower = 1.0 - F64(own.dial.step) / moved.rpm()
    expect F64(moved.seconds) * slower.powi(2) < same_progress * 1.000001
  }
}
