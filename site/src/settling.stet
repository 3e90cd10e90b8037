// Where grains go during a spin, by Stokes' law. Each grain is taken to be a sphere, and each kind
// starts evenly mixed through the liquid.
import ./spin { Spin }
import ./units { Density, LiquidDensity, Micrometers, Viscosity, to_float }

pub data Liquid { density: LiquidDensity, viscosity: Viscosity }
pub data Grain { diameter: Micrometers, density: Density }

// What's kept after a spin. The liquid comes with whatever floats on it.
pub table Keep | label: Str {
  pellet       | "the pellet"
  liquid       | "the liquid"
}

// The percent is how many of the grains have arrived, at the bottom or at the surface.
pub type Fate = settled | sinking(percent: Int) | suspended | rising(percent: Int) | floating

pub fn Fate.goes_down(self) -> Bool { self is :settled | :sinking(_) }

pub fn Fate.goes_up(self) -> Bool { self is :floating | :rising(_) }

// What has become of a kind of grain when the spin ends. The exact densities decide which way it
// goes, and the floats only decide how far.
pub fn fate(grain: Grain, liquid: Liquid, spin: Spin) -> Fate {
  claim if grain.density < liquid.density { result is not :settled | :sinking(_) }
  claim result.goes_down() == (grain.density > liquid.density)
  claim result.goes_up() == (grain.density < liquid.density)

  needed = clearing_seconds(grain, liquid, spin) else return :suspended
  has_cleared = needed <= F64(spin.seconds)
  percent = (100.0 * share_arrived(grain, liquid, spin)).floor().to_int_clamped(0, 99)

  if grain.density > liquid.density {
    if has_cleared { :settled } else { :sinking(percent) }
  } else {
    if has_cleared { :floating } else { :rising(percent) }
  }
}

// A grain's distance from the axis grows by this fraction each second. It's negative for a grain
// that's lighter than the liquid.
fn drift(grain: Grain, liquid: Liquid, spin: Spin) -> F64 {
  meters = to_float(grain.diameter) * 1e-6
  kilograms_per_cubic_meter = F64(grain.density.units - liquid.density.units)
  pascal_seconds = to_float(liquid.viscosity) * 1e-3
  sedimentation = meters.powi(2) * kilograms_per_cubic_meter / (18.0 * pascal_seconds)
  sedimentation * spin.angular_speed().powi(2)
}

// How long the last grain takes to cross the liquid. One that's as dense as the liquid never does.
pub fn clearing_seconds(grain: Grain, liquid: Liquid, spin: Spin) -> F64? {
  claim (result is none) == (grain.density == liquid.density)

  if grain.density == liquid.density { return none }
  spin.column.path() / drift(grain, liquid, spin).abs()
}

// The diameter in µm of the smallest grains of this density that all cross during the spin.
pub fn smallest_cleared(grain: Grain, liquid: Liquid, spin: Spin) -> F64? {
  needed = try clearing_seconds(grain, liquid, spin)
  to_float(grain.diameter) * (needed / F64(spin.seconds)).sqrt()
}

// How deep a grain is after some seconds, where 0 is the surface and 1 is the bottom.
pub fn depth_after(grain: Grain, liquid: Liquid, spin: Spin, start: F64, seconds: F64) -> F64 {
  (surface, depth) = (to_float(spin.column.surface), spin.column.depth())
  radius = (surface + start * depth) * (drift(grain, liquid, spin) * seconds).exp()
  ((radius - surface) / depth).clamp(0.0, 1.0)
}

// Running the spin backward from the end of the tube finds where the last grain to arrive began.
pub fn share_arrived(grain: Grain, liquid: Liquid, spin: Spin) -> F64 {
  backward = -F64(spin.seconds)
  if grain.density > liquid.density {
    1.0 - depth_after(grain, liquid, spin, 1.0, backward)
  } else {
    depth_after(grain, liquid, spin, 0.0, backward)
  }
}
