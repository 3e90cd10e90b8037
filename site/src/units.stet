// The measurements that a technician enters. Each is exact to three decimal places, so comparing
// two of them never depends on rounding. The ranges are wider than any bench centrifuge needs.

pub type Measure = Decimal(3)

pub type Millimeters = Measure where 5 <= it <= 500
pub type Micrometers = Measure where 0.01 <= it <= 2000

// In grams per cubic centimeter.
pub type Density = Measure where 0.01 <= it <= 25
pub type LiquidDensity = Measure where 0.5 <= it <= 4
pub type RatedDensity = Measure where 1 <= it <= 4

// In millipascal seconds, by which water is about 1.
pub type Viscosity = Measure where 0.1 <= it <= 2000

pub type Rpm = Int where 0 <= it <= 100_000
pub type TopSpeed = Int where 500 <= it <= 100_000

// The most that a tube can stand, in × g.
pub type TubeRating = Int where 100 <= it <= 100_000

// How many times a step is done.
pub type Repeats = Int where 1 <= it <= 10

pub fn to_float(measure: Measure) -> F64 { F64(measure.units) / 1000.0 }
