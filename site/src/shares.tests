import ./speed
import ./spin { Column }
import ./units { to_float }
import ./words

const own_spin = Spin {
  column: Column { surface: 95, bottom: 170 },
  force: speed.force_at(2700, 170),
  seconds: 281,
}

const syrup = Liquid { density: 2, viscosity: 2000 }

test "a trace is never called none, nor the slightest loss 100%" {
  speck = Grain { diameter: 0.01, density: 2.001 }
  stage = Stage {
    liquid: syrup,
    spin: Spin { ..own_spin, force: speed.force_at(1, 170) },
    keep: :pellet,
    repeats: 10,
  }

  expect left_after(speck, List.filled(20, stage)).last() == Share.part(0.0)
  expect left_after(speck, [Stage { ..stage, keep: :liquid }]).map(words.share) == ["99%"]
}

// The share that reaches the bottom, straight from Stokes' law.
fn settled_by_model(grain: Grain, stage: Stage) -> F64 {
  excess = 1000.0 * (to_float(grain.density) - to_float(stage.liquid.density))
  if excess <= 0.0 { return 0.0 }
  rate = (to_float(grain.diameter) * 1e-6).powi(2) * excess * 282.743338823.powi(2)
    / (0.018 * to_float(stage.liquid.viscosity))
  min(1.0, 170.0 * (1.0 - (-rate * F64(stage.spin.seconds)).exp()) / 75.0)
}

type Small = Int where 1 <= it <= 40
type Visits = List<(Small, Small, Keep, Repeats)> where it.size <= 20

// These sizes and times mostly leave a grain partly settled, where a slip would show.
test "the shares multiply, unrounded, over repeats and steps" (size: Small, visits: Visits) {
  grain = Grain { diameter: units.Measure.units(50 * size), density: 2 }
  stages = visits.map(((density, time, keep, repeats)) => Stage {
    liquid: Liquid { density: units.Measure.units(500 + 50 * density), viscosity: 2 },
    spin: Spin { ..own_spin, seconds: 10 * time },
    keep,
    repeats,
  })

  var expected = 1.0
  for at, share in left_after(grain, stages) {
    settled = settled_by_model(grain, stages[at])
    expected *= (if stages[at].keep is :pellet { settled } else { 1.0 - settled }).powi(
      stages[at].repeats
    )
    expect share.amount().is_near(expected, 1e-7)
  }
}

// Of two steps that each lose half, the earlier is named.
expect costliest([Share.everything, :part(0.5), :nothing]) == 1
expect costliest([Share.part(0.75), :part(0.5), :nothing]) == 2
