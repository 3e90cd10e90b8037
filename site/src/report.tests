import ./balance { Rotor }
import ./loading

const rule = "This balances only if all the tubes in a run weigh the same."

fn advice(samples: loading.SampleCount, liquid: LiquidDensity?) -> Text {
  weighing_advice(loading.plan(Rotor { holes: 4, pairs_only: false }, samples), liquid)
}

test "dummies are weighed against the liquid, whichever run they're in" {
  weigh = "{rule} Fill each dummy on a balance"
  compare = "{weigh}: 10 mL of this liquid weighs as much as"
  samples = each(1, 7)
  expect advice(samples, none) == "{weigh}." and advice(samples, 0.998) == "{weigh}."
  expect advice(samples, 0.789) == "{compare} 7.9 mL of water."
  expect advice(samples, 1.1) == "{compare} 11.0 mL of water."
  expect advice(samples, 1.126) == "{weigh}, with the same liquid."
}

expect advice(8, 1.9) == rule
