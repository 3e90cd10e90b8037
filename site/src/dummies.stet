// What a dummy holds. Filled to the same line as a tube of heavy liquid, water is far too light.
import ./units { LiquidDensity }

pub table Filling | label: Str | singular: Str              | plural: Str {
  water           | "H₂O"      | "water-filled dummy"       | "water-filled dummies"
  same_liquid     | "Liq"      | "dummy of the same liquid" | "dummies of the same liquid"
  unknown         | "D"        | "dummy"                    | "dummies"
}

// The liquid is none while its density is mistaken.
pub fn filling_for(liquid: LiquidDensity?) -> Filling {
  claim (result is :water) == (liquid is some(density) and density <= 1.1)
  claim (result is :unknown) == (liquid is none)

  // None of its names says water, unless water will do.
  claim if liquid is some(density) and density > 1.1 {
    every name in [result.label, result.singular, result.plural] {
      not name.contains("water") and not name.contains("H₂O")
    }
  }

  density = liquid else return :unknown
  if density > 1.1 { :same_liquid } else { :water }
}
