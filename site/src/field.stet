// The entries that hold a number, and which answers need each of them.
import ./scales { Scale }

pub table Field  | label: Str                        | scale: Scale {
  method_speed   | "Method speed"                    | :speed
  method_time    | "Method time"                     | :time
  method_bottom  | "Method radius to tube bottom"    | :radius
  method_surface | "Method radius to liquid surface" | :radius
  own_bottom     | "Your radius to tube bottom"      | :radius
  own_surface    | "Your radius to liquid surface"   | :radius
  top_speed      | "Top speed"                       | :top_speed
  rated_density  | "Rated for liquids up to"         | :rated_density
  tube_rating    | "Tubes rated to"                  | :tube_rating
  liquid_density | "Liquid density"                  | :liquid_density
  viscosity      | "Viscosity"                       | :viscosity
  holes          | "Holes in the rotor"              | :holes
  samples        | "Sample tubes"                    | :samples
  repeats        | "Repeats"                         | :repeats
}

// Every step has its own entry for these fields, and shares the others.
pub fn Field.is_per_step(self) -> Bool {
  self is :method_speed | :method_time | :liquid_density | :viscosity | :repeats
}

// The fields that each answer depends on.
pub const speed_fields =
  Field.all.filter(field => field is not :viscosity | :holes | :samples | :repeats)

pub const settling_fields = speed_fields + [Field.viscosity]
pub const step_fields = settling_fields + [Field.repeats]
pub const rotor_fields = [Field.holes, Field.samples]
