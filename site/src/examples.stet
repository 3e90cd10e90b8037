// Grains, liquids and methods to start from. The figures are typical ones, at 20 °C.
import ./field { Field }
import ./grain_row { GrainRow }
import ./scales
import ./settling { Keep, Liquid }
import ./shared { Shared, TypedRadii }
import ./sheet { Part, Sheet }
import ./step { Step }
import ./units { Measure }

pub table KnownGrain | label: Str          | diameter: Str | density: Str | is_wanted: Bool {
  pine               | "Pine pollen"       | "70"          | "1.4"        | true
  grass              | "Grass pollen"      | "30"          | "1.4"        | true
  chestnut           | "Chestnut pollen"   | "12"          | "1.4"        | true
  lycopodium         | "Lycopodium spores" | "32"          | "1.4"        | true
  charcoal           | "Microcharcoal"     | "15"          | "1.5"        | false
  phytoliths         | "Phytoliths"        | "20"          | "2.1"        | false
  silt               | "Quartz silt"       | "20"          | "2.65"       | false
  clay               | "Clay"              | "1"           | "2.6"        | false
  pyrite             | "Pyrite"            | "10"          | "5"          | false
}

// The row gets its id when it's added to a sheet.
pub fn KnownGrain.row(self) -> GrainRow {
  GrainRow { id: 0, name: @label, diameter: @diameter, density: @density, is_wanted: @is_wanted }
}

pub table KnownLiquid | label: Str                  | density: Measure | viscosity: Measure {
  water               | "Water"                     | 0.998            | 1
  ethanol             | "Ethanol"                   | 0.789            | 1.2
  acetic_acid         | "Glacial acetic acid"       | 1.049            | 1.22
  hydrochloric_acid   | "Hydrochloric acid, 10%"    | 1.047            | 1.16
  potassium_hydroxide | "Potassium hydroxide, 10%"  | 1.09             | 1.23
  glycerol            | "Glycerol, 50%"             | 1.126            | 6
  light_tungstate     | "Sodium polytungstate, 1.9" | 1.9              | 2.2
  heavy_tungstate     | "Sodium polytungstate, 2.3" | 2.3              | 4
}

pub fn KnownLiquid.entries(self) -> List<(Field, Text)> {
  [(:liquid_density, scales.plain(@density)), (:viscosity, scales.plain(@viscosity))]
}

pub fn known_liquid(liquid: Liquid) -> KnownLiquid? {
  KnownLiquid.all.first_where(
    it => it.density == liquid.density and it.viscosity == liquid.viscosity
  )
}

// These are illustrations, and not published methods.
pub table Example | label: Str                      | rpm: Str | minutes: Str | liquid: KnownLiquid | keep: Keep {
  float           | "Float pollen off the minerals" | "3000"   | "5"          | :light_tungstate    | :liquid
  wash            | "Wash in water"                 | "2500"   | "3"          | :water              | :pellet
  short_spin      | "Short spin, to pour off clay"  | "750"    | "1"          | :water              | :pellet
}

pub const method_radii = TypedRadii { surface: "65", bottom: "140" }

pub fn Example.part(self) -> Part {
  method: List<(Field, Text)> = [
    (:method_speed, @rpm),
    (:method_time, @minutes),
    (:method_bottom, method_radii.bottom),
    (:method_surface, method_radii.surface),
    (:repeats, "1"),
  ]

  Part { entries: method + @liquid.entries(), speed_unit: :rpm, name: @label, keep: @keep }
}

pub const preparation_label = "A whole preparation"

// The steps get their ids when they're put in a method.
pub fn preparation_steps() -> List<Step> {
  [(Example.wash, "2"), (:short_spin, "3"), (:float, "1"), (:wash, "2")].map(
    ((example, repeats)) => {
      var entries = first_sheet()
      entries.fill_part(example.part())
      entries.set_text(:repeats, repeats)
      entries.step
    }
  )
}

const example_top_speed = "4400"
const first_grains = [KnownGrain.pine, :grass, :chestnut, :silt, :clay]

pub fn first_sheet() -> Sheet {
  centrifuge: List<(Field, Text)> = [
    (:own_bottom, "170"),
    (:own_surface, "95"),
    (:top_speed, example_top_speed),
    (:rated_density, "1.2"),
    (:holes, "12"),
    (:samples, "7"),
  ]

  grains =
    List.filled_by(first_grains.size, at => GrainRow { ..first_grains[at].row(), id: at + 1 })
  var entries = Sheet {
    shared: Shared { typed: Map.of(centrifuge, entry => entry), grains },
    step: Step { id: 1, typed: Map() },
  }

  entries.fill_part(Part { ..Example.float.part(), name: none })
  entries
}

// The first sheet's top speed is made up, so a speed that's within it may not be safe.
pub fn has_example_top_speed(entries: Shared) -> Bool {
  not entries.was_top_speed_typed and entries.text(:top_speed) == example_top_speed
}
