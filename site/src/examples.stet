// What a new worksheet starts with. The figures for grains and liquids are typical ones, at 20 °C.
import ./sheet { Field, GrainRow, Sheet }

pub table KnownGrain | label: Str          | diameter: Str | density: Str {
  pine               | "Pine pollen"       | "70"          | "1.4"
  grass              | "Grass pollen"      | "30"          | "1.4"
  chestnut           | "Chestnut pollen"   | "12"          | "1.4"
  lycopodium         | "Lycopodium spores" | "32"          | "1.4"
  charcoal           | "Microcharcoal"     | "15"          | "1.5"
  phytoliths         | "Phytoliths"        | "20"          | "2.1"
  silt               | "Quartz silt"       | "20"          | "2.65"
  clay               | "Clay"              | "1"           | "2.6"
  pyrite             | "Pyrite"            | "10"          | "5"
}

// The row gets its id when it's added to a sheet.
pub fn KnownGrain.row(self) -> GrainRow {
  GrainRow { id: 0, name: @label, diameter: @diameter, density: @density }
}

const first_grains = [KnownGrain.pine, :grass, :chestnut, :silt, :clay]

pub fn first_sheet() -> Sheet {
  entries: List<(Field, Text)> = [
    (:method_speed, "3000"), (:method_time, "5"), (:method_bottom, "140"), (:method_surface, "65"),
    (:own_bottom, "170"), (:own_surface, "95"), (:top_speed, "4400"), (:rated_density, "1.2"),
    (:liquid_density, "2"), (:viscosity, "2.5"), (:holes, "12"), (:samples, "7"),
  ]

  Sheet {
    typed: Map.of(entries, entry => entry),
    grains: List.filled_by(first_grains.size, at => GrainRow {
      ..first_grains[at].row(),
      id: at + 1,
    }),
  }
}
