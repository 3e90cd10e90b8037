// What a new worksheet starts with. The figures for grains and liquids are typical ones, at 20 °C.
import ./sheet { Field, GrainRow, Sheet }

pub fn first_sheet() -> Sheet {
  entries: List<(Field, Text)> = [
    (:method_speed, "3000"), (:method_time, "5"), (:method_bottom, "140"), (:method_surface, "65"),
    (:own_bottom, "170"), (:own_surface, "95"), (:top_speed, "4400"), (:rated_density, "1.2"),
    (:liquid_density, "2"), (:viscosity, "2.5"), (:holes, "12"), (:samples, "7"),
  ]

  Sheet {
    typed: Map.of(entries, entry => entry),
    grains: [
      GrainRow { id: 1, name: "Pine pollen", diameter: "70", density: "1.4" },
      GrainRow { id: 2, name: "Grass pollen", diameter: "30", density: "1.4" },
      GrainRow { id: 3, name: "Chestnut pollen", diameter: "12", density: "1.4" },
      GrainRow { id: 4, name: "Quartz silt", diameter: "20", density: "2.65" },
      GrainRow { id: 5, name: "Clay", diameter: "1", density: "2.6" },
    ],
  }
}
