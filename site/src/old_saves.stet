// What the page saved while a method was a single spin.
import json { Json }
import ./field { Field }
import ./grain_row { GrainRow }
import ./shared { Shared }
import ./sheet { Sheet }
import ./speed { Dial }
import ./step { SpeedUnit, Step }

pub data SheetV1 {
  typed: Map<Field, Text>,
  speed_unit: SpeedUnit = :rpm,
  dial: Dial = :fifties,
  pairs_only: Bool = false,
  grains: List<GrainRowV1> = [],
  was_top_speed_typed: Bool = false,
}

pub SheetV1 is Json

pub data GrainRowV1 { key id: Int, name: Text, diameter: Text, density: Text }

// These were the listed pollens and spores, and a saved row has only its name to show that it's
// one.
const wanted_names: List<Text> = [
  "Pine pollen", "Grass pollen", "Chestnut pollen", "Lycopodium spores",
]

fn GrainRowV1.row(self) -> GrainRow {
  is_wanted = wanted_names.has(@name.trim())
  GrainRow { id: @id, name: @name, diameter: @diameter, density: @density, is_wanted }
}

pub fn SheetV1.sheet(self) -> Sheet {
  var entries = Sheet {
    shared: Shared {
      typed: Map(),
      dial: @dial,
      pairs_only: @pairs_only,
      grains: @grains.map(saved => saved.row()),
      was_top_speed_typed: @was_top_speed_typed,
    },
    step: Step { id: 1, typed: Map(), speed_unit: @speed_unit },
  }

  for field, text in @typed { entries.set_text(field, text) }
  entries.set_text(:repeats, "1")

  // Pollen floats on a liquid that's denser than 1.4.
  if entries.liquid_density() is some(density) and density > 1.4 { entries.step.keep = :liquid }
  entries
}
