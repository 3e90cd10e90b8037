// What has been typed for one kind of grain, valid or not, and what a spin does to it.
import fields { Fields }
import ./scales { Scale }
import ./settling { Fate, Grain, Liquid }
import ./spin { Spin }
import ./units { Density, Measure, Micrometers }

// The id also picks the grain's color.
pub data GrainRow {
  key id: Int,
  name: Text,
  diameter: Text,
  density: Text,
  is_wanted: Bool = false,
}

pub GrainRow is Fields

pub fn GrainRow.title(self) -> Text {
  if @name.is_blank() { "Grain {@id}" } else { @name.trim() }
}

pub spec fn GrainRow.entered_density(self) -> Measure? { Scale.grain_density.read(@density) }

pub fn GrainRow.grain(self) -> Grain? {
  claim if result is some(found) {
    Scale.diameter.read(@diameter) == found.diameter and @entered_density() == found.density
  }

  Grain {
    diameter: try Micrometers.of(try Scale.diameter.read(@diameter)),
    density: try Density.of(try Scale.grain_density.read(@density)),
  }
}

pub fn GrainRow.fate(self, liquid: Liquid, spin: Spin) -> Fate? {
  claim (result is none) == (Scale.diameter.read(@diameter) is none or @entered_density() is none)
  claim if result is some(found) {
    @entered_density() is some(density)
      and (found is :settled | :sinking(_)) == (density > liquid.density)
      and (found is :floating | :rising(_)) == (density < liquid.density)
  }

  settling.fate(try @grain(), liquid, spin)
}
