// How a grain's fate is shown, other than in words: its arrow, and the layer that it's listed
// under.
import icons
import ./grain_row { GrainRow }
import ./settling { Fate, Liquid }
import ./spin { Spin }

pub table Layer | label: Str {
  surface       | "All floating"
  liquid        | "Not cleared"
  pellet        | "All in the pellet"
}

table layer_of(fate: Fate) -> Layer {
  :floating => :surface
  :settled  => :pellet
  else      => :liquid
}

// The rows whose grains end the spin in this layer.
pub fn rows_in(layer: Layer, rows: [GrainRow], liquid: Liquid, spin: Spin) -> List<GrainRow> {
  claim result == rows.filter(
    row => row.fate(liquid, spin) is some(fate) and match layer {
      :surface => fate is :floating
      :liquid => fate is :rising(_) | :suspended | :sinking(_)
      :pellet => fate is :settled
    }
  )

  // By the densities as they're typed, only a denser grain is ever in the pellet, and only a
  // lighter one is ever afloat.
  claim every row in result {
    row.entered_density() is some(density) and match layer {
      :surface => density < liquid.density
      :liquid => true
      :pellet => density > liquid.density
    }
  }

  rows.filter(row => row.fate(liquid, spin) is some(fate) and layer_of(fate) == layer)
}

pub fn arrow(fate: Fate) -> icons.Drawing {
  claim if fate.goes_down() {
    result == icons.arrow_down or result == icons.arrow_down_to_line
  }

  claim if fate.goes_up() { result == icons.arrow_up or result == icons.arrow_up_to_line }
  claim if fate is :suspended { result == icons.equal }

  match fate {
    :settled => icons.arrow_down_to_line
    :sinking(_) => icons.arrow_down
    :suspended => icons.equal
    :rising(_) => icons.arrow_up
    :floating => icons.arrow_up_to_line
  }
}
