// The kinds of grain in the sample, which are edited in place, and what the spin does to each.
import icons { Icon }
import extra/data_table
import ./bench
import ./examples { KnownGrain }
import ./grain_list
import ./grain_row { GrainRow }
import ./outcomes
import ./removals
import ./scales { Scale }
import ./settling { Fate }
import ./words

// Nothing sorts, since a row would move away from whoever was typing in it.
const columns = [
  data_table.column("name", "Grain", sortable: false),
  data_table.column("diameter", "Diameter (µm)", sortable: false),
  data_table.column("density", "Density (g/cm³)", sortable: false),
  data_table.column("is_wanted", "Wanted", sortable: false),
  data_table.column("outcome", "After your spin", sortable: false, has_data: false),
  data_table.column("time", "Time to clear", sortable: false, has_data: false),
  data_table.column("smallest", "Clears down to", sortable: false, has_data: false),
  data_table.actions_column("Remove"),
]

pub view GrainTable() {
  live table = data_table.table(bench.whole.shared.grains, row => "{row.id}", columns)

  <section class="panel" aria-labelledby="grains-title">
    <h2 id="grains-title">"The grains"</h2>
    <data_table.Table table={@table} label="Grains" empty="Add a grain to see where it goes.">
      view cell(row, field) { <Cell row={row} field={field}/> }
    </data_table.Table>
    <AddButtons/>
    <p class="hint">
      "A grain has cleared once it has crossed the whole depth of liquid, to the bottom or to the surface. “Clears down to” is the smallest diameter of that density that does so in your spin."
    </p>
  </section>
}

view Cell(row: GrainRow, field: Str) {
  match field {
    "name" => <div class="name grain-{row.id}">
      <span class="swatch"></span>
      <input
        id="grain-name-{row.id}"
        aria-label="Name of grain {row.id}"
        placeholder="Grain {row.id}"
        maxlength="40"
        value={row.name}
        on.input={bench.change_grain(GrainRow { ..row, name: value })}
      />
    </div>
    "diameter" => <Number
      label="Diameter of {row.title()}"
      scale={:diameter}
      text={row.diameter}
      on.enter={bench.change_grain(GrainRow { ..row, diameter: value })}
    />
    "density" => <Number
      label="Density of {row.title()}"
      scale={:grain_density}
      text={row.density}
      on.enter={bench.change_grain(GrainRow { ..row, density: value })}
    />
    "is_wanted" => <input
      type="checkbox"
      aria-label="Wanted: {row.title()}"
      checked={row.is_wanted}
      on.change={bench.change_grain(GrainRow { ..row, is_wanted: checked })}
    />
    "outcome" | "time" | "smallest" => <Answer row={row} field={field}/>
    else => <button
      class="ghost icon small"
      aria-label="Remove {row.title()}"
      on.click={removals.remove_grain(row.id)}
    >
      <Icon name={icons.x}/>
    </button>
  }
}

view Number(label: Str, scale: Scale, text: Str, on.enter: Text) {
  live problem = scale.problem(text)

  <div class="amount">
    <input
      aria-label={label}
      inputmode="decimal"
      autocomplete="off"
      aria-invalid={@problem is not none}
      value={text}
      on.input={on.enter(value)}
    />
    <small class="problem">{@problem else ""}</small>
  </div>
}

view Answer(row: GrainRow, field: Str) {
  if row.grain() is some(grain) and bench.liquid is some(liquid) and bench.transfer is some(moved) {
    match field {
      "outcome" => if row.fate(liquid, moved.spin) is some(fate) { <Outcome fate={fate}/> }
      "time" => <span class="time">
        {settling.clearing_seconds(grain, liquid, moved.spin).map(words.estimate) else "never"}
      </span>
      else => <span class="smallest">
        {settling.smallest_cleared(grain, liquid, moved.spin).map(words.smallest_size) else "none"}
      </span>
    }
  } else {
    <span class="muted">"–"</span>
  }
}

view Outcome(fate: Fate) {
  <span
    class="outcome"
    class.down={fate.goes_down()}
    class.up={fate.goes_up()}
    class.cleared={fate is :settled | :floating}
  >
    <Icon name={outcomes.arrow(fate)}/>
    {words.outcome(fate)}
  </span>
}

view AddButtons() {
  live rows = bench.whole.shared.grains
  live is_full = @rows.size >= grain_list.max_grains

  fn add_own() {
    id = bench.add_grain(GrainRow { id: 0, name: "", diameter: "25", density: "1.4" }) else return
    Window.focus("grain-name-{id}")
  }

  <div class="add">
    <button class="small" disabled={@is_full} on.click={add_own()}>
      <Icon name={icons.plus}/>"Add a grain"
    </button>
    if @is_full {
      <span class="hint">"The list holds {grain_list.max_grains} kinds of grain."</span>
    } else {
      for known in KnownGrain.all if @rows.all(row => row.name != known.label) {
        <button
          class="ghost small"
          aria-label="Add {known.label}"
          on.click={_ = bench.add_grain(known.row())}
        >
          "+ {known.label}"
        </button>
      }
    }
  </div>
}
