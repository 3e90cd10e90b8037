// The method's steps in order, each with the speed and time to set. One of them is selected.
import fields { Fields }
import icons { Icon }
import extra/data_table
import ./bench
import ./examples
import ./leftover_table { LossWarnings }
import ./preparation
import ./removals
import ./report
import ./scales { plain }
import ./sheet { Sheet }
import ./words

// What the list says about a step. An answer is none while an entry that it needs is mistaken.
data Line {
  id: Int,
  number: Int,
  name: Text?,
  mistakes: List<Text>,
  liquid: Text?,
  repeats: Text?,
  keep: Text,
  speed: Text?,
  time: Text?,
  held_by: Text?,
}

Line is Fields

fn line_for(number: Int, entries: Sheet) -> Line {
  moved = entries.transfer()
  Line {
    id: entries.step.id,
    number,
    name: entries.step.given_name(),
    mistakes: entries.mistakes().map(field => "{field.label}"),
    liquid: liquid_name(entries),
    repeats: entries.repeats().map(count => words.times(count)),
    keep: entries.step.keep.label,
    speed: moved.map(it => words.rpm(it.rpm)),
    time: moved.map(it => words.duration(it.spin.seconds)),
    held_by: if moved is some(it) and it.is_held_back { "{it.limiter().owner}" } else { none },
  }
}

fn liquid_name(entries: Sheet) -> Text? {
  density = "{plain(try entries.liquid_density())} g/cm³"
  liquid = entries.liquid() else return density
  known = examples.known_liquid(liquid) else return "{density}, {plain(liquid.viscosity)} mPa·s"
  known.label
}

// Nothing sorts, since the order is the method's.
const columns = [
  data_table.column("name", "Step", sortable: false),
  data_table.column("liquid", "Liquid", sortable: false),
  data_table.column("repeats", "Repeats", sortable: false),
  data_table.column("keep", "Keep", sortable: false),
  data_table.column("speed", "Your speed", sortable: false),
  data_table.column("time", "Your time", sortable: false),
  data_table.actions_column("Move or remove"),
]

pub view StepList() {
  live lines = List.filled_by(bench.sheets.size, at => line_for(at + 1, bench.sheets[at]))
  live table = data_table.table(@lines, line => "{line.id}", columns)
  live is_full = @lines.size == preparation.max_steps

  <section class="panel steps" aria-labelledby="steps-title">
    <h2 id="steps-title">"The steps"</h2>
    <LossWarnings/>
    <data_table.Table table={@table} label="Steps" cards={false}>
      view cell(line, field) { <Cell line={line} field={field}/> }
    </data_table.Table>
    <div class="below">
      <div class="add">
        <button class="small" disabled={@is_full} on.click={bench.add_step()}>
          <Icon name={icons.plus}/>"Add a step"
        </button>
        if @is_full {
          <span class="hint">"A method holds {preparation.max_steps} steps."</span>
        }
      </div>
      <Total/>
    </div>
  </section>
}

view Cell(line: Line, field: Str) {
  match field {
    "name" => <Title line={line}/>
    "liquid" => <span class="step-liquid">{line.liquid else "–"}</span>
    "repeats" => <span class="step-repeats">{line.repeats else "–"}</span>
    "keep" => <span class="step-keep">{line.keep}</span>
    "speed" => <span class="step-speed">{line.speed else "–"}</span>
    "time" => <span class="step-time">{line.time else "–"}</span>
    else => <Buttons id={line.id} number={line.number}/>
  }
}

view Title(line: Line) {
  <button
    id="step-{line.id}"
    class="plain row-link"
    aria-label="Select step {line.number}{line.name.map(name => ": {name}") else ""}"
    aria-current={if line.id == bench.entries.step.id { "step" } else { none }}
    on.click={bench.select(line.id)}
  >
    <span class="step-number">"{line.number}"</span>
    <span class="step-name" class.muted={line.name is none}>{line.name else "Unnamed"}</span>
  </button>
  if not line.mistakes.is_empty() {
    <small class="mistakes">"Check: {line.mistakes.join(", ")}"</small>
  }
  if line.held_by is some(owner) { <small class="held">"Held to your {owner} limit"</small> }
}

view Buttons(id: Int, number: Int) {
  live count = bench.whole.steps.size

  fn move(change: Int) {
    // At either end the button is disabled, and would drop the focus.
    if number + change == 1 or number + change == @count { Window.focus("step-{id}") }
    bench.move_step(id, change)
  }

  <div class="buttons">
    <button
      class="ghost icon small"
      aria-label="Move step {number} up"
      disabled={number == 1}
      on.click={move(-1)}
    >
      <Icon name={icons.chevron_up}/>
    </button>
    <button
      class="ghost icon small"
      aria-label="Move step {number} down"
      disabled={number == @count}
      on.click={move(1)}
    >
      <Icon name={icons.chevron_down}/>
    </button>
    <button
      class="ghost icon small"
      aria-label="Remove step {number}"
      disabled={@count == 1}
      on.click={removals.remove_step(id)}
    >
      <Icon name={icons.x}/>
    </button>
  </div>
}

view Total() {
  <p class="total">
    if bench.runs is some(runs) and bench.whole.total_spinning(runs) is some(seconds) {
      "Total spinning: "
      <strong id="total">{words.duration(seconds)}</strong>
      {report.over_runs(runs)}
    } else {
      <span class="muted">"To see the total spinning, check the marked entries."</span>
    }
  </p>
}
