// What's left of each kind of grain after every step, and the warnings about wanted ones.
import fields { Fields }
import icons { Icon }
import extra/data_table
import ./bench
import ./report
import ./words

data Line { at: Int, name: Text }

Line is Fields

pub view LeftoverTable() {
  live steps = bench.whole.steps
  live lines = List.filled_by(@steps.size, at => Line { at, name: @steps[at].given_name() else "" })
  live columns = [data_table.column("name", "After step", sortable: false)] + bench.trails.map(
    trail => data_table.column(
      "{trail.row.id}",
      trail.row.title(),
      sortable: false,
      has_data: false,
    )
  )
  live table = data_table.table(@lines, line => "{line.at}", @columns)

  <section class="panel leftovers" aria-labelledby="leftovers-title">
    <h2 id="leftovers-title">"What's left"</h2>
    if bench.trails.is_empty() {
      <p class="muted">"Add a grain to see how much of it is left."</p>
    } else {
      <data_table.Table table={@table} label="What's left" cards={false} class="pin-first">
        view cell(line, field) { <Cell line={line} field={field}/> }
      </data_table.Table>
      <p class="hint">
        "Each figure is a share of the starting amount, rounded down, so 100% means that nothing was lost. Every spin starts evenly mixed. A dash waits for a mistaken entry to be mended."
      </p>
    }
  </section>
}

view Cell(line: Line, field: Str) {
  if bench.trails.first_where(trail => "{trail.row.id}" == field) is some(trail) {
    left = trail.left.get(line.at)
    is_costliest = trail.loss(bench.whole.steps.size) is some(loss) and loss.costliest == line.at
    <span
      class="share left-of-{trail.row.id}"
      class.muted={left is none | some(:nothing)}
      class.costliest={is_costliest}
    >
      {left.map(words.share) else "–"}
    </span>
  } else {
    <span class="after"><strong>"{line.at + 1}"</strong><span>{line.name}</span></span>
  }
}

pub view LossWarnings() {
  live steps = bench.whole.steps
  live warnings = bench.trails.filter_map(trail => report.loss_warning(trail, @steps))

  // With no word of these, no warning would pass for good news.
  live unknown =
    bench.trails.filter(trail => trail.row.is_wanted and trail.end(@steps.size) is none)

  if not @warnings.is_empty() {
    <div class="losses" role="alert">
      <Icon name={icons.triangle_alert}/>
      <ul>
        for at, warning in @warnings key at { <li>{warning}</li> }
      </ul>
    </div>
  }
  if not @unknown.is_empty() {
    <p class="hint" id="unchecked">
      "Not checked for losses until the marked entries are mended: {@unknown.map(trail => trail.row.title()).join(", ")}."
    </p>
  }
}
