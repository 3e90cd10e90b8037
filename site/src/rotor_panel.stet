// Where today's tubes go: a drawing of each run, and the same in words.
import icons { Icon }
import widgets/tabs
import ./bench
import ./dummies
import ./entry { Entry, Waiting }
import ./field
import ./loading { Run }
import ./pattern { Group }
import ./printing
import ./report
import ./rotor_drawing { RotorDrawing }

pub view RotorPanel() {
  <section class="panel half" aria-labelledby="rotor-title">
    <h2 id="rotor-title">"Where the tubes go"</h2>
    <Counts/>
    if bench.runs is some(runs) {
      <p class="summary" id="load-summary" role="status">
        {report.load_summary(runs, bench.liquid_density)}
      </p>
      <Runs runs={runs} key={runs.size}/>
      <p class="hint" id="buckets">{report.one_ring_only}</p>
      <p class="hint" id="weighing">{report.weighing_advice(runs, bench.liquid_density)}</p>
    } else {
      <Waiting answer="the arrangement" needs={field.rotor_fields}/>
    }
  </section>
}

view Counts() {
  live has_opposite_holes = (bench.whole.shared.whole(:holes) else 0) % 2 == 0

  <div class="counts">
    <Entry field={:samples} label="Sample tubes">
      <button class="ghost icon small" aria-label="One tube fewer" on.click={bench.add_samples(-1)}>
        <Icon name={icons.minus}/>
      </button>
      <button class="ghost icon small" aria-label="One tube more" on.click={bench.add_samples(1)}>
        <Icon name={icons.plus}/>
      </button>
    </Entry>
    <Entry field={:holes} label="Holes"/>
    <label class="pairs">
      <input
        type="checkbox"
        disabled={not @has_opposite_holes}
        checked={bench.whole.shared.pairs_only and @has_opposite_holes}
        on.change={bench.allow_only_pairs(checked)}
      />
      "Pairs only"
    </label>
  </div>
}

view Runs(runs: [Run]) {
  var shown = 0

  if runs is [only] {
    <RunPlan run={only}/>
  } else {
    <tabs.Tabs
      id="runs"
      aria-label="Runs"
      items={List.filled_by(runs.size, at => Int(at))}
      selected={@shown}
      on.select={@shown = value}
    >
      view label(at) { "Run {at + 1}" }
    </tabs.Tabs>
    <tabs.Panel id="runs">
      if runs.get(@shown) is some(run) { <RunPlan run={run}/> }
    </tabs.Panel>

    // There can be 120 runs, which would slow typing if they were always drawn.
    if printing.is_on {
      for at, run in runs key at {
        <div class="printed-run">
          <h3>"Run {at + 1}"</h3>
          <RunPlan run={run}/>
        </div>
      }
    }
  }
}

view RunPlan(run: Run) {
  var pointed_at: Group? = none

  // The load can change under the pointer, and leave it on a group that's gone.
  live picked = if run.pattern.holes.has(@pointed_at) { @pointed_at } else { none }

  <div class="plan">
    <RotorDrawing run={run} picked={@picked} filling={dummies.filling_for(bench.liquid_density)}/>
    <ul class="groups">
      for group, holes in run.groups() {
        <li
          class.pair={holes.size == 2}
          on.pointerenter={@pointed_at = group}
          on.pointerleave={@pointed_at = none}
        >
          <strong>"{report.group_name(holes)}: "</strong>
          {report.placements(run, holes)}
        </li>
      }
    </ul>
  </div>
}
