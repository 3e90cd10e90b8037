// Lays the whole method out as plain text, to be copied into a lab book.
import ./counts
import ./examples
import ./grain_row { GrainRow }
import ./leftovers { Trail }
import ./loading { Run }
import ./preparation { Preparation }
import ./report
import ./scales { plain }
import ./settling { Liquid }
import ./sheet { Sheet }
import ./spin { Limiter, Spin, Transfer }
import ./units { LiquidDensity }
import ./words

const trapped_air = "These are estimates by Stokes' law. Pollen that holds air, as pine can, may float and be poured away."

// Everything on the page as plain text, or none while an answer is missing.
pub fn record(whole: Preparation) -> Text? {
  claim result == paragraphs(whole).map(all => all.map(lines => lines.join("\n")).join("\n\n"))

  (try paragraphs(whole)).map(lines => lines.join("\n")).join("\n\n")
}

fn paragraphs(whole: Preparation) -> List<List<Text>>? {
  spec steps = whole.sheets()
  claim (result is not none)
    == (counts.runs(whole.shared) is not none and every entries in steps { entries.is_complete() })

  // It begins with every step, in order.
  claim if result is some(found) {
    counts.runs(whole.shared) is some(runs)
      and found.size > steps.size
      and every at, entries in steps { step_lines(at + 1, entries, runs) == some(found[at]) }
  }

  (sheets, runs) = (whole.sheets(), try counts.runs(whole.shared))
  var all = List<List<Text>>()
  for at, entries in sheets {
    invariant all.size == at
    invariant every done in 0..at { step_lines(done + 1, sheets[done], runs) == some(all[done]) }

    all.push(try step_lines(at + 1, entries, runs))
  }

  total = try whole.total_spinning(runs)
  all.push(["Total spinning: {words.duration(total)}{report.over_runs(runs)}"])
  trails = leftovers.trails(whole)
  if not trails.is_empty() { all.push(end_lines(trails, sheets.size)) }
  all.push(warnings(whole, trails))
  all.push(plan_lines(runs))
  all
}

fn step_lines(number: Int, entries: Sheet, runs: [Run]) -> List<Text>? {
  claim (result is not none) == entries.is_complete()

  // The speed that's written down is the suggested one, and the typed limits allow it.
  claim if result is some(lines) {
    entries.transfer() is some(moved)
      and entries.allows(moved.rpm)
      and lines.size > 3
      and lines[3].starts_with("Our spin: {moved.rpm.with_commas()} rpm ")
  }

  // Each limit that's written down is the fastest speed that the rotor, or the tubes, allow.
  claim if result is some(lines) {
    entries.transfer() is some(moved)
      and entries.rotor_allows(moved.rotor_limit)
      and not entries.rotor_allows(moved.rotor_limit + 1)
      and lines.size > 4
      and lines[4].starts_with(
        "Rotor's limit with this liquid: {moved.rotor_limit.with_commas()} rpm"
      )
  }

  claim if result is some(lines) and not entries.text(:tube_rating).is_blank() {
    entries.transfer()?.tube_limit is some(fastest)
      and entries.tubes_allow(fastest)
      and not entries.tubes_allow(fastest + 1)
      and lines.size > 5
      and lines[5].starts_with("Tubes' limit: {fastest.with_commas()} rpm")
  }

  // Each grain has its line, for the typed liquid and the suggested spin.
  claim if result is some(lines) {
    entries.transfer() is some(moved)
      and entries.liquid() is some(liquid)
      and every row in entries.shared.grains { lines.has(grain_line(row, liquid, moved.spin)) }
  }

  (moved, liquid, repeats) = (try entries.transfer(), try entries.liquid(), try entries.repeats())
  method = try entries.method()

  var lines: List<Text> = [
    entries.step.title(number),
    "Done {words.times(repeats)}, keeping {entries.step.keep.label}",
    "Method: {words.method_rpm(method)} {spin_details(method)}",
    own_spin_line(moved),
    "Rotor's limit with this liquid: {words.rpm(moved.rotor_limit)}{remark(moved, :rotor)}",
  ]

  if moved.tube_limit is some(limit) {
    lines.push("Tubes' limit: {words.rpm(limit)}{remark(moved, :tubes)}")
  }

  if report.timer_note(moved) is some(note) { lines.push(note) }
  lines.push("Liquid: {plain(liquid.density)} g/cm³, {plain(liquid.viscosity)} mPa·s")
  lines.push(dummy_line(runs, liquid.density))
  for row in entries.shared.grains { lines.push(grain_line(row, liquid, moved.spin)) }
  lines
}

fn own_spin_line(moved: Transfer) -> Text {
  claim result.starts_with("Our spin: {moved.rpm.with_commas()} rpm ")

  "Our spin: {words.rpm(moved.rpm)} {spin_details(moved.spin)}"
}

fn spin_details(spin: Spin) -> Text {
  radii = "{plain(spin.column.surface)} to {plain(spin.column.bottom)} mm"
  "for {words.duration(spin.seconds)}, {words.force(spin.force)}, liquid {radii} from the axis"
}

fn remark(moved: Transfer, limiter: Limiter) -> Str {
  if moved.is_held_back and moved.limiter() == limiter { ", which held the speed back" } else { "" }
}

fn dummy_line(runs: [Run], liquid: LiquidDensity) -> Text {
  if not report.has_dummies(runs) { return "Dummies: none needed" }
  "Dummies: {report.dummies_in(runs, liquid)}. {report.filling_advice(liquid)}"
}

fn grain_line(row: GrainRow, liquid: Liquid, spin: Spin) -> Text {
  claim if row.fate(liquid, spin) is some(fate) { result.contains("): {words.outcome(fate)}. ") }

  (some(grain), some(fate)) =
    (row.grain(), row.fate(liquid, spin)) else return "{row.title()}: not filled in"
  outcome = words.outcome(fate)
  time = settling.clearing_seconds(grain, liquid, spin).map(words.estimate) else "never"
  "{row.title()} ({plain(grain.diameter)} µm, {plain(grain.density)} g/cm³): {outcome}. Time to clear: {time}."
}

fn end_lines(trails: [Trail], step_count: Int) -> List<Text> {
  var lines: List<Text> = ["Left at the end"]
  for trail in trails {
    lines.push("{trail.row.title()}: {trail.end(step_count).map(words.share) else "not filled in"}")
  }

  lines
}

fn warnings(whole: Preparation, trails: [Trail]) -> List<Text> {
  var lines = trails.filter_map(trail => report.loss_warning(trail, whole.steps))
  if examples.has_example_top_speed(whole.shared) { lines.push(report.unchecked_top_speed) }
  if whole.sheets().any(entries => entries.has_assumed_radii()) { lines.push(report.assumed_radii) }
  lines.push(trapped_air)
  lines
}

// What a dummy holds differs from step to step, so it isn't said here.
fn plan_lines(runs: [Run]) -> List<Text> {
  var lines: List<Text> = [report.load_summary(runs, none)]
  for at, run in runs {
    lines.push("Run {at + 1}, in {run.holes.size} holes")
    for _, holes in run.groups() {
      lines.push("  {report.group_name(holes)}: {report.placements(run, holes)}")
    }
  }

  lines.push(report.one_ring_only)
  lines.push(report.equal_weights)
  lines
}
