// The answer to the main question, drawn like a centrifuge's own display.
import ./bench
import ./entry { Waiting }
import ./examples
import ./field
import ./report
import ./spin { Spin, Transfer }
import ./words

pub view Readout() {
  <section class="readout" aria-labelledby="readout-title">
    <header>
      <h2 id="readout-title">"Set your centrifuge to"</h2>
      if bench.sheets.size > 1 {
        <p id="selected-step">{bench.entries.step.title(bench.selected_at + 1)}</p>
      }
    </header>
    if bench.method is some(method) and bench.transfer is some(moved) {
      <dl aria-live="polite">
        <div><dt>"Speed"</dt><dd id="speed">{words.rpm(moved.rpm)}</dd></div>
        <div><dt>"Time"</dt><dd id="time">{words.duration(moved.spin.seconds)}</dd></div>
        <div class="minor"><dt>"Force"</dt><dd id="force">{words.force(moved.spin.force)}</dd></div>
      </dl>
      <Gauge moved={moved}/>
      <TopSpeedWarning/>
      <Explanation method={method} moved={moved}/>
    } else {
      <Waiting answer="the speed" needs={field.speed_fields}/>

      // The list may still give another step's speed.
      if bench.sheets.any(entries => entries.transfer() is not none) { <TopSpeedWarning/> }
    }
  </section>
}

view TopSpeedWarning() {
  if examples.has_example_top_speed(bench.whole.shared) {
    <p class="note"><strong>{report.unchecked_top_speed}</strong></p>
  }
}

// The bar runs from rest to the rotor's top speed. What either limit rules out is hatched.
view Gauge(moved: Transfer) {
  fn percent(rpm: Int) -> F64 { (100.0 * F64(rpm) / F64(moved.top_speed)).round_to(1) }

  <div class="gauge" aria-hidden="true">
    <div class="track">
      <div class="used" style.width="{percent(moved.rpm)}%"></div>
      <div class="barred" style.width="{percent(moved.top_speed - moved.limit)}%"></div>
    </div>
    <div class="ends">
      <span>"0"</span><span>"top speed {moved.top_speed.with_commas()} rpm"</span>
    </div>
  </div>
}

view Explanation(method: Spin, moved: Transfer) {
  // A speed that's just past the limit mustn't round back to it.
  match_rpm =
    words.rounded(if moved.is_held_back { moved.matching_rpm.ceil() } else { moved.matching_rpm })
  limit = moved.limit.with_commas()
  pull = words.force(method.force)

  if moved.is_held_back {
    <p class="note held-back" role="alert">
      <strong>"Held to your {moved.limiter().owner} limit. "</strong>
      "The method's {pull} would take {match_rpm} rpm, and the limit is {limit} rpm. The time allows for the weaker pull."
    </p>
  } else {
    <p class="note">
      "The method's {pull} takes {match_rpm} rpm in your rotor."
      if not moved.timer.is_coarse() {
        " This is the nearest safe setting, timed so that the same grains clear."
      }
    </p>
  }
  if report.timer_note(moved) is some(note) { <p class="note" id="timer-note">{note}</p> }
  if bench.entries.has_assumed_radii() { <p class="note">{report.assumed_radii}</p> }
  if moved.rotor_limit < moved.top_speed {
    <p class="note">
      "This liquid is denser than your rotor is rated for, which lowers its limit to {words.rpm(moved.rotor_limit)}."
    </p>
  }
  if moved.limiter() is :tubes and not moved.is_held_back {
    <p class="note">"Your tubes' rating rules out anything over {limit} rpm."</p>
  }
}
