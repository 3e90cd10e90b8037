// Shows the two spins side by side, and plays them back.
import icons { Icon }
import ./bench
import ./entry { Waiting }
import ./field
import ./outcomes { Layer }
import ./settling { Liquid }
import ./spin { Spin }
import ./tube_drawing { TubeDrawing }
import ./words

const playback_ms = 8000.0

// The slider's position, from 0 to 100. It rests at the end, to show how the spin turns out.
var progress = 100.0
var is_playing = false

task play {
  run while @is_playing

  var last_frame = await Window.next_frame()
  while @progress < 100.0 {
    now = await Window.next_frame()

    // A hidden tab gets no frames, so the gap is limited.
    @progress = min(100.0, @progress + 100.0 * min(now - last_frame, 100.0) / playback_ms)
    last_frame = now
  }

  @is_playing = false
}

fn toggle_playing() {
  if not @is_playing and @progress >= 100.0 { @progress = 0.0 }
  @is_playing = not @is_playing
}

// Pollen crosses a tube in a second while clay takes minutes. To show both, the slider's time is
// logarithmic after its first twentieth of a second.
fn elapsed_part(position: F64, seconds: Int) -> F64 {
  span = (20.0 * F64(seconds)).log1p()
  (span * (position / 100.0)).expm1() / span.expm1()
}

pub view TubePanel() {
  <section class="panel half" aria-labelledby="tubes-title">
    <h2 id="tubes-title">"What settles, and what floats"</h2>
    if bench.method is some(method)
        and bench.transfer is some(moved)
        and bench.liquid is some(liquid) {
      elapsed = elapsed_part(@progress, moved.spin.seconds)
      <Player seconds={elapsed * F64(moved.spin.seconds)} total={moved.spin.seconds}/>
      <TubeDrawing
        method={method}
        own={moved}
        liquid={liquid}
        rows={bench.whole.shared.grains}
        elapsed={elapsed}
      />
      <Layers liquid={liquid} spin={moved.spin}/>
    } else {
      <Waiting answer="the tubes" needs={field.settling_fields}/>
    }
  </section>
}

view Player(seconds: F64, total: Int) {
  clock = "{words.stopwatch(seconds)} of {words.duration(total)}"

  <div class="player">
    <button class="primary" on.click={toggle_playing()}>
      if @is_playing {
        <Icon name={icons.pause}/>"Pause"
      } else {
        <Icon name={icons.play}/>"Play the spin"
      }
    </button>
    <input
      type="range"
      aria-label="Time into your spin"
      aria-valuetext={clock}
      min="0"
      max="100"
      step="0.5"
      value={edit @progress}
      on.input={@is_playing = false}
    />
    <p class="hint">
      <span>"Time runs slowly at first."</span><span id="clock">{clock}</span>
    </p>
  </div>
}

// This is also the key to the dots' colors.
view Layers(liquid: Liquid, spin: Spin) {
  <h3>"When your spin ends"</h3>
  <dl>
    for layer in Layer.all {
      rows = outcomes.rows_in(layer, bench.whole.shared.grains, liquid, spin)

      <dt>{layer.label}</dt>
      <dd id="layer-{layer.name}">
        for row in rows {
          <span class="kind grain-{row.id}"><span class="swatch"></span>{row.title()}</span>
        }
        if rows.is_empty() { <span class="muted">"nothing"</span> }
      </dd>
    }
  </dl>
}
