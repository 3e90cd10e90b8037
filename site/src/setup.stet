// The entries that describe the selected step, its liquid and the two centrifuges.
import ./bench
import ./entry { Entry }
import ./examples { KnownLiquid }
import ./offers
import ./settling { Keep }
import ./speed { Dial }
import ./step { SpeedUnit }
import ./timer { Timer }
import ./words

pub view Setup() {
  <div class="setup">
    <Method/>
    <Liquid/>
    <MethodRotor/>
    <OwnCentrifuge/>
    <Glance/>
  </div>
}

// On a phone the readout is below the entries, so this keeps its figures in sight meanwhile.
view Glance() {
  <p class="glance" aria-hidden="true">
    if bench.sheets.size > 1 { "Step {bench.selected_at + 1}: " }
    if bench.transfer is some(moved) {
      "{words.rpm(moved.rpm)} for {words.duration(moved.spin.seconds)}"
    } else {
      "Check the marked entries"
    }
  </p>
}

view Method() {
  <section aria-labelledby="method-title">
    <h2 id="method-title">
      if bench.sheets.size > 1 { "Step {bench.selected_at + 1} says" } else { "The method says" }
    </h2>
    <label class="choice whole-row">
      "Name"
      <input
        id="step-name"
        aria-label="Step name"
        placeholder="optional"
        autocomplete="off"
        maxlength="40"
        value={bench.entries.step.name}
        on.input={bench.name_step(value)}
      />
    </label>
    <Entry field={:method_speed} label="Speed">
      <select
        aria-label="Method speed unit"
        value={bench.entries.step.speed_unit}
        on.change={bench.choose_speed_unit(value)}
      >
        for unit in SpeedUnit.all { <option value={unit.name}>{unit.label}</option> }
      </select>
    </Entry>
    <Entry field={:method_time} label="Time"/>
    <Entry field={:repeats} label="Repeats"/>
    <label class="choice">
      "Keep"
      <select
        aria-label="Keep"
        value={bench.entries.step.keep}
        on.change={bench.choose_keep(value)}
      >
        for keep in Keep.all { <option value={keep.name}>{keep.label}</option> }
      </select>
    </label>
    <p class="hint">"Keeping the liquid keeps whatever floats on it."</p>
  </section>
}

view MethodRotor() {
  live is_rotor_optional = bench.entries.is_optional(:method_bottom)

  <section aria-labelledby="method-rotor-title">
    <h2 id="method-rotor-title">"The method's rotor"</h2>
    <Entry
      field={:method_bottom}
      label="Radius to tube bottom"
      placeholder={if @is_rotor_optional { "as yours" } else { none }}
    />
    <Entry field={:method_surface} label="Radius to liquid surface" placeholder="not given"/>
    <p class="hint">
      "Every step uses these. Measure from the axis, with the buckets swung out. With no surface given, the liquid is taken to be as deep as yours."
    </p>
  </section>
}

view OwnCentrifuge() {
  <section aria-labelledby="own-title">
    <h2 id="own-title">"Your centrifuge"</h2>
    <Entry field={:own_bottom} label="Radius to tube bottom"/>
    <Entry field={:own_surface} label="Radius to liquid surface"/>
    <Entry field={:top_speed} label="Top speed"/>
    <Entry field={:rated_density} label="Rated for liquids up to"/>
    <Entry field={:tube_rating} label="Tubes rated to" placeholder="no limit"/>
    <label class="choice">
      "Speed is set in steps of"
      <select
        aria-label="Speed is set in steps of"
        value={bench.whole.shared.dial}
        on.change={bench.choose_dial(value)}
      >
        for dial in Dial.all { <option value={dial.name}>"{dial.step} rpm"</option> }
      </select>
    </label>
    <label class="choice">
      "Time is set in steps of"
      <select
        aria-label="Time is set in steps of"
        value={bench.whole.shared.timer}
        on.change={bench.choose_timer(value)}
      >
        for steps in Timer.all {
          <option value={steps.name}>{words.duration(steps.step)}</option>
        }
      </select>
    </label>
  </section>
}

view Liquid() {
  <section aria-labelledby="liquid-title">
    <h2 id="liquid-title">"The liquid"</h2>
    <select
      class="whole-row"
      aria-label="Liquid"
      value={bench.listed_liquid}
      on.change={if value is some(chosen) { offers.choose_liquid(chosen) }}
    >
      <option value="" disabled>"Your own figures"</option>
      for liquid in KnownLiquid.all { <option value={liquid.name}>{liquid.label}</option> }
    </select>
    <Entry field={:liquid_density} label="Density"/>
    <Entry field={:viscosity} label="Viscosity"/>
    <p class="hint">"The listed figures are typical at 20 °C. Measure a heavy liquid's own."</p>
  </section>
}
