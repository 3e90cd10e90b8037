// The entries that describe the method, the technician's centrifuge and the liquid.
import ./bench
import ./entry { Entry }
import ./examples { KnownLiquid }
import ./sheet { SpeedUnit }
import ./speed { Dial }
import ./words

pub view Setup() {
  <div class="setup">
    <Method/>
    <OwnCentrifuge/>
    <Liquid/>
    <Glance/>
  </div>
}

// On a phone the readout is below the entries, so this keeps its figures in sight meanwhile.
view Glance() {
  <p class="glance" aria-hidden="true">
    if bench.transfer is some(moved) {
      "{words.rpm(moved.rpm)} for {words.duration(moved.spin.seconds)}"
    } else {
      "Check the marked entries"
    }
  </p>
}

view Method() {
  live is_rotor_optional = bench.entries.is_optional(:method_bottom)

  <section aria-labelledby="method-title">
    <h2 id="method-title">"The method says"</h2>
    <Entry field={:method_speed} label="Speed">
      <select
        aria-label="Method speed unit"
        value={bench.entries.step.speed_unit}
        on.change={bench.choose_speed_unit(value)}
      >
        for unit in SpeedUnit.all { <option value={unit.name}>{unit.label}</option> }
      </select>
    </Entry>
    <Entry field={:method_time} label="Time"/>
    <Entry
      field={:method_bottom}
      label="Radius to tube bottom"
      placeholder={if @is_rotor_optional { "as yours" } else { none }}
    />
    <Entry field={:method_surface} label="Radius to liquid surface" placeholder="not given"/>
    <p class="hint">
      "Measure from the axis, with the buckets swung out. With no surface given, the liquid is taken to be as deep as yours."
    </p>
  </section>
}

view OwnCentrifuge() {
  <section class="own" aria-labelledby="own-title">
    <h2 id="own-title">"Your centrifuge"</h2>
    <Entry field={:own_bottom} label="Radius to tube bottom"/>
    <Entry field={:own_surface} label="Radius to liquid surface"/>
    <Entry field={:top_speed} label="Top speed"/>
    <Entry field={:rated_density} label="Rated for liquids up to"/>
    <Entry field={:tube_rating} label="Tubes rated to" placeholder="no limit"/>
    <label class="dial">
      "Speed is set in steps of"
      <select
        aria-label="Speed is set in steps of"
        value={bench.whole.shared.dial}
        on.change={bench.choose_dial(value)}
      >
        for dial in Dial.all { <option value={dial.name}>"{dial.step} rpm"</option> }
      </select>
    </label>
  </section>
}

view Liquid() {
  <section aria-labelledby="liquid-title">
    <h2 id="liquid-title">"The liquid"</h2>
    <select
      class="whole-row"
      aria-label="Liquid"
      value={bench.listed_liquid}
      on.change={if value is some(chosen) { bench.choose_liquid(chosen) }}
    >
      <option value="" disabled>"Your own figures"</option>
      for liquid in KnownLiquid.all { <option value={liquid.name}>{liquid.label}</option> }
    </select>
    <Entry field={:liquid_density} label="Density"/>
    <Entry field={:viscosity} label="Viscosity"/>
    <p class="hint">"The listed figures are typical at 20 °C. Measure a heavy liquid's own."</p>
  </section>
}
