// Moves a spin from the centrifuge that a method was written for to the one on the bench.
import widgets/toasts
import ./grain_table { GrainTable }
import ./readout { Readout }
import ./rotor_panel { RotorPanel }
import ./setup { Setup }
import ./tube_panel { TubePanel }

view Page() {
  <main>
    <header>
      <hgroup>
        <h1>"Moving a centrifuge method"</h1>
        <p>"Their spin on your rotor: the speed to set, what settles, and where the tubes go."</p>
      </hgroup>
    </header>
    <div class="workspace">
      <Readout/>
      <Setup/>
      <TubePanel/>
      <RotorPanel/>
      <GrainTable/>
    </div>
    <toasts.ToastList/>
  </main>
}
