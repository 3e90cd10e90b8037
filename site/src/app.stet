// Moves a spin from the centrifuge that a method was written for to the one on the bench.
import icons { Icon }
import widgets/menus
import widgets/toasts
import ./bench
import ./examples { Example }
import ./grain_table { GrainTable }
import ./readout { Readout }
import ./rotor_panel { RotorPanel }
import ./setup { Setup }
import ./tube_panel { TubePanel }

view Page() {
  <main>
    <header>
      <hgroup>
        <h1>"Moving a centrifuge method"</h1>
        <p>"Their spin on your rotor: the speed to set, what settles, and where the tubes go."</p>
      </hgroup>
      <Toolbar/>
    </header>
    <div class="workspace">
      <Readout/>
      <Setup/>
      <TubePanel/>
      <RotorPanel/>
      <GrainTable/>
    </div>
    <toasts.ToastList/>
  </main>
}

view Toolbar() {
  <div class="row toolbar">
    <menus.Menu>
      view label() { <Icon name={icons.flask_conical}/>"Example methods" }
      for example in Example.all {
        <menus.MenuItem on.click={bench.load_example(example)}>{example.label}</menus.MenuItem>
      }
    </menus.Menu>
  </div>
}
