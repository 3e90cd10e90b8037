// Moves a spin from the centrifuge that a method was written for to the one on the bench.
import icons { Icon }
import widgets/dialog
import widgets/toasts
import ./bench
import ./example_menu { ExampleMenu }
import ./grain_table { GrainTable }
import ./lab_book
import ./leftover_table { LeftoverTable }
import ./readout { Readout }
import ./rotor_panel { RotorPanel }
import ./setup { Setup }
import ./step_list { StepList }
import ./tube_panel { TubePanel }

view Page() {
  <main>
    <header>
      <hgroup>
        <h1>"Moving a centrifuge method"</h1>
        <p>"Their spin on your rotor: the speed to set, what settles, and where the tubes go."</p>
      </hgroup>
      <Toolbar/>
    </header>
    <div class="workspace">
      <StepList/>
      <Setup/>
      <Readout/>
      <TubePanel/>
      <RotorPanel/>
      <GrainTable/>
      <LeftoverTable/>
    </div>
    <footer class="hint">
      "Times are estimates by Stokes' law, for separate spheres in a swing-out rotor at full speed. Real grains are usually slower, and pollen that holds air may float whatever its wall's density. Your rotor's manual has the last word on limits and loading."
    </footer>
    <dialog.ConfirmDialog/>
    <toasts.ToastList/>
  </main>
}

action copy_record(record: Text) {
  skip if running

  if await Clipboard.write(record) {
    toasts.show("Copied every step, the grains and every run.", kind: :success)
  } else {
    toasts.show("This browser wouldn't copy it.", kind: :error)
  }
}

view Toolbar() {
  live record = lab_book.record(bench.whole)

  <div class="row toolbar">
    <ExampleMenu/>
    <button disabled={@record is none} on.click={if @record is some(text) { copy_record(text) }}>
      <Icon name={icons.clipboard_copy}/>
      "Copy for the lab book"
    </button>
  </div>
}
