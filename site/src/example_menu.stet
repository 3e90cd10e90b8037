// The menu of example methods, which asks before one of them replaces several steps.
import icons { Icon }
import widgets/dialog
import widgets/menus
import ./bench
import ./examples { Example }
import ./offers

pub view ExampleMenu() {
  <menus.Menu>
    view label() { <Icon name={icons.flask_conical}/>"Example methods" }
    for example in Example.all {
      <menus.MenuItem on.click={offers.load_example(example)}>{example.label}</menus.MenuItem>
    }
    <menus.MenuItem on.click={choose_preparation()}>{examples.preparation_label}</menus.MenuItem>
  </menus.Menu>
}

var is_asking_to_replace = false

fn choose_preparation() {
  if bench.whole.steps.size > 1 { @is_asking_to_replace = true } else { offers.load_preparation() }
}

// An Undo or another tab can change the number of steps while the question is open.
task ask_to_replace {
  run while @is_asking_to_replace
  restart on bench.whole.steps.size

  is_agreed = await dialog.confirm(
    "Replace your {bench.whole.steps.size.with_noun("step")}?",
    detail: "“{examples.preparation_label}” takes the place of your whole method. You can undo that until you change a step or the method's radii, or reload the page.",
    accept: "Replace",
    is_destructive: true,
  )
  @is_asking_to_replace = false
  if is_agreed { offers.load_preparation() }
}
