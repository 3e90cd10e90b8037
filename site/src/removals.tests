// Removes steps and grains on the page, and reads back where Undo puts them.
import test_tabs { BrowserTab, css, open_tab }
import ./helpers { grain_names, left_of, load, step_names, undo }

with test_tabs

test "two removed steps go back in their old order, if the earlier is undone first" {
  (wash, short_spin) = ("Wash in water", "Short spin, to pour off clay")
  float = "Float pollen off the minerals"
  tab = open_tab("/")
  load(tab, "A whole preparation")
  for _ in 0..2 { tab.click("Remove step 2") }

  undo(tab, short_spin)
  expect step_names(tab) == [wash, short_spin, wash]
  undo(tab, float)
  for _ in 0..2 {
    expect step_names(tab) == [wash, short_spin, float, wash]
    expect left_of(tab, 4) == ["100%", "100%", "none", "none"]
    tab.reload()
  }
}

// Opens a method that has a step named for each letter.
fn open_steps(letters: Str) -> BrowserTab {
  tab = open_tab("/")
  for letter in letters.chars {
    if tab.value("Step name") != "" { tab.click("Add a step") }
    tab.type("Step name", "{letter}")
  }

  tab
}

fn letters_on(tab: BrowserTab) -> Text { step_names(tab).join("") }

fn remove_step(tab: BrowserTab, name: Str) {
  at = step_names(tab).find(name) else panic("there's no step {name}")
  tab.click("Remove step {at + 1}")
}

fn undo_step(tab: BrowserTab, name: Str) { undo(tab, ": {name}”") }

test "three removed steps go back in their old order, whichever is undone first" {
  set_time_limit(120s)
  tab = open_steps("ABCD")
  for name in ["A", "C", "B"] { remove_step(tab, name) }
  for letter in each("ABC", "ACB", "BAC", "BCA", "CAB", "CBA").chars {
    undo_step(tab, "{letter}")
    expect step_names(tab) == step_names(tab).sorted()
  }

  expect letters_on(tab) == "ABCD"
}

test "two removed grains go back in their old order" {
  tab = open_tab("/")
  for name in ["Grass pollen", "Chestnut pollen"] { tab.click("Remove {name}") }
  for name in ["Grass pollen", "Chestnut pollen"] { undo(tab, name) }
  expect grain_names(tab)
    == ["Pine pollen", "Grass pollen", "Chestnut pollen", "Quartz silt", "Clay"]
}
