// Removes steps and grains on the page, and reads back where Undo puts them.
import random
import test_tabs { BrowserTab, css, open_tab, wait }
import ./helpers { grain_names, left_of, load, select, step_names, undo }

with test_tabs

test "two removed steps go back in their old order, if the earlier is undone first" {
  (wash, short_spin) = ("Wash in water", "Short spin, to pour off clay")
  float = "Float pollen off the minerals"
  tab = open_tab("/")
  load(tab, "A whole preparation")
  for _ in 0..2 { tab.click("Remove step 2") }

  undo(tab, short_spin)
  expect step_names(tab) == [wash, short_spin, wash]
  undo(tab, float)
  for _ in 0..2 {
    expect step_names(tab) == [wash, short_spin, float, wash]
    expect left_of(tab, 4) == ["100%", "100%", "none", "none"]
    tab.reload()
  }
}

// Opens a method that has a step named for each letter.
fn open_steps(letters: Str) -> BrowserTab {
  tab = open_tab("/")
  for letter in letters.chars {
    if tab.value("Step name") != "" { tab.click("Add a step") }
    tab.type("Step name", "{letter}")
  }

  tab
}

fn letters_on(tab: BrowserTab) -> Text { step_names(tab).join("") }

fn press_remove(tab: BrowserTab, name: Str) {
  at = step_names(tab).find(name) else panic("there's no step {name}")
  tab.click("Remove step {at + 1}")
}

fn undo_step(tab: BrowserTab, name: Str) { undo(tab, ": {name}”") }

test "three removed steps go back in their old order, whichever is undone first" {
  set_time_limit(120s)
  tab = open_steps("ABCD")
  for name in ["A", "C", "B"] { press_remove(tab, name) }
  for letter in each("ABC", "ACB", "BAC", "BCA", "CAB", "CBA").chars {
    undo_step(tab, "{letter}")
    expect step_names(tab) == step_names(tab).sorted()
  }

  expect letters_on(tab) == "ABCD"
}

test "two removed grains go back in their old order" {
  tab = open_tab("/")
  for name in ["Grass pollen", "Chestnut pollen"] { tab.click("Remove {name}") }
  for name in ["Grass pollen", "Chestnut pollen"] { undo(tab, name) }
  expect grain_names(tab)
    == ["Pine pollen", "Grass pollen", "Chestnut pollen", "Quartz silt", "Clay"]
}

test "a gap stays put while steps move, and an added step goes ahead of it" {
  tab = open_steps("ABCD")
  for name in ["B", "D"] { press_remove(tab, name) }
  tab.click("Move step 2 up")
  tab.click("Add a step")
  tab.type("Step name", "E")
  expect letters_on(tab) == "CEA"
  undo_step(tab, "D")
  undo_step(tab, "B")
  expect letters_on(tab) == "CEBAD"
}

test "an added grain goes after the gaps" {
  tab = open_tab("/")
  for name in ["Quartz silt", "Clay"] { tab.click("Remove {name}") }
  tab.click("Add Pyrite")
  for name in ["Quartz silt", "Clay"] { undo(tab, name) }
  expect grain_names(tab)[3..] == ["Quartz silt", "Clay", "Pyrite"]
}

test "removed steps keep their order when “A whole preparation” is loaded meanwhile" {
  tab = open_steps("ABCDEFG")
  for name in ["G", "F"] { press_remove(tab, name) }
  load(tab, "A whole preparation")
  tab.click("Replace")
  is_kept = each(true, false)
  if not is_kept { undo(tab, "Loaded") }
  for name in ["G", "F"] { undo_step(tab, name) }
  expect step_names(tab)[3..]
    == if is_kept { ["Wash in water", "F", "G"] } else { ["D", "E", "F", "G"] }
}

test "an Undo that has run out leaves nothing in the save, and doesn't upset a later one" {
  tab = open_steps("ABCD")
  press_remove(tab, "B")
  tab.click("Remove Clay")
  tab.hover(css("h1"))
  wait(6s)
  press_remove(tab, "C")
  has_gaps = (tab.stored(:local, "worksheet") else "").contains("above")
  wait(6s)
  expect tab.count(css(".toast")) == 1
  undo_step(tab, "C")
  expect letters_on(tab) == "ACD"
  expect has_gaps and not (tab.stored(:local, "worksheet") else "").contains("above")
}

test "removing the selected step selects the next or else the last, and Undo selects it again" {
  tab = open_steps("ABCD")
  for (number, name) in [(2, "B"), (3, "D")] {
    select(tab, number)
    press_remove(tab, name)
    expect tab.value("Step name") == "C"
  }

  undo_step(tab, "B")
  expect (letters_on(tab), tab.value("Step name")) == ("ABC", "B")
}

test "a step stays selected while others move or go, and a removal's Undo lasts ten seconds" {
  (tab, other) = (open_tab("/"), open_tab("/"))
  for name in ["A", "B"] {
    tab.type("Step name", name)
    tab.click("Add a step")
  }

  tab.type("Step name", "C")
  tab.click("Move step 1 down")
  expect tab.texts(css(".step-name")) == ["B", "A", "C"]
  expect (tab.value("Step name"), other.value("Step name")) == ("C", "A")

  tab.click("Remove step 1")
  expect (tab.value("Step name"), other.value("Step name")) == ("C", "A")
  tab.hover(css("h1"))
  wait(9s)
  expect tab.is_visible("Removed “Step 1: B”.")
  wait(2s)
  expect tab.count(css(".toast")) == 0 and tab.texts(css(".step-name")) == ["A", "C"]
}

test "Undo says so if the list has filled up since" {
  tab = open_tab("/")
  tab.click("Remove Clay")
  for _ in 0..6 { tab.click("Add a grain") }
  tab.click("Undo")
  expect tab.is_visible("The list is full, so Clay can't go back.")
    and tab.count(css(".outcome")) == 10
}

test "a grain that can't go back doesn't upset the place of one that can" {
  tab = open_tab("/")
  for name in ["Grass pollen", "Chestnut pollen"] { tab.click("Remove {name}") }
  for _ in 0..7 { tab.click("Add a grain") }
  undo(tab, "Grass pollen")
  expect tab.is_visible("The list is full, so Grass pollen can't go back.")

  tab.click("Remove Clay")
  undo(tab, "Chestnut pollen")
  expect grain_names(tab).size == 10
  expect grain_names(tab)[..3] == ["Pine pollen", "Chestnut pollen", "Quartz silt"]
}

type Rows = steps | grains

fn Rows.names(self, tab: BrowserTab) -> List<Text> {
  if self is :steps { step_names(tab) } else { grain_names(tab) }
}

fn Rows.remove(self, tab: BrowserTab, name: Str) {
  if self is :steps { press_remove(tab, name) } else { tab.click("Remove {name}") }
}

fn Rows.undo(self, tab: BrowserTab, name: Str) {
  if self is :steps { undo_step(tab, name) } else { undo(tab, "Removed {name}.") }
}

// A page takes a second to open, so this has a few long sessions in place of many short ones.
test "whatever is removed and put back, in either tab, those in the list are in their old order" {
  set_time_limit(120s)
  rows = each(Rows.steps, :grains)
  var draw = random.new(each(1, 2))
  tabs = [open_steps("FBEADC"), open_tab("/")]
  order = rows.names(tabs[0])

  // Each removed row, with the tab that offers its Undo.
  var removed = Map<Text, Int>(), turn = 0
  while turn < 40 or not removed.is_empty() {
    turn += 1
    name = order[draw.below(order.size)]
    if removed.swap_remove(name) is some(remover) {
      rows.undo(tabs[remover], name)
    } else if turn < 40 and (rows is :grains or removed.size < order.size - 1) {
      remover = draw.below(2)
      rows.remove(tabs[remover], name)
      removed[name] = remover
    }

    expect rows.names(tabs[0]) == order.filter(other => not removed.has(other))
  }
}
