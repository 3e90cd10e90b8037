// The question before “A whole preparation” replaces the steps.
import test_tabs { BrowserTab, css, open_tab }
import ./helpers { float_setting, load, open_preparation, selected, settings, total, wash_setting }

with test_tabs

fn open_two_steps() -> BrowserTab {
  tab = open_tab("/")
  tab.click("Add a step")
  load(tab, "Wash in water")
  tab
}

test "it asks before it replaces two steps, and declining changes nothing" {
  tab = open_two_steps()
  saved = tab.stored(:local, "worksheet")
  load(tab, "A whole preparation")
  expect tab.is_visible("Replace your 2 steps?")
  if each(true, false) { tab.click("Cancel") } else { tab.press("escape") }
  expect not tab.is_visible(css("dialog")) and tab.stored(:local, "worksheet") == saved
  expect settings(tab) == [float_setting, wash_setting] and tab.is_focused("Example methods")
  expect (selected(tab), total(tab)) == (["2"], "7 min 30 s")
  expect tab.is_visible("Loaded “Wash in water”.") and tab.is_visible("Undo")

  load(tab, "A whole preparation")
  tab.click("Replace")
  expect settings(tab).size == 4 and not tab.is_visible(css("dialog"))
  tab.click("Undo")
  expect settings(tab) == [float_setting, wash_setting]
}

test "it doesn't ask about one step, and its own Undo outlasts a second load that's declined" {
  tab = open_preparation()
  expect settings(tab).size == 4 and not tab.is_visible(css("dialog"))
  load(tab, "A whole preparation")
  expect tab.is_visible("Replace your 4 steps?")
  tab.click("Cancel")
  tab.click("Undo")
  expect settings(tab) == [float_setting]
}

test "its question keeps count of the steps while another tab changes them" {
  (tab, other) = (open_two_steps(), open_tab("/"))
  load(tab, "A whole preparation")
  other.click("Add a step")
  expect tab.is_visible("Replace your 3 steps?")
  for _ in 0..2 { other.click("Remove step 1") }
  expect tab.is_visible("Replace your 1 step?") and settings(other).size == 1
  tab.click("Replace")
  expect settings(other).size == 4 and not tab.is_visible(css("dialog"))
}
