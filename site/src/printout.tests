// What the page shows while it has its styles for paper.
import test_tabs { BrowserTab, css, open_tab }
import ./helpers { lab_book }

with test_tabs

test "a printout has every run in order, whichever tab is open" {
  tab = open_tab("/")
  tab.type("Sample tubes", "30")
  tab.click("Run 2")
  listed = lab_book(tab).filter(line => line.starts_with("  ")).map(line => "{line.trim()}")
  second_run = List.filled_by(12, at => "S{13 + at}")
  expect tab.texts(css(".tube-label")) == second_run

  tab.set_printing(true)
  expect tab.texts(css(".tube-label")) == List.filled_by(30, at => "S{at + 1}")
  expect tab.texts(css(".groups li")) == listed
  expect tab.texts(css(".panel:has(.rotor) h3")) == ["Run 1", "Run 2", "Run 3"]
  expect not tab.is_visible(css("[role=tab]"))

  tab.set_printing(false)
  expect tab.texts(css(".tube-label")) == second_run and tab.count(css(".rotor")) == 1
  expect tab.texts(css("[role=tab][aria-selected=true]")) == ["Run 2"]
}
