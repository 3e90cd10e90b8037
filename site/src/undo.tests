import test_tabs { BrowserTab, css, open_tab, wait }
import ./helpers { load, settings }

const bottom = "Method radius to tube bottom"
const surface = "Method radius to liquid surface"

fn radii_on(tab: BrowserTab) -> (Text, Text) { (tab.value(bottom), tab.value(surface)) }

fn notices(tab: BrowserTab) -> List<Text> { tab.texts(css(".toast")) }

fn open_wash_over(radii: (Text, Text)) -> BrowserTab {
  tab = open_tab("/")
  tab.type(bottom, radii.0)
  tab.type(surface, radii.1)
  load(tab, "Wash in water")
  tab
}

test "Undo keeps both radii if one has been changed, and says what they had been" with test_tabs {
  tab = open_wash_over(("235", "160"))
  tab.type(surface, "70")
  tab.click("Undo")
  expect radii_on(tab) == ("140", "70") and settings(tab) == ["2,700 rpm for 5 min 11 s"]
  expect ["Method speed", "Method time", "Liquid"].map(name => tab.value(name))
    == ["3000", "5", "light_tungstate"]

  tab.hover(css("h1"))
  wait(5m)
  expect notices(tab) == [
    "The method's radii were kept, since one had been changed. Before the example, they had been 235 and 160.",
  ]

  tab.click("Dismiss")
  expect notices(tab).is_empty()
}

test "Undo takes back both radii if neither has been changed" with test_tabs {
  tab = open_wash_over(("235", "160"))
  tab.click("Undo")
  expect radii_on(tab) == ("235", "160") and settings(tab) == ["3,450 rpm for 5 min 44 s"]
  expect notices(tab).is_empty()
}

test "there's no notice if the example's radii were yours anyway" with test_tabs {
  tab = open_wash_over(("140", "65"))
  tab.type(surface, "70")
  tab.click("Undo")
  expect radii_on(tab) == ("140", "70") and notices(tab).is_empty()
}
