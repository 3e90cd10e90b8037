import test_tabs { BrowserTab, css, open_tab, wait }
import ./helpers { load, settings }

const bottom = "Method radius to tube bottom"
const surface = "Method radius to liquid surface"

fn radii_on(tab: BrowserTab) -> (Text, Text) { (tab.value(bottom), tab.value(surface)) }

// Each notice's words, without its button.
fn notices(tab: BrowserTab) -> List<Text> {
  tab.texts(css(".toast")).map(notice => notice.replace(" ×", ""))
}

fn radii_in_notice(tab: BrowserTab) -> Text? {
  (_, radii) = (try notices(tab).first()).cut_text("they had been ")
  "{try (try radii).strip_suffix(".")}"
}

fn open_wash_over(radii: (Text, Text)) -> BrowserTab {
  tab = open_tab("/")
  tab.type(bottom, radii.0)
  tab.type(surface, radii.1)
  load(tab, "Wash in water")
  tab
}

test "Undo keeps both radii if one has been changed, and says what they had been" with test_tabs {
  tab = open_wash_over(("235", "160"))
  tab.type(surface, "70")
  tab.click("Undo")
  expect radii_on(tab) == ("140", "70") and settings(tab) == ["2,700 rpm for 5 min 11 s"]
  expect ["Method speed", "Method time", "Liquid"].map(name => tab.value(name))
    == ["3000", "5", "light_tungstate"]

  tab.hover(css("h1"))
  wait(5m)
  expect notices(tab) == [
    "The method's radii were kept, since one had been changed. Before the example, they had been 235 and 160.",
  ]

  tab.click("Dismiss")
  expect notices(tab).is_empty()
}

test "Undo takes back both radii if neither has been changed" with test_tabs {
  tab = open_wash_over(("235", "160"))
  tab.click("Undo")
  expect radii_on(tab) == ("235", "160") and settings(tab) == ["3,450 rpm for 5 min 44 s"]
  expect notices(tab).is_empty()
}

test "there's a notice just if an example's radius is left in place of a different one"
    with test_tabs {
  set_time_limit(120s)
  (own, typed, mentioned): ((Text, Text), (Text, Text), Text?) = each(
    (("140", "65"), ("140", "70"), none),
    (("140.0", "65"), ("140", "70"), none),
    (("140", "100"), ("140", "70"), none),
    (("235", "160"), ("150", "70"), none),
    (("235", "65"), ("140", "70"), some("235 and 65")),
    (("235", "160"), ("150", "65"), some("235 and 160")),
    (("235", ""), ("150", "65"), some("235 and blank")),
  )

  tab = open_wash_over(own)
  tab.type(bottom, typed.0)
  tab.type(surface, typed.1)
  tab.click("Undo")
  expect radii_on(tab) == typed and radii_in_notice(tab) == mentioned
}

test "a liquid or a second example doesn't make Undo mix the radii, or forget yours"
    with test_tabs {
  tab = open_wash_over(("235", "160"))
  tab.type(surface, "70")
  if each(true, false) {
    tab.type("Liquid", "Ethanol")
  } else {
    load(tab, "Short spin, to pour off clay")
  }

  tab.click("Undo")
  expect radii_on(tab) == ("140", "70") and radii_in_notice(tab) == "235 and 160"
}

test "after two examples, the notice gives the pair that the later one replaced" with test_tabs {
  tab = open_wash_over(("235", "160"))
  tab.type(bottom, "150")
  tab.type(surface, "70")
  load(tab, "Short spin, to pour off clay")
  open_tab("/").type(surface, "80")
  tab.click("Undo")
  expect radii_on(tab) == ("140", "80") and radii_in_notice(tab) == "150 and 70"
}
