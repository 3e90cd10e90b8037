import test_tabs { BrowserTab, css, open_tab }
import ./field { Field }
import ./helpers { bare_save, figures, lab_book, load, open_save }

with test_tabs

test "the first screen moves the example method" {
  tab = open_tab("/")
  expect figures(tab) == ["2,700 rpm", "4 min 41 s", "1,386 × g"]
  expect tab.texts(css(".readout .note")) == [
    "The top speed is still the example's. Enter your rotor's own before you spin.",
    "The method's 1,409 × g takes 2,722 rpm in your rotor. This is the nearest safe setting, timed so that the same grains clear.",
    "This liquid is denser than your rotor is rated for, which lowers its limit to 3,496 rpm.",
  ]
  expect tab.attribute(css(".gauge .used"), "style") == "width: 61.4%;"
  expect tab.attribute(css(".gauge .barred"), "style") == "width: 20.5%;"
}

test "a gentle spin's force is given to a tenth" {
  tab = open_tab("/")
  tab.type("Method speed", "200")
  expect figures(tab) == ["200 rpm", "3 min 48 s", "7.6 × g"]
  expect tab.has_text(css(".readout"), "The method's 6.3 × g takes 181 rpm in your rotor.")
}

test "a slow rotor is held to its limit, and runs for longer" {
  tab = open_tab("/")
  tab.type("Liquid density", "1")
  tab.type("Top speed", "2,020")
  expect figures(tab) == ["2,000 rpm", "8 min 32 s", "760 × g"]
  expect tab.texts(css(".readout .note")) == [
    "Held to your rotor's limit. The method's 1,409 × g would take 2,723 rpm, and the limit is 2,020 rpm. The time allows for the weaker pull.",
  ]
}

test "a rotor's rated density decides how far a heavy liquid slows it" {
  tab = open_tab("/")
  tab.type("Top speed", "3000")

  // 3000 × √(1 ÷ 1.9) is 2176.4.
  tab.type("Rated for liquids up to", "1")
  expect figures(tab)[0] == "2,150 rpm"
  expect lab_book(tab).has("Rotor's limit with this liquid: 2,176 rpm, which held the speed back")

  tab.type("Rated for liquids up to", "2")
  expect figures(tab)[0] == "2,700 rpm"
}

test "a method can give a force, and a dial can be finer" {
  tab = open_tab("/")
  tab.type("Method speed unit", "× g")
  tab.type("Method speed", "1500")
  tab.type("Method radius to tube bottom", "")
  tab.type("Method radius to liquid surface", "")
  tab.type("Speed is set in steps of", "1 rpm")
  expect figures(tab) == ["2,809 rpm", "5 min 1 s", "1,500 × g"]
}

test "a radius that's assumed is owned up to, on the page and in the copy" {
  tab = open_tab("/")
  expect not tab.is_visible(report.assumed_radii)
  tab.type("Method radius to liquid surface", "")
  expect tab.is_visible(report.assumed_radii)
  expect lab_book(tab).has(report.assumed_radii)
}

test "a half-filled limit never leaves an old speed showing" {
  tab = open_tab("/")
  tab.type("Top speed", "44")
  expect figures(tab).is_empty()
  expect tab.is_visible("Enter a whole number from 500 to 100,000.")
  expect tab.attribute("Top speed", "aria-invalid") == "true"

  tab.type("Your radius to liquid surface", "180")
  expect tab.texts(css(".readout li")) == ["Your radius to liquid surface", "Top speed"]
  tab.click("Top speed, needed for the speed")
  expect tab.is_focused("Top speed")
}

test "a rotor that's far too slow is given its limit, wherever the speed is shown" {
  tab = open_tab("/")
  tab.type("Liquid", "Water")
  tab.type("Top speed", "1000")
  expect tab.texts(css("#speed, #own-tube .setting")) == ["1,000 rpm", "1,000 rpm"]
  expect tab.texts(css("#method-tube .setting")) == ["3,000 rpm"]

  // 300 s × 3² × ln(170 ÷ 95) ÷ ln(140 ÷ 65) is 2047.8 s.
  expect lab_book(tab)[3..5] == [
    "Our spin: 1,000 rpm for 34 min 8 s, 190 × g, liquid 95 to 170 mm from the axis",
    "Rotor's limit with this liquid: 1,000 rpm, which held the speed back",
  ]
}

test "a speed that's only checked against the example's top speed says so" {
  warning = "The top speed is still the example's. Enter your rotor's own before you spin."
  tab = open_tab("/")
  tab.type("Method speed", "4000")
  tab.type("Your radius to tube bottom", "130")
  tab.type("Your radius to liquid surface", "60")
  tab.type("Liquid density", "1")
  expect figures(tab)[0] == "4,150 rpm" and tab.is_visible(warning)

  // A rotor may really have the example's top speed.
  tab.type("Top speed", "")
  tab.type("Top speed", "4400")
  expect figures(tab)[0] == "4,150 rpm" and not tab.is_visible(warning)
}

type Arrival = first_visit | unreadable_save | bare_save

test "no speed is given without a warning until someone has typed a top speed" {
  set_time_limit(120s)
  warning = "The top speed is still the example's. Enter your rotor's own before you spin."
  tab = match each(Arrival.first_visit, :unreadable_save, :bare_save) {
    :first_visit => open_tab("/")
    :unreadable_save => open_save("not a worksheet")
    :bare_save => open_save(bare_save)
  }

  expect tab.is_visible(warning)
  for field in Field.all.filter(field => field is not :top_speed) + [Field.top_speed] {
    text = tab.value(field.label)
    tab.type(field.label, "")
    tab.paste(field.label, text)
    is_warned = field is not :top_speed
    expect (tab.is_visible(warning), lab_book(tab).has(warning)) == (is_warned, is_warned)
  }

  tab.reload()
  expect tab.is_visible("2,700 rpm") and not tab.is_visible(warning)
}

test "a speed that's just out of reach isn't given as the limit itself" {
  // 1,409 × g at 140 mm is 3000.01 rpm.
  tab = open_tab("/")
  tab.type("Method speed unit", "× g")
  tab.type("Method speed", "1409")
  tab.type("Your radius to tube bottom", "140")
  tab.type("Liquid", "Water")
  tab.type("Top speed", "3000")
  expect tab.has_text(css(".held-back"), "would take 3,001 rpm, and the limit is 3,000 rpm")
}

test "a method that gives a surface is asked for its bottom too" {
  tab = open_tab("/")
  tab.type("Method speed unit", "× g")
  tab.type("Method speed", "1400")
  tab.type("Method radius to liquid surface", "160")
  tab.type("Method radius to tube bottom", "")
  expect figures(tab) == [] and tab.count(css(".outcome, .tubes")) == 0
  expect tab.texts(css("#problem-method_bottom")) == ["Enter this too, or clear the surface."]
  expect tab.attribute("Method radius to tube bottom", "aria-invalid") == "true"
  expect tab.attribute("Method radius to tube bottom", "placeholder") is none
  expect tab.texts(css(".readout li")) == ["Method radius to tube bottom"]
  expect tab.is_visible(css(".rotor")) and tab.is_disabled("Copy for the lab book")

  tab.type("Method radius to tube bottom", "235")
  expect figures(tab)[..2] == ["2,700 rpm", "5 min 32 s"]

  tab.type("Method radius to tube bottom", "")
  tab.type("Method radius to liquid surface", "")
  expect figures(tab)[..2] == ["2,700 rpm", "5 min 4 s"]
  expect tab.attribute("Method radius to tube bottom", "placeholder") == "as yours"
}

fn limit_lines(tab: BrowserTab) -> List<Text> {
  lab_book(tab).filter(line => line.contains("limit"))
}

test "tubes that are weaker than the rotor hold the speed back" {
  tab = open_tab("/")
  tab.type("Tubes rated to", "1000")
  expect figures(tab) == ["2,250 rpm", "6 min 45 s", "962 × g"]
  expect tab.texts(css(".readout .note"))[1..] == [
    "Held to your tubes' limit. The method's 1,409 × g would take 2,723 rpm, and the limit is 2,293 rpm. The time allows for the weaker pull.",
    "This liquid is denser than your rotor is rated for, which lowers its limit to 3,496 rpm.",
  ]
  expect tab.attribute(css(".gauge .barred"), "style") == "width: 47.9%;"
  expect limit_lines(tab) == [
    "Rotor's limit with this liquid: 3,496 rpm",
    "Tubes' limit: 2,293 rpm, which held the speed back",
  ]

  tab.reload()
  expect tab.value("Tubes rated to") == "1000"
  load(tab, "Wash in water")
  expect tab.value("Tubes rated to") == "1000"
  expect tab.texts(css(".readout .note")).last()
    == "Your tubes' rating rules out anything over 2,293 rpm."
  tab.click("Undo")
  expect tab.value("Tubes rated to") == "1000"
}

test "strong tubes change nothing, and a mistaken rating hides the speed" {
  tab = open_tab("/")
  expect tab.value("Tubes rated to") == ""
  notes = tab.texts(css(".readout .note"))
  tab.type("Tubes rated to", "5000")
  expect figures(tab) == ["2,700 rpm", "4 min 41 s", "1,386 × g"]
  expect tab.texts(css(".readout .note")) == notes
  expect tab.attribute(css(".gauge .barred"), "style") == "width: 20.5%;"
  expect limit_lines(tab)
    == ["Rotor's limit with this liquid: 3,496 rpm", "Tubes' limit: 5,128 rpm"]

  tab.type("Tubes rated to", "99")
  expect figures(tab).is_empty() and tab.attribute("Tubes rated to", "aria-invalid") == "true"
  expect tab.is_visible("Enter a whole number from 100 to 100,000.")
}

test "rounding up to the dial never carries the force past the tubes' rating" {
  tab = open_tab("/")
  tab.type("Your radius to tube bottom", "165")
  tab.type("Speed is set in steps of", "100 rpm")
  expect figures(tab) == ["2,800 rpm", "4 min 8 s", "1,447 × g"]
  tab.type("Tubes rated to", "1420")
  expect figures(tab) == ["2,700 rpm", "4 min 27 s", "1,345 × g"]
  expect tab.is_visible("Your tubes' rating rules out anything over 2,774 rpm.")
  expect limit_lines(tab)[1] == "Tubes' limit: 2,774 rpm"
}

test "the rotor is named if the two limits are equal" {
  tab = open_tab("/")
  tab.type("Liquid", "Water")
  tab.type("Tubes rated to", "1000")
  tab.type("Top speed", "2293")
  expect tab.has_text(css(".held-back"), "Held to your rotor's limit.")
  expect limit_lines(tab) == [
    "Rotor's limit with this liquid: 2,293 rpm, which held the speed back",
    "Tubes' limit: 2,293 rpm",
  ]

  tab.type("Top speed", "2294")
  expect tab.has_text(css(".held-back"), "Held to your tubes' limit.")
}

test "the notes keep their order when five apply at once" {
  tab = open_tab("/")
  tab.type("Method speed unit", "× g")
  tab.type("Method speed", "2500")
  tab.type("Method time", "3")
  tab.type("Method radius to tube bottom", "")
  tab.type("Method radius to liquid surface", "")
  tab.type("Tubes rated to", "1500")
  tab.type("Time is set in steps of", "1 min")
  expect figures(tab) == ["2,600 rpm", "6 min", "1,285 × g"]
  expect tab.texts(css(".readout .note")) == [
    "The top speed is still the example's. Enter your rotor's own before you spin.",
    "Held to your tubes' limit. The method's 2,500 × g would take 3,627 rpm, and the limit is 2,809 rpm. The time allows for the weaker pull.",
    "Fitted to your timer's steps of 1 min, at the slowest speed that clears the same grains in that time. No setting within your tubes' limit would clear them in 5 min.",
    "What the method leaves out about its rotor is assumed from yours, so the time is less certain.",
    "This liquid is denser than your rotor is rated for, which lowers its limit to 3,496 rpm.",
  ]
}
