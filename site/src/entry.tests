// Whether an entry has room for what's typed in it, which only a real browser's layout can tell.
import test_tabs { BrowserTab, css, open_blank_tab }

fn open_screen(has_touch: Bool) -> BrowserTab {
  tab = open_blank_tab()
  if has_touch { tab.add_touch_screen() }
  tab.visit("/")
  tab
}

// A field that has been squeezed to nothing doesn't count as overflowing.
fn shows_whole(tab: BrowserTab, label: Str) -> Bool {
  tab.bounding_box(label).width > 0.0 and not tab.overflows_horizontally(label)
}

test "the counts show whole on a phone or a tablet, and the buttons keep their size"
    with test_tabs {
  set_time_limit(120s)
  has_touch = each(true, false)
  tab = open_screen(has_touch)
  tab.type("Sample tubes", "240")
  tab.type("Holes in the rotor", "60")
  for width in [360, 320, 390, 768] {
    tab.resize(width, 800)
    expect shows_whole(tab, "Sample tubes") and shows_whole(tab, "Holes in the rotor")
    expect not tab.overflows_horizontally(css("html"))
    for button in tab.bounding_boxes(css(".counts button")) {
      expect (button.width, button.height) == if has_touch { (36.0, 28.0) } else { (26.0, 24.0) }
    }
  }
}
