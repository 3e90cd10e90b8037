// Whether an entry has room for what's typed in it, which only a real browser's layout can tell.
import test_tabs { BrowserTab, css, open_blank_tab }
import ./scales

fn open_screen(has_touch: Bool) -> BrowserTab {
  tab = open_blank_tab()
  if has_touch { tab.add_touch_screen() }
  tab.visit("/")
  tab
}

fn shows_whole(tab: BrowserTab, target: Str) -> Bool { not tab.overflows_horizontally(target) }

test "the counts show whole on a phone or a tablet, and the buttons keep their size"
    with test_tabs {
  set_time_limit(120s)
  has_touch = each(true, false)
  tab = open_screen(has_touch)
  tab.type("Sample tubes", "240")
  tab.type("Holes in the rotor", "60")
  for width in [360, 320, 390, 768] {
    tab.resize(width, 800)
    expect shows_whole(tab, "Sample tubes") and shows_whole(tab, "Holes in the rotor")
    expect not tab.overflows_horizontally(css("html"))
    for button in tab.bounding_boxes(css(".counts button")) {
      expect (button.width, button.height) == if has_touch { (36.0, 28.0) } else { (26.0, 24.0) }
    }
  }
}

// The layout changes at 46, 64 and 75 rem, and is tightest just past each.
const widths = List.filled_by(15, at => 320 + 10 * at) + [736, 737, 800, 1024, 1025, 1200, 1201]

test "every entry has room for its largest figure, on every screen" with test_tabs {
  set_time_limit(120s)
  tab = open_screen(each(true, false))
  for field in Field.all { tab.type(field.label, scales.plain(field.scale.high)) }

  var too_narrow = List<Int>()
  for width in widths {
    tab.resize(width, 800)
    if not shows_whole(tab, css("html, .entry input")) { too_narrow.push(width) }
  }

  expect too_narrow == []
}
