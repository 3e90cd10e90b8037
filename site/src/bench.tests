// The page saves its method as it's typed. Saves from earlier releases are in old_saves.tests.
import test_tabs { css, open_tab }
import ./helpers { figures }

with test_tabs

test "entries outlast a reload, and reach another tab" {
  (tab, other) = (open_tab("/"), open_tab("/"))
  tab.type("Method time", "10")
  other.type("Your radius to tube bottom", "140")
  tab.type("Your radius to liquid surface", "65")
  tab.reload()
  expect figures(tab) == ["3,000 rpm", "10 min", "1,409 × g"]
  expect figures(other) == figures(tab)
}

test "a saved sheet that's damaged, or has nothing in it, still gives a working page" {
  tab = open_tab("/")
  tab.store(:local, "worksheet", "not a worksheet")
  tab.reload()
  expect tab.texts(css("#speed")) == ["2,700 rpm"]

  tab.store(:local, "worksheet", `{"typed":[]}`)
  tab.reload()
  expect tab.count(css(".waiting")) == 3
}

test "the page still calculates when it can't save" {
  tab = open_tab("/")
  tab.set_storage_full(true)
  tab.type("Top speed", "2000")
  expect tab.texts(css("#speed")) == ["1,550 rpm"]
}
