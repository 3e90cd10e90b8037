// What the page tests share: ways to open and work the page, and to read back what it shows.
import test_tabs { BrowserTab, css, open_blank_tab, open_tab }

// What the list says of two of the examples, in the centrifuge that the page opens with.
pub const wash_setting = "2,250 rpm for 2 min 49 s"
pub const float_setting = "2,700 rpm for 4 min 41 s"

// An early save. It has the example's figures, and doesn't say whether anyone typed them.
pub const bare_save = """
  \{"typed": [
    ["method_speed", "3000"], ["method_time", "5"], ["method_bottom", "140"],
    ["method_surface", "65"], ["own_bottom", "170"], ["own_surface", "95"], ["top_speed", "4400"],
    ["rated_density", "1.2"], ["liquid_density", "1.9"], ["viscosity", "2.2"], ["holes", "12"],
    ["samples", "7"]
  ]}
  """

// Opens the page in a browser that has this save.
pub fn open_save(text: Str) -> BrowserTab {
  tab = open_blank_tab()
  tab.store(:local, "worksheet", text)
  tab.visit("/")
  tab
}

pub fn load(tab: BrowserTab, example: Str) {
  tab.click("Example methods")
  tab.click(css("[role=menuitem]", text: example))
}

pub fn open_preparation() -> BrowserTab {
  tab = open_tab("/")
  load(tab, "A whole preparation")
  tab
}

pub fn select(tab: BrowserTab, step: Int) {
  tab.click(css(".steps tr:nth-child({step}) .row-link"))
}

pub fn selected(tab: BrowserTab) -> List<Text> { tab.texts(css("[aria-current] .step-number")) }

// A step's line in the list, from its name to its time.
pub fn line(tab: BrowserTab, step: Int) -> List<Text> {
  parts = ".step-name, .step-liquid, .step-repeats, .step-keep, .step-speed, .step-time"
  tab.texts(css(".steps tr:nth-child({step}) :is({parts})"))
}

pub fn settings(tab: BrowserTab) -> List<Text> {
  tab.texts(css(".step-speed, .step-time")).chunks(2).map(pair => pair.join(" for "))
}

// What each step is marked with.
pub fn marks(tab: BrowserTab) -> List<Text> {
  List.filled_by(
    tab.count(css(".step-number")),
    at => tab.texts(css(".steps tr:nth-child({at + 1}) :is(.mistakes, .held)")).join(". "),
  )
}

// The readout's speed, time and force.
pub fn figures(tab: BrowserTab) -> List<Text> { tab.texts(css(".readout dd")) }

pub fn total(tab: BrowserTab) -> Text? { tab.texts(css("#total")).first() }

pub fn lab_book(tab: BrowserTab) -> List<Text> {
  tab.click("Copy for the lab book")
  (tab.copied() else panic("nothing was copied")).lines().map(line => "{line}")
}

// What's left of a grain after each step. The first page's grains are 1 to 5.
pub fn left_of(tab: BrowserTab, grain: Int) -> List<Text> { tab.texts(css(".left-of-{grain}")) }

pub fn warnings(tab: BrowserTab) -> List<Text> { tab.texts(css(".losses li")) }

// Presses the Undo of the notice that mentions `words`.
pub fn undo(tab: BrowserTab, words: Str) {
  at = tab.texts(css(".toast")).find_where(notice => notice.contains(words))
    else panic("no notice mentions {words}")
  tab.click(css(".toast:nth-child({at + 1}) button", text: "Undo"))
}

pub fn step_names(tab: BrowserTab) -> List<Text> { tab.texts(css(".step-name")) }

pub fn grain_names(tab: BrowserTab) -> List<Text> {
  List.filled_by(
    tab.count(css(".name input")),
    at => tab.value(css("tr:nth-child({at + 1}) .name input")),
  )
}

// A number in one of the drawings, such as a circle's "cx".
pub fn coordinate(tab: BrowserTab, selector: Str, name: Str) -> F64 {
  tab.attribute(css(selector), name)?.to_float() else panic("{selector} has no {name}")
}

// The tubes in a line such as "Pair: S1 in hole 1, dummy in hole 3", each with its hole.
pub fn tubes_in(line: Str) -> List<(Text, Int)> {
  (_, some(listed)) = line.cut(':') else panic("{line} lists no tubes")
  listed.split(',').list().map(placement => {
    [name, "in", "hole", hole] = placement.trim().split(' ').list() else panic("can't read {line}")
    ("{name}", hole.to_int() else panic("can't read {line}"))
  })
}

// The lab book's lines for each run.
pub fn listed_runs(lines: [Text]) -> List<List<Text>> {
  var runs = List<List<Text>>()
  for line in lines {
    if line.starts_with("Run ") { runs.push([]) }
    if line.starts_with("  ") { runs[runs.size - 1].push(line.trim()) }
  }

  runs
}

// The selected step's name, its repeats and what it keeps.
pub fn step_choices(tab: BrowserTab) -> List<Text> {
  ["Step name", "Repeats", "Keep"].map(name => tab.value(name))
}
