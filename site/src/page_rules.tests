// No claim says what a view draws, so these give the page generated entries and read each rule back
// from the screen and from the lab book. The expected answers use none of the page's own code.
import json
import test_tabs { BrowserTab, css }
import ./examples
import ./field { Field }
import ./grain_row { GrainRow }
import ./helpers {
  coordinate, lab_book, left_of, line, listed_runs, marks, open_save, settings, total, tubes_in,
  warnings,
}
import ./preparation { Preparation }
import ./settling { Keep }
import ./shared { Shared }
import ./sheet { Sheet }
import ./speed { Dial }
import ./step { SpeedUnit }

with test_tabs

type Radius = Int where 5 <= it <= 500
type Speed = Int where 10 <= it <= 100_000
type TopSpeed = Int where 500 <= it <= 100_000
type TubeRating = Int where 100 <= it <= 100_000
type Minutes = Int where 1 <= it <= 600

// Densities are in thousandths of a g/cm³.
type RatedDensity = Int where 1000 <= it <= 4000
type LiquidDensity = Int where 500 <= it <= 4000

data Radii { surface: Radius, bottom: Radius } where surface < bottom

data Setup {
  speed: Speed,
  unit: SpeedUnit,
  minutes: Minutes,
  theirs: Radii,
  ours: Radii,
  dial: Dial,
  top_speed: TopSpeed,
  rated: RatedDensity,
  tubes: TubeRating?,
  liquid: LiquidDensity,
}

fn decimal(thousandths: Int) -> Text { "{thousandths / 1000}.{(thousandths % 1000).zero_pad(3)}" }

fn sheet_with(entries: [(Field, Text)]) -> Sheet {
  var changed = examples.first_sheet()
  for (field, text) in entries { changed.enter(field, text) }
  changed
}

fn with_grains(entries: Sheet, grains: List<GrainRow>) -> Sheet {
  Sheet { ..entries, shared: Shared { ..entries.shared, grains } }
}

fn open_with(entries: Sheet) -> BrowserTab { open_save(json.encode(Preparation(entries))) }

fn Setup.sheet(self) -> Sheet {
  var typed = sheet_with([
    (:method_speed, "{@speed}"),
    (:method_time, "{@minutes}"),
    (:method_surface, "{@theirs.surface}"),
    (:method_bottom, "{@theirs.bottom}"),
    (:own_surface, "{@ours.surface}"),
    (:own_bottom, "{@ours.bottom}"),
    (:top_speed, "{@top_speed}"),
    (:rated_density, decimal(@rated)),
    (:tube_rating, @tubes.map(rating => "{rating}") else ""),
    (:liquid_density, decimal(@liquid)),
  ])

  typed.step.speed_unit = @unit
  typed.shared.dial = @dial
  typed
}

// The method's rpm² × its radius in µm.
fn Setup.pull(self) -> Int {
  match @unit {
    :rpm => @speed * @speed * @theirs.bottom * 1000
    :gravity => @speed * 894_259_247
  }
}

fn Setup.rotor_limit(self) -> Int {
  var rpm: Int = @top_speed
  while rpm * rpm * @liquid > @top_speed * @top_speed * @rated { rpm -= 1 }
  rpm
}

fn Setup.tube_limit(self) -> Int? {
  most = (try @tubes) * 894_259_247
  var rpm = 0
  while (rpm + 1) * (rpm + 1) * @ours.bottom * 1000 <= most { rpm += 1 }
  rpm
}

fn Setup.limit(self) -> Int { min(@rotor_limit(), @tube_limit() else @top_speed) }

// Tries every setting on the dial, and takes the slower of two that are equally near.
fn Setup.best_speed(self) -> Int {
  step = match @dial {
    :ones => 1
    :tens => 10
    :fifties => 50
    :hundreds => 100
  }

  settings = List.filled_by(@limit() / step, at => (at + 1) * step)
  settings.min_by(rpm => (rpm * rpm * @ours.bottom * 1000 - @pull()).abs())
    else panic("no setting is safe")
}

fn Radii.path(self) -> F64 { (F64(@bottom) / F64(@surface)).ln() }

fn seconds_in(duration: Str) -> Int {
  var total = 0
  for pair in duration.replace(",", "").split(' ').list().chunks(2) {
    count = pair[0].to_int() else panic("{duration} isn't a time")
    total += count * match pair[1] {
      "h" => 3600
      "min" => 60
      else => 1
    }
  }

  total
}

test "the same safe speed and its time are shown everywhere" (setup: Setup) {
  tab = open_with(setup.sheet())
  (rpm, limit, rotor_limit) = (setup.best_speed(), setup.limit(), setup.rotor_limit())
  (shown, time) = ("{rpm.with_commas()} rpm", tab.texts(css("#time"))[0])
  expect tab.texts(css("#speed, #own-tube .setting")) == [shown, shown]

  their_square = F64(setup.pull()) / F64(1000 * setup.theirs.bottom)
  seconds = F64(60 * setup.minutes) * their_square / F64(rpm * rpm) * setup.ours.path()
    / setup.theirs.path()
  expect seconds * 0.999999 <= F64(seconds_in(time)) <= seconds * 1.000001 + 1.0

  is_held_back = limit * limit * setup.ours.bottom * 1000 < setup.pull()
  expect tab.count(css(".held-back")) == Int(is_held_back)
  if is_held_back {
    // The warning names the slowest speed that would pull hard enough, which is past the limit.
    var needed = (setup.pull() / (setup.ours.bottom * 1000)).isqrt()
    if needed * needed * setup.ours.bottom * 1000 < setup.pull() { needed += 1 }
    reason = "would take {needed.with_commas()} rpm, and the limit is {limit.with_commas()} rpm"
    expect needed > limit and tab.has_text(css(".held-back"), reason)
    owner = if limit == rotor_limit { "rotor's" } else { "tubes'" }
    expect tab.texts(css(".held-back strong")) == ["Held to your {owner} limit."]
  }

  expect tab.has_text(css(".readout"), "lowers its limit to {rotor_limit.with_commas()} rpm")
    == (setup.liquid > setup.rated)

  lines = lab_book(tab)
  remark = if is_held_back { ", which held the speed back" } else { "" }
  (on_rotor, on_tubes) = if limit == rotor_limit { (remark, "") } else { ("", remark) }
  expect lines[3].starts_with("Our spin: {shown} for {time}, ")
  expect lines[4] == "Rotor's limit with this liquid: {rotor_limit.with_commas()} rpm{on_rotor}"
  if setup.tube_limit() is some(tube_limit) {
    expect lines[5] == "Tubes' limit: {tube_limit.with_commas()} rpm{on_tubes}"
  } else {
    expect lines[5].starts_with("Liquid: ")
  }

  tab.resize(390, 700)
  expect tab.texts(css(".glance")) == ["{shown} for {time}"]
}

// A spin clears the method's grains if its rpm² × its seconds is at least this.
fn Setup.effort(self) -> F64 {
  their_square = F64(@pull()) / F64(1000 * @theirs.bottom)
  their_square * F64(60 * @minutes) * @ours.path() / @theirs.path()
}

test "a fitted spin is safe, can be set, clears enough, and is shown everywhere" (
  setup: Setup,
  is_in_minutes: Bool,
) {
  set_time_limit(120s)
  (steps, step) = if is_in_minutes { ("1 min", 60) } else { ("30 s", 30) }
  tab = open_with(setup.sheet())
  unfitted = seconds_in(tab.texts(css("#time"))[0])
  tab.type("Time is set in steps of", steps)

  [shown, time] = tab.texts(css("#speed, #time")) else panic("there's no spin")
  rpm = shown.replace(",", "").strip_suffix(" rpm")?.to_int() else panic("{shown} isn't a speed")
  seconds = seconds_in(time)
  expect seconds > 0 and seconds % step == 0 and (seconds - unfitted).abs() < step
  expect rpm <= setup.limit() and rpm % setup.dial.step == 0

  slower = rpm - setup.dial.step
  expect F64(rpm * rpm) * F64(seconds) >= setup.effort() * (1.0 - 1e-10)
  expect F64(slower * slower) * F64(seconds) < setup.effort() * (1.0 + 1e-10)

  expect settings(tab) == ["{shown} for {time}"] and total(tab) == time
  expect tab.texts(css("#own-tube .setting")) == [shown]
  expect tab.has_text(css("#clock"), " of {time}")

  [note] = tab.texts(css("#timer-note")) else panic("the readout doesn't say that it's fitted")
  is_past_nearest = seconds > step and 2 * (seconds - unfitted) > step
  expect note.starts_with("Fitted to your timer's steps of {steps}, ")
  expect note.contains("No setting within your ") == is_past_nearest

  lines = lab_book(tab)
  expect lines[3].starts_with("Our spin: {shown} for {time}, ") and lines.has(note)
  tab.resize(390, 700)
  expect tab.texts(css(".glance")) == ["{shown} for {time}"]
}

// A grain's diameter is in nanometers. Its density is either its own, or a hair from the liquid's.
type Diameter = Int where 10 <= it <= 2_000_000
type GrainDensity = Int where 10 <= it <= 25_000
type Weight = just_lighter | same | just_denser | own(GrainDensity)
type Grains = List<(Diameter, Weight)> where 1 <= it.size <= 4

fn Weight.density(self, liquid: Int) -> Int {
  match self {
    :just_lighter => liquid - 1
    :same => liquid
    :just_denser => liquid + 1
    :own(density) => density
  }
}

fn dot_heights(tab: BrowserTab, id: Int) -> List<F64> {
  ["#method-tube", "#own-tube"].flat_map(tube => [1, 12, 24].map(dot => {
    coordinate(tab, "{tube} .grain-{id} circle:nth-child({dot})", "cy")
  }))
}

test "only a grain that's denser than the liquid is shown going down" (
  setup: Setup,
  grains: Grains,
) {
  densities = grains.map(grain => grain.1.density(setup.liquid))
  rows = List.filled_by(grains.size, at => GrainRow {
    id: at + 1,
    name: "Kind {at + 1}",
    diameter: decimal(grains[at].0),
    density: decimal(densities[at]),
  })

  tab = open_with(with_grains(setup.sheet(), rows))

  (outcomes, lines) = (tab.texts(css(".outcome")), lab_book(tab))
  ends = rows.map(row => dot_heights(tab, row.id))
  tab.type("Time into your spin", "0")
  expect outcomes.size == rows.size

  for at, row in rows {
    (is_denser, is_lighter) = (densities[at] > setup.liquid, densities[at] < setup.liquid)
    outcome = outcomes[at]
    expect (outcome == "Settled" or outcome.ends_with("% settled")) == is_denser
    expect (outcome == "Floating" or outcome.ends_with("% afloat")) == is_lighter
    line = lines[7 + Int(setup.tubes is not none) + at]
    expect line.starts_with("{row.name} (") and line.contains("): {outcome}. ")

    layer = match outcome {
      "Settled" => "pellet"
      "Floating" => "surface"
      else => "liquid"
    }

    expect tab.count(css(".kind.grain-{row.id}")) == 1
    expect tab.texts(css("#layer-{layer} .grain-{row.id}")) == [row.name]

    // Heights grow away from the axis.
    for dot, start in dot_heights(tab, row.id) {
      expect (ends[at][dot] <= start or is_denser) and (ends[at][dot] >= start or is_lighter)
    }
  }
}

type Repeats = Int where 1 <= it <= 10

data Visit {
  speed: Speed,
  unit: SpeedUnit,
  minutes: Minutes,
  liquid: LiquidDensity,
  repeats: Repeats,
  keep: Keep,
}

type Visits = List<Visit> where 2 <= it.size <= 3
type Change = retype | move | remove

fn Setup.for_visit(self, visit: Visit) -> Setup {
  Setup {
    ..self,
    speed: visit.speed,
    unit: visit.unit,
    minutes: visit.minutes,
    liquid: visit.liquid,
  }
}

fn open_method(setup: Setup, visits: [Visit], grain: GrainRow) -> BrowserTab {
  var whole = Preparation(with_grains(setup.sheet(), [grain]))
  whole.replace_steps(visits.map(visit => {
    var entries = setup.for_visit(visit).sheet()
    entries.enter(:repeats, "{visit.repeats}")
    entries.step.keep = visit.keep
    entries.step
  }))

  open_save(json.encode(whole))
}

// Puts what's shown in order, from "none" up.
fn rank(share: Str) -> Int {
  match share {
    "none" => -1
    "under 1%" => 0
    else => share.strip_suffix("%")?.to_int() else panic("{share} isn't a share")
  }
}

test "every step is safe for its own liquid, loses and never gains, and is spared another's changes" (
  setup: Setup,
  visits: Visits,
  diameter: Diameter,
  weight: Weight,
  change: Change,
) {
  density = weight.density(visits[1].liquid)
  grain = GrainRow {
    id: 1,
    name: "Oak",
    diameter: decimal(diameter),
    density: decimal(density),
    is_wanted: true,
  }

  tab = open_method(setup, visits, grain)
  (shown, marked, left) = (settings(tab), marks(tab), left_of(tab, 1))
  lines = lab_book(tab)
  written = lines.filter(it => it.starts_with("Our spin: "))

  var seconds: i128 = 0, before = 100
  for at, visit in visits {
    step = setup.for_visit(visit)
    (rpm, some(time)) = shown[at].cut_text(" rpm for ") else panic("there's no speed")
    expect rpm == step.best_speed().with_commas()
      and written[at].starts_with("Our spin: {shown[at]}, ")
    is_held_back = step.limit() * step.limit() * step.ours.bottom * 1000 < step.pull()
    expect marked[at].starts_with("Held to your ") == is_held_back
    seconds += i128(seconds_in(time)) * visit.repeats

    expect rank(left[at]) <= before
    if density <= visit.liquid {
      expect rank(left[at]) == if visit.keep is :pellet { -1 } else { before }
    }

    before = rank(left[at])
  }

  expect total(tab).map(time => i128(seconds_in(time))) == seconds
  expect lines.has("Oak: {left[visits.size - 1]}")
  expect warnings(tab).size == Int(before < 95) and warnings(tab).all(warning => lines.has(warning))

  last = line(tab, visits.size)
  match change {
    :retype => tab.type("Liquid density", "3.999")
    :move => tab.click("Move step 1 down")
    :remove => tab.click("Remove step 1")
  }

  now_at = if change is :remove {
    visits.size - 1
  } else if change is :move and visits.size == 2 {
    1
  } else {
    visits.size
  }

  expect line(tab, now_at) == last
}

type HoleCount = Int where 2 <= it <= 60
type SampleCount = Int where 1 <= it <= 240

test "each sample is listed once and drawn where it's listed, and the drawing balances" (
  holes: HoleCount,
  samples: SampleCount,
  pairs_only: Bool,
  pick: u8,
) {
  var entries = with_grains(sheet_with([(:holes, "{holes}"), (:samples, "{samples}")]), [])
  entries.shared.pairs_only = pairs_only
  tab = open_with(entries)

  runs = listed_runs(lab_book(tab))
  expect runs.size == samples.ceil_div(holes)

  names = runs.flat_map(run => run.flat_map(tubes_in)).map(tube => tube.0)
  expect names.filter(name => name != "dummy").sorted()
    == List.filled_by(samples, at => "S{at + 1}").sorted()

  summary = tab.texts(css("#load-summary"))[0]
  dummies = match names.size - samples {
    0 => "no dummies"
    count => "{count.with_noun("dummy", "dummies")} of the same liquid"
  }

  expect summary.starts_with("{samples} sample") and summary.contains(" and {dummies}")

  for run in runs {
    taken = run.flat_map(tubes_in).map(tube => tube.1)
    expect Set.of(taken).size == taken.size and taken.all(hole => 1 <= hole <= holes)
    if pairs_only and holes % 2 == 0 { expect run.all(line => line.starts_with("Pair: ")) }
  }

  // Dummies and odd groups are in the last two runs.
  for at in Set.of([Int(pick) % runs.size, max(0, runs.size - 2), runs.size - 1]) {
    if runs.size > 1 { tab.click("Run {at + 1}") }
    tubes = runs[at].flat_map(tubes_in).sorted_by(tube => tube.1)
    expect tab.texts(css(".groups li")) == runs[at]
    expect tab.texts(css(".tube-label")) == tubes.map(tube => tube.0.replace("dummy", "Liq"))
    expect (tab.count(css(".rotor .tube")), tab.count(css(".rotor .vacant")))
      == (tubes.size, holes - tubes.size)

    var x = 0.0, y = 0.0
    for (_, hole) in tubes {
      tube = ".rotor g:nth-of-type({hole}) .tube"
      (x, y) = (x + coordinate(tab, tube, "cx"), y + coordinate(tab, tube, "cy"))
    }

    expect x.hypot(y) < 0.1
  }
}

// A density is any at all, a hair from where water stops doing, or a mistake.
type Hair = Int where -1 <= it <= 1
type TypedDensity = any_valid(LiquidDensity) | borderline(Hair) | blank | too_high

test "a dummy is called water just when the liquid is known to be no denser than 1.1" (
  typed: TypedDensity,
  samples: SampleCount,
  has_viscosity: Bool,
) {
  (text, density) = match typed {
    :any_valid(given) => (decimal(given), some(Int(given)))
    :borderline(hair) => (decimal(1100 + hair), some(1100 + hair))
    :blank => ("", none)
    :too_high => ("19", none)
  }

  // Seven holes only balance when they're all full.
  dummies = (-samples).floor_mod(7)
  (label, counted) = match density {
    none => ("D", dummies.with_noun("dummy", "dummies"))
    some(..=1100) => ("H₂O", dummies.with_noun("water-filled dummy", "water-filled dummies"))
    else => ("Liq", "{dummies.with_noun("dummy", "dummies")} of the same liquid")
  }

  entries = sheet_with([
    (:liquid_density, text),
    (:viscosity, if has_viscosity { "2" } else { "" }),
    (:holes, "7"),
    (:samples, "{samples}"),
  ])

  tab = open_with(with_grains(entries, []))
  if samples > 7 { tab.click("Run {samples.ceil_div(7)}") }
  [summary, advice] = tab.texts(css("#load-summary, #weighing")) else panic("there are two")
  expect summary.contains(" and {if dummies == 0 { "no dummies" } else { counted }}, balanced")
  expect tab.texts(css(".tube-label.dummy")) == List<Text>.filled(dummies, label)
  expect advice.contains("Fill each dummy on a balance") == (dummies > 0)

  var said = tab.texts(css(".panel:has(.rotor)"))
  if density is not none and has_viscosity {
    lines = lab_book(tab)
    rule = "This balances only if all the tubes in a run weigh the same."
    filling = if dummies == 0 { "none needed" } else { "{counted}.{advice.replace(rule, "")}" }
    expect lines.has(rule) and lines.has("Dummies: {filling}")
    expect lines.has(summary.replace(counted, dummies.with_noun("dummy", "dummies")))
    said.extend(lines)
  }

  mentions_water = said.any(it => it.lower_ascii().contains("water") or it.contains("H₂O"))
  expect mentions_water == (label == "H₂O" and dummies > 0)
}
