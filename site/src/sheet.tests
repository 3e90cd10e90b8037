import ./counts
import ./examples

fn sheet_with(changes: [(Field, Str)]) -> Sheet {
  var changed = examples.first_sheet()
  for (field, text) in changes { changed.set_text(field, text) }
  changed
}

fn setting(from: Sheet) -> (Int, Int)? {
  moved = try from.transfer()
  (moved.rpm, moved.spin.seconds)
}

expect setting(sheet_with([])) == some((2700, 281))

test "the limit follows the typed liquid and rated density, to the ends of their ranges" {
  // The limit is 4400 × √(rated ÷ liquid), rounded down, and never more than 4400.
  (liquid, rated, limit) = each(
    ("0.5", "1", 4400),
    ("1.2", "1.2", 4400),
    ("1.201", "1.2", 4398),
    ("2.9", "1.2", 2830),
    ("4", "1", 2200),
    ("4", "4", 4400),
  )
  var given =
    sheet_with([(:method_speed, "9000"), (:liquid_density, liquid), (:rated_density, rated)])
  given.shared.dial = :ones
  expect given.transfer().map(moved => (moved.rpm, moved.limit)) == some((limit, limit))
}

test "a force needs no radius from the method" {
  // 1500 × g at 170 mm is 2809 rpm, and 300 s × (2809 ÷ 2800)² is 301.9 s.
  var given = sheet_with([(:method_speed, "1500"), (:method_bottom, ""), (:method_surface, "")])
  expect given.problem(:method_bottom) == "Enter a number from 5 to 500."
  given.step.speed_unit = :gravity
  expect setting(given) == some((2800, 302))
}

test "a method with no surface is taken to fill its tubes as deep as yours" {
  given = sheet_with([(:method_bottom, "200"), (:method_surface, " ")])
  expect given.method()?.column == Column { surface: 125, bottom: 200 }

  shallow = sheet_with([(:method_bottom, "60"), (:method_surface, "")])
  expect shallow.problem(:method_surface)
    == "Enter this, since your depth of liquid won't fit that rotor."
}

test "a mistake hides only the answers that depend on it" {
  no_speed = sheet_with([(:own_surface, "170")])
  expect no_speed.transfer() is none and counts.runs(no_speed.shared) is not none
  no_rotor = sheet_with([(:holes, "1")])
  expect no_rotor.transfer() is not none and counts.runs(no_rotor.shared) is none
}

type Entry = blank | nonsense | lowest | highest | number(u8)

test "an answer is missing just when some field says why" (
  edits: List<(Field, Entry)>,
  unit: SpeedUnit,
) {
  var given = sheet_with([])
  given.step.speed_unit = unit
  for (field, entry) in edits {
    given.set_text(field, match entry {
      :blank => ""
      :nonsense => "?"
      :lowest => scales.plain(field.scale.low)
      :highest => scales.plain(field.scale.high)
      :number(number) => "{number}"
    })
  }

  is_answered = given.transfer() is not none
    and counts.runs(given.shared) is not none
    and given.liquid() is not none
    and given.repeats() is not none
  expect is_answered == Field.all.all(field => given.problem(field) is none)
}

test "the method's minutes go to the nearest second" {
  (minutes, seconds) = each(("0.05", 3), ("0.108", 6), ("0.109", 7), ("2.05", 123), ("600", 36_000))
  expect sheet_with([(:method_time, minutes)]).method()?.seconds == some(seconds)
}

test "a surface with no bottom is refused, and only a force can do without both" {
  // Your own bottom is at 170 mm, and mustn't be held against their surface.
  var given = sheet_with([(:method_surface, each("65", "200")), (:method_bottom, each("", " "))])
  expect given.method() is none and given.problem(:method_bottom) == "Enter a number from 5 to 500."

  given.step.speed_unit = :gravity
  expect given.method() is none and given.problem(:method_surface) is none
  expect given.problem(:method_bottom) == "Enter this too, or clear the surface."

  given.enter(:method_bottom, "?")
  expect given.problem(:method_bottom) == "Enter a number from 5 to 500."
}
