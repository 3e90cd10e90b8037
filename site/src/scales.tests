expect Scale.radius.read(" 142.5 ") == some(142.5)
expect Scale.liquid_density.read("1,96") == some(1.96)
expect Scale.liquid_density.read("1,960") == some(1.96)
expect Scale.diameter.read(".5") == some(0.5)
expect Scale.diameter.read("0,500") == some(0.5)
expect Scale.time.read("2.") == some(2)
expect Scale.speed.read(each("3000", "3,000", "3 000")) == some(3000)

expect Scale.speed.read(each("", "fast", "-3000", "3000.5", "12.000", "3,00", "1e3", "9", "100001"))
  is none

expect Scale.radius.read(each("", ".", "-140", "1.4.0", "NaN", "4.999", "500.001")) is none
expect Scale.speed.read("9".repeat(40)) is none

expect Scale.holes.problem("12") is none
expect Scale.holes.problem("1") == "Enter a whole number from 2 to 60."
expect Scale.time.problem("") == "Enter a number from 0.05 to 600."
expect Scale.liquid_density.problem("0.9982") == "Use at most three decimal places."
expect Scale.viscosity.problem("1,412") == "Write either 1412 or 1.412."
expect Scale.diameter.problem("2,500") == "Write 2.5 if you mean that. The most is 2000."
expect Scale.time.problem("700,000") == "Enter a number from 0.05 to 600."
expect Scale.radius.read("142,500") == some(142.5)
expect Scale.diameter.read("2,50") == some(2.5)

test "thousands that are past the range aren't taken for decimals" {
  (scale, typed) =
    each((Scale.diameter, "2,500"), (Scale.viscosity, "5,000"), (Scale.time, "1,440"))
  expect scale.read(typed) is none
}

test "an entry has either a value or a problem" (scale: Scale, typed: Text) {
  expect (scale.read(typed) is none) == (scale.problem(typed) is not none)
}

test "the ends of each range read as they're shown" {
  for scale in Scale.all {
    expect scale.read(plain(scale.low)) == scale.low
    expect scale.read(plain(scale.high)) == scale.high
  }
}

test "a number with two marks is refused, since either could be the decimal one" {
  typed = each("1,000.", "1,000.5", "1.000,", "1.5.", "1,2,")
  expect Scale.diameter.read(typed) is none
  expect Scale.diameter.problem(typed) == "Enter a number from 0.01 to 2000."
}

// The proofs start from what `read` returns, so the entries that the rules rest on are tried in
// full.
test "every speed and count reads as it's typed, and only within its range" {
  (scale, low, high) = each(
    (Scale.speed, 10, 100_000),
    (Scale.top_speed, 500, 100_000),
    (Scale.tube_rating, 100, 100_000),
    (Scale.holes, 2, 60),
    (Scale.samples, 1, 240),
    (Scale.repeats, 1, 10),
  )
  for number in 0..=high + 100 {
    expected = if low <= number <= high { some(Measure.units(1000 * number)) } else { none }
    expect scale.read("{number}") == expected and scale.read(number.with_commas()) == expected
  }
}

test "every density reads as it's typed, with either mark, and only within its range" {
  (scale, low, high) = each(
    (Scale.rated_density, 1000, 4000),
    (Scale.liquid_density, 500, 4000),
    (Scale.grain_density, 10, 25_000),
  )
  for thousandths in 0..=high + 100 {
    expected = if low <= thousandths <= high { some(Measure.units(thousandths)) } else { none }
    (whole, decimals) = (thousandths / 1000, (thousandths % 1000).zero_pad(3))
    expect scale.read("{whole}.{decimals}") == expected
      and scale.read("{whole},{decimals}") == expected
    expect scale.read(plain(Measure.units(thousandths))) == expected
  }
}

type Thousandths = Int where 10 <= it <= 2_000_000

test "any other measurement reads back as it's shown" (thousandths: Thousandths) {
  value = Measure.units(thousandths)
  for scale in [Scale.time, :radius, :viscosity, :diameter] {
    expected = if scale.low <= value <= scale.high { some(value) } else { none }
    expect scale.read(plain(value)) == expected
    expect scale.read("{thousandths / 1000}.{(thousandths % 1000).zero_pad(3)}") == expected
  }
}

type Thousands = Int where 1000 <= it <= 999_999

// No radius or density is near a thousand, so there a comma can only be a decimal mark.
test "a number whose thousands are marked is read as itself, or is refused" (number: Thousands) {
  for scale in Scale.all.filter(scale => scale.unit != "mm" and scale.unit != "g/cm³") {
    for typed in [number.with_commas(), number.with_commas().replace(",", " ")] {
      expect match scale.read(typed) {
        some(value) => value.units == 1000 * number
        none => scale.problem(typed) is not none
      }
    }
  }
}
