expect Scale.radius.read(" 142.5 ") == some(142.5)
expect Scale.liquid_density.read("1,96") == some(1.96)
expect Scale.liquid_density.read("1,960") == some(1.96)
expect Scale.diameter.read(".5") == some(0.5)
expect Scale.diameter.read("0,500") == some(0.5)
expect Scale.time.read("2.") == some(2)
expect Scale.speed.read(each("3000", "3,000", "3 000")) == some(3000)

expect Scale.speed.read(each("", "fast", "-3000", "3000.5", "12.000", "3,00", "1e3", "9", "100001"))
  is none

expect Scale.radius.read(each("", ".", "-140", "1.4.0", "NaN", "4.999", "500.001")) is none
expect Scale.speed.read("9".repeat(40)) is none

expect Scale.holes.problem("12") is none
expect Scale.holes.problem("1") == "Enter a whole number from 2 to 60."
expect Scale.time.problem("") == "Enter a number from 0.05 to 600."
expect Scale.liquid_density.problem("0.9982") == "Use at most three decimal places."
expect Scale.viscosity.problem("1,412") == "Write either 1412 or 1.412."

test "an entry has either a value or a problem" (scale: Scale, typed: Text) {
  expect (scale.read(typed) is none) == (scale.problem(typed) is not none)
}

test "the ends of each range read as they're shown" {
  for scale in Scale.all {
    expect scale.read(plain(scale.low)) == scale.low
    expect scale.read(plain(scale.high)) == scale.high
  }
}
