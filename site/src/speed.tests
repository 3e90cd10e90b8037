const roomy = Rating { top_speed: 6000, density: 1.2 }

test "a rotor with four times the radius turns half as fast" {
  expect suggest(force_at(3000, 50), 200, :ones, 6000) == 1500
  expect suggest(force_at(1500, 200), 50, :ones, 6000) == 3000
}

test "the speed is the nearest on the dial" {
  // 3000 × √(140 ÷ 170) is 2722.45.
  force = force_at(3000, 140)
  expect Dial.all.map(dial => suggest(force, 170, dial, 6000)) == [2722, 2720, 2700, 2700]
  expect suggest(force_at(2990, 140), 140, :hundreds, 6000) == 3000
}

test "rounding never carries a speed past the limit" {
  expect suggest(force_at(2980, 140), 140, :hundreds, 2990) == 2900
  expect suggest(force_at(100_000, 500), 5, :ones, 2990) == 2990
}

test "a very gentle spin still turns" {
  expect suggest(force_at(10, 50), 500, :hundreds, 6000) == 100
}

test "a heavy liquid lowers the limit, and a light one doesn't raise it" {
  // 6000 × √(1.2 ÷ 2) is 4647.6.
  expect speed_limit(roomy, 2) == 4647
  expect speed_limit(roomy, 1.2) == 6000
  expect speed_limit(roomy, 0.789) == 6000
}

test "the tubes' limit is rounded down, to the ends of its ranges" {
  // These are 2293.5, 422.9 and 133,735.5 rpm.
  expect tube_limit(1000, 170) == 2293
  expect tube_limit(100, 500) == 422
  expect tube_limit(100_000, 5) == 133_735
}

test "the force agrees with the handbooks' formula" {
  // RCF = 1.118 × 10⁻⁵ × the radius in cm × rpm².
  expect times_gravity(force_at(3000, 100)).is_near(1006.2, 0.3)
}
