const method = Spin {
  column: Column { surface: 65, bottom: 140 },
  force: speed.force_at(3000, 140),
  seconds: 300,
}

fn centrifuge(column: Column, top_speed: units.TopSpeed) -> Centrifuge {
  Centrifuge { column, dial: :fifties, rating: Rating { top_speed, density: 1.2 }, tubes: none }
}

test "the method's own centrifuge gets the method back" {
  moved = transfer(method, centrifuge(method.column, 3000), 1)
  expect (moved.rpm, moved.spin, moved.is_held_back) == (3000, method, false)
}

test "a wider rotor turns more slowly, and the time allows for its shorter path" {
  // 300 s × (3000 ÷ 2700)² × ln(170 ÷ 95) ÷ ln(140 ÷ 65) is 280.9 s.
  moved = transfer(method, centrifuge(Column { surface: 95, bottom: 170 }, 4400), 1)
  expect (moved.rpm, moved.spin.seconds, moved.is_held_back) == (2700, 281, false)
  expect moved.matching_rpm.is_near(2722.45, 0.01)
}

test "a rotor that can't reach the force spins for longer" {
  // 300 s × (3000 ÷ 2000)² × ln(170 ÷ 95) ÷ ln(140 ÷ 65) is 511.96 s.
  moved = transfer(method, centrifuge(Column { surface: 95, bottom: 170 }, 2000), 1)
  expect (moved.rpm, moved.spin.seconds, moved.is_held_back) == (2000, 512, true)
}

test "the most extreme entries still give a time" {
  fierce = Spin {
    column: Column { surface: 5, bottom: 5.001 },
    force: 100_000 * speed.gravity,
    seconds: 36_000,
  }

  feeble = Centrifuge {
    column: Column { surface: 5, bottom: 500 },
    dial: :hundreds,
    rating: Rating { top_speed: 500, density: 1 },
    tubes: none,
  }

  moved = transfer(fierce, feeble, 4)
  expect moved.rpm == 200 and moved.spin.seconds > 1_000_000_000
}

test "the longest time that any entries can give fits its type" {
  thinnest = Spin {
    column: Column { surface: 499.999, bottom: 500 },
    force: speed.force_at(100_000, 500),
    seconds: 36_000,
  }

  deepest = Centrifuge {
    column: Column { surface: 5, bottom: 500 },
    dial: :hundreds,
    rating: Rating { top_speed: 500, density: 1 },
    tubes: none,
  }

  // 36,000 s × (100,000 ÷ 200)² × ln(100) ÷ ln(500 ÷ 499.999) is 2.07 × 10¹⁶ s.
  expect (F64(transfer(thinnest, deepest, 4).spin.seconds) / 1e16).is_near(2.07, 0.01)
}

test "a spin's speed is worked back from its force exactly" (rpm: units.TopSpeed, column: Column) {
  spin = Spin { column, force: speed.force_at(rpm, column.bottom), seconds: 1 }
  expect spin.rpm() == F64(rpm)
}
