import ./settling { Grain, Liquid }

const method = Spin {
  column: Column { surface: 65, bottom: 140 },
  force: speed.force_at(3000, 140),
  seconds: 300,
}

fn centrifuge(column: Column, top_speed: units.TopSpeed) -> Centrifuge {
  Centrifuge {
    column,
    dial: :fifties,
    timer: :seconds,
    rating: Rating { top_speed, density: 1.2 },
    tubes: none,
  }
}

test "the method's own centrifuge gets the method back" {
  moved = transfer(method, centrifuge(method.column, 3000), 1)
  expect (moved.rpm, moved.spin, moved.is_held_back) == (3000, method, false)
}

test "a wider rotor turns more slowly, and the time allows for its shorter path" {
  // 300 s × (3000 ÷ 2700)² × ln(170 ÷ 95) ÷ ln(140 ÷ 65) is 280.9 s.
  moved = transfer(method, centrifuge(Column { surface: 95, bottom: 170 }, 4400), 1)
  expect (moved.rpm, moved.spin.seconds, moved.is_held_back) == (2700, 281, false)
  expect moved.matching_rpm.is_near(2722.45, 0.01)
}

test "a rotor that can't reach the force spins for longer" {
  // 300 s × (3000 ÷ 2000)² × ln(170 ÷ 95) ÷ ln(140 ÷ 65) is 511.96 s.
  moved = transfer(method, centrifuge(Column { surface: 95, bottom: 170 }, 2000), 1)
  expect (moved.rpm, moved.spin.seconds, moved.is_held_back) == (2000, 512, true)
}

test "the most extreme entries still give a time" {
  fierce = Spin {
    column: Column { surface: 5, bottom: 5.001 },
    force: 100_000 * speed.gravity,
    seconds: 36_000,
  }

  feeble = Centrifuge {
    column: Column { surface: 5, bottom: 500 },
    dial: :hundreds,
    timer: :seconds,
    rating: Rating { top_speed: 500, density: 1 },
    tubes: none,
  }

  moved = transfer(fierce, feeble, 4)
  expect moved.rpm == 200 and moved.spin.seconds > 1_000_000_000
}

test "the longest time that any entries can give fits its type" {
  thinnest = Spin {
    column: Column { surface: 499.999, bottom: 500 },
    force: speed.force_at(100_000, 500),
    seconds: 36_000,
  }

  deepest = Centrifuge {
    column: Column { surface: 5, bottom: 500 },
    dial: :hundreds,
    timer: each(Timer.seconds, :half_minutes, :minutes),
    rating: Rating { top_speed: 500, density: 1 },
    tubes: none,
  }

  // 36,000 s × (100,000 ÷ 200)² × ln(100) ÷ ln(500 ÷ 499.999) is 2.07 × 10¹⁶ s.
  expect (F64(transfer(thinnest, deepest, 4).spin.seconds) / 1e16).is_near(2.07, 0.01)

  // The slowest settings on a fine dial would take longer than an Int holds.
  expect not thinnest.is_matched_by(deepest.column, 1, Int.max_value())
}

test "a spin's speed is worked back from its force exactly" (rpm: units.TopSpeed, column: Column) {
  spin = Spin { column, force: speed.force_at(rpm, column.bottom), seconds: 1 }
  expect spin.rpm() == F64(rpm)
}

fn fitted(given: Spin, own: Centrifuge, steps: Timer) -> (Int, Int, Int?) {
  moved = transfer(given, Centrifuge { ..own, timer: steps }, 1)
  (moved.rpm, moved.spin.seconds, moved.too_short.map(seconds => Int(seconds)))
}

const wider = Column { surface: 95, bottom: 170 }

test "a coarse timer gets its nearest setting, and the slowest speed that's enough for that" {
  // 2700 rpm takes 280.9 s, so 300 s takes 2612.7 rpm and 270 s takes 2754.0.
  expect fitted(method, centrifuge(wider, 4400), :minutes) == (2650, 300, none)
  expect fitted(method, centrifuge(wider, 4400), :half_minutes) == (2800, 270, none)
}

test "a speed that's exactly enough is enough, even if the radii are only in proportion" {
  (seconds, rpm, setting) = each((300, 3000, 300), (150, 2750, 180), (15, 1500, 60))
  column = each(method.column, Column { surface: 65.013, bottom: 140.028 })
  expect fitted(Spin { ..method, seconds }, centrifuge(column, 4400), :minutes)
    == (rpm, setting, none)
}

test "the time goes up if the nearest setting would take more than either limit" {
  expect fitted(method, centrifuge(wider, 2800), :half_minutes) == (2800, 270, none)

  // These limits are past 2754 rpm, but short of the dial's next step.
  own = each(centrifuge(wider, 2799), Centrifuge { ..centrifuge(wider, 4400), tubes: 1489 })
  expect fitted(method, own, :half_minutes) == (2650, 300, some(270))
}

test "a fitted spin is only held back if the limit makes it longer" {
  own = Centrifuge { ..centrifuge(wider, 2000), timer: :minutes }
  (seconds, expected) = each((300, (1950, 540, true)), (15, (1350, 60, false)))
  moved = transfer(Spin { ..method, seconds }, own, 1)
  expect (moved.rpm, moved.spin.seconds, moved.is_held_back) == expected
}

type MethodRpm = Int where 10 <= it <= 100_000
type MethodSeconds = Int where 3 <= it <= 36_000

data Given { column: Column, rpm: MethodRpm, seconds: MethodSeconds }

fn Given.spin(self) -> Spin {
  Spin { column: @column, force: speed.force_at(@rpm, @column.bottom), seconds: @seconds }
}

// The order of this arithmetic is part of what "clears the same grains" has always meant here,
// since it can move the last second of a spin that takes centuries.
fn power(column: Column, rpm: Int) -> F64 {
  (surface, bottom) = (F64(column.surface.units) / 1000.0, F64(column.bottom.units) / 1000.0)
  turns = (F64(rpm * rpm * column.bottom.units) / F64(column.bottom.units)).sqrt()
  (turns * 0.10471975511965977).powi(2) / (bottom / surface).ln()
}

fn Given.clears_in(self, column: Column, rpm: Int) -> Int? {
  needed = F64(@seconds) * (power(@column, @rpm) / power(column, rpm))
  (needed - 1e-9).ceil().to_int()
}

// The rule for a coarse timer, by trying one setting after another.
fn slow_fit(given: Given, own: Centrifuge, step: Int) -> (Int, Int, Int?) {
  exact = transfer(given.spin(), Centrifuge { ..own, timer: :seconds }, 1)
  below = exact.spin.seconds / step * step
  nearest = if below > 0 and 2 * (exact.spin.seconds - below) < step { below } else { below + step }

  var seconds = nearest
  loop {
    for rpm in own.dial.step..exact.limit + 1 by own.dial.step {
      if given.clears_in(own.column, rpm) is some(needed) and needed <= seconds {
        return (rpm, seconds, if seconds == nearest { none } else { nearest })
      }
    }

    seconds += step
  }
}

test "a fitted spin is the one that a full search finds" (given: Given, own: Centrifuge) {
  (steps, step) = each((Timer.half_minutes, 30), (Timer.minutes, 60))
  expect fitted(given.spin(), own, steps) == slow_fit(given, own, step)
}

test "a time that the timer already has is kept, even where a float's last digits decide it" {
  film = Given { column: Column { surface: 89.634, bottom: 89.635 }, rpm: 1648, seconds: 14_779 }
  own = Centrifuge { ..centrifuge(Column { surface: 5.078, bottom: 183.975 }, 500), dial: :ones }
  steps = each(Timer.seconds, :half_minutes)
  expect fitted(film.spin(), own, steps) == (500, 51_662_435_580, none)
}

test "the smallest grain that the method clears is cleared, whatever the timer" (
  given: Given,
  own: Centrifuge,
  liquid: Liquid,
  density: units.Density,
) {
  edge = settling.smallest_cleared(Grain { diameter: 1, density }, liquid, given.spin()) else return
  nanometers = (1000.0 * edge).ceil().to_int_clamped(10, 2_000_000)
  grain = Grain { diameter: units.Measure.units(nanometers), density }
  theirs = settling.fate(grain, liquid, given.spin())
  if theirs is :settled | :floating {
    expect settling.fate(grain, liquid, transfer(given.spin(), own, liquid.density).spin) == theirs
  }
}
