fn layout(hole_count: HoleCount, samples: Int, pairs_only: Bool = false) -> Text {
  found = smallest_pattern(Rotor { holes: hole_count, pairs_only }, samples)
  found.holes
    .map(slot => if slot is some(group) { "{hole_count / group.step}" } else { "." })
    .join("")
}

// Each digit is a tube, and gives the size of its group.
expect layout(12, 1) == "2.....2....."
expect layout(12, 3) == "3...3...3..."
expect layout(12, 4) == "2..2..2..2.."
expect layout(12, 7) == "32.23..232.."
expect layout(12, 7, pairs_only: true) == "22.22.22.22."
expect layout(12, 11) == "222222222222"
expect layout(9, 2, pairs_only: true) == "3..3..3.."
expect layout(7, 1) == "7777777"

// How far the center of equal weights in these holes is from the axis, times their number.
fn imbalance(is_filled: [Bool]) -> F64 {
  var x = 0.0, y = 0.0
  for hole, has_tube in is_filled {
    angle = (360.0 * F64(hole) / F64(is_filled.size)).to_radians()
    if has_tube { (x, y) = (x + angle.cos(), y + angle.sin()) }
  }

  x.hypot(y)
}

// Whether a number is a sum of divisors of `hole_count` that are greater than 1.
fn is_sum_of_divisors(number: Int, hole_count: Int) -> Bool {
  var reachable: List<Bool> = [true]
  for total in 1..=number {
    reachable.push(
      (total + 1).any_below(part => part > 1 and hole_count % part == 0 and reachable[total - part])
    )
  }

  reachable[number]
}

// Sivek's theorem (2010) says when any balanced arrangement exists at all.
fn can_balance(tubes: Int, hole_count: Int) -> Bool {
  is_sum_of_divisors(tubes, hole_count) and is_sum_of_divisors(hole_count - tubes, hole_count)
}

test "every load of every rotor has its center on the axis, and no tube to spare" {
  holes = each(2..61)
  for samples in 1..=holes {
    found = smallest_pattern(Rotor { holes, pairs_only: false }, samples)
    expect imbalance(found.holes.map(slot => slot is not none)) < 1e-9
    for fewer in samples..found.tube_count() { expect not can_balance(fewer, holes) }
  }
}

test "opposite pairs need one dummy for an odd number of samples" {
  holes = 2 * each(1..31)
  for samples in 1..=holes {
    found = smallest_pattern(Rotor { holes, pairs_only: true }, samples)
    expect found.tube_count() == samples + samples % 2
    for hole in 0..holes {
      expect found.holes[hole] == found.holes[(hole + holes / 2) % holes]
    }
  }
}

test "a pattern refuses a group that overlaps another, or doesn't come out even" {
  triangle = Pattern.empty(12).plus(Group { first: 0, step: 4 }) else panic("expected a value")
  expect triangle.plus(Group { first: 2, step: 6 }) is none
  expect triangle.plus(Group { first: 1, step: 5 }) is none
  expect triangle.plus(Group { first: 1, step: 12 }) is none
  expect triangle.plus(Group { first: 1, step: 6 }) is not none
}

test "a rotor with no opposite holes is loaded the same with pairs only" {
  holes = 2 * each(1..30) + 1
  for samples in 1..=holes {
    expect layout(holes, samples, pairs_only: true) == layout(holes, samples)
  }
}
