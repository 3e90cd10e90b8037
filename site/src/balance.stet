// Finds a balanced pattern for some tubes. The search only proposes groups. Pattern decides whether
// to take them, so a mistake here could waste a dummy but couldn't unbalance the rotor.
import ./pattern { Group, HoleCount, Pattern }

// Some laboratories allow only opposite pairs. A rotor with an odd number of holes has none, so
// there the choice makes no difference.
pub data Rotor { holes: HoleCount, pairs_only: Bool }

// The pattern with the fewest tubes that has room for the samples.
pub fn smallest_pattern(rotor: Rotor, samples: Int) -> Pattern {
  require 1 <= samples <= rotor.holes
  claim result.holes.size == rotor.holes and result.tube_count() >= samples

  for tubes in samples..=rotor.holes {
    if pattern_of(rotor, tubes) is some(found) and found.tube_count() == tubes { return found }
  }

  Pattern.full(rotor.holes)
}

// Groups of two sizes are enough: the two smallest primes that divide the number of holes. This
// uses as few of the larger groups as it can.
fn pattern_of(rotor: Rotor, tubes: Int) -> Pattern? {
  claim if result is some(found) { found.holes.size == rotor.holes }

  sizes = prime_factors(rotor.holes)
  (small, empty) = (sizes[0], Pattern.empty(rotor.holes))
  if tubes % small == 0 { return spread(empty, small, tubes / small) }
  if rotor.pairs_only and small == 2 { return none }

  large = try sizes.get(1)
  for count in 1..small {
    rest = tubes - count * large
    if rest >= 0 and rest % small == 0 {
      return spread(try interlock(empty, large, count, small), small, rest / small)
    }
  }

  none
}

fn prime_factors(number: Int) -> List<Int> {
  var factors = List<Int>()
  for candidate in 2..=number {
    if number % candidate == 0 and factors.all(factor => candidate % factor != 0) {
      factors.push(candidate)
    }
  }

  factors
}

// Adds groups that are one step of a smaller group apart. They then all block the same places for
// groups of that smaller size, and leave the most room for them.
fn interlock(start: Pattern, size: Int, count: Int, smaller_size: Int) -> Pattern? {
  claim if result is some(found) { found.holes.size == start.holes.size }

  hole_count = start.holes.size
  step = hole_count / size
  var filled = copy start
  for index in 0..count {
    filled = try filled.plus(Group { first: index * (hole_count / smaller_size) % step, step })
  }

  filled
}

// Adds groups in the places that are free, as far apart as they'll go.
fn spread(start: Pattern, size: Int, count: Int) -> Pattern? {
  claim if result is some(found) { found.holes.size == start.holes.size }

  step = start.holes.size / size
  places = List.filled_by(step, first => Group { first, step })
  free = places.filter(group => start.plus(group) is not none)
  if count > free.size { return none }

  var filled = copy start
  for index in 0..count { filled = try filled.plus(free[index * free.size / count]) }

  filled
}
