// Which of a rotor's holes hold tubes. Holes count from 0 here, and from 1 on the page.

pub type HoleCount = Int where 2 <= it <= 60

// Tubes that are evenly spaced all the way round: one in hole `first`, and one in every `step`th
// hole after it. Equal weights that are placed like that have their center on the axis.
pub data Group { first: Int, step: Int } where 0 <= first < step <= 30

pub fn Group.has(self, hole: Int) -> Bool { hole % @step == @first }

// The spacing has to come out even, and to take in at least two holes.
pub fn Group.fits(self, hole_count: Int) -> Bool { hole_count % @step == 0 and @step < hole_count }

// For each hole, the group that its tube belongs to.
pub type Pattern { pub readonly holes: List<Group?> } where 2 <= holes.size <= 60
  // Every tube is in a group that fits the rotor, has all of its holes and shares none of them.
  claim every hole, slot in @holes {
    if slot is some(group) {
      group.fits(@holes.size) and group.has(hole) and every other in 0..@holes.size {
        if group.has(other) { @holes[other] == slot }
      }
    }
  }

pub fn Pattern.empty(hole_count: HoleCount) -> Pattern {
  claim result.holes.size == hole_count

  Pattern { holes: List.filled(hole_count, none) }
}

pub fn Pattern.full(hole_count: HoleCount) -> Pattern {
  claim result.holes.size == hole_count and result.tube_count() == hole_count

  Pattern { holes: List.filled(hole_count, some(Group { first: 0, step: 1 })) }
}

pub fn Pattern.tube_count(self) -> Size { @holes.count(slot => slot is not none) }

// Returns none if the group doesn't fit, or if one of its holes is taken.
pub fn Pattern.plus(self, group: Group) -> Pattern? {
  claim if result is some(pattern) { pattern.holes.size == @holes.size }

  if not group.fits(@holes.size) { return none }
  if @holes.size.any_below(hole => group.has(hole) and @holes[hole] is not none) { return none }
  Pattern {
    holes: List.filled_by(@holes.size, hole => if group.has(hole) {
      some(group)
    } else {
      @holes[hole]
    }),
  }
}

// A lopsided load looks different after any turn short of a full one. No group does: turned by its
// step, each of its tubes lands on another of its tubes.
pub proof fn no_tube_is_unopposed(pattern: Pattern, hole: Int, group: Group) {
  require 0 <= hole < pattern.holes.size, pattern.holes[hole] == some(group)

  spec next = (hole + group.step) % pattern.holes.size
  claim next != hole and pattern.holes[next] == some(group)
}
