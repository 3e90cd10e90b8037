// Puts numbered samples in the holes of balanced patterns, over as many runs as it takes.
import ./balance { Rotor }
import ./pattern { Group, Pattern }

pub type SampleCount = Int where 1 <= it <= 240

pub type Hole = empty | dummy | sample(number: Int)

// One loading of the rotor, which has the samples from `first` to `last`.
pub type Run {
  pub readonly pattern: Pattern,
  pub readonly holes: List<Hole>,
  pub readonly first: Int,
  pub readonly last: Int,
}
  // The tubes are in exactly the holes of the balanced pattern.
  claim @holes.size == @pattern.holes.size
  claim every at, hole in @holes { (hole is :empty) == (@pattern.holes[at] is none) }

  // Each of its samples is in one hole, and no other sample is in any.
  claim every number: Int { @holes_with(number) == Int(@first <= number <= @last) }

pub spec fn Run.holes_with(self, number: Int) -> Int {
  @holes.count(hole => hole == :sample(number))
}

pub fn Run.sample_count(self) -> Int { @last - @first + 1 }

pub fn Run.dummy_count(self) -> Int { @holes.count(hole => hole is :dummy) }

// Each group with its holes, in the order that they come round the rotor.
pub fn Run.groups(self) -> Map<Group, List<Int>> {
  // Each tube is listed once, under its own group, and no empty hole is listed.
  claim every slot in @pattern.holes {
    if slot is some(group) { result.has(group) }
  }

  claim every group, listed in result {
    listed == range_list(0, @holes.size).filter(at => @pattern.holes[at] == some(group))
  }

  var groups = Map<Group, List<Int>>()
  for at, slot in @pattern.holes {
    // A group's list has those of its holes that have been passed.
    invariant every group, listed in groups {
      listed == range_list(0, at).filter(hole => @pattern.holes[hole] == some(group))
    }

    // A group that has no list yet has no earlier holes.
    invariant every hole in 0..at {
      if @pattern.holes[hole] is some(group) { groups.has(group) }
    }

    // This is what its new list starts from.
    prove if slot is some(group) and not groups.has(group) {
      range_list(0, at).filter(hole => @pattern.holes[hole] == some(group)) == []
    }

    if slot is some(group) { groups.get_or_insert(group, []).push(at) }
  }

  groups
}

// The samples go in order round the rotor, and dummies fill what's left of the pattern.
fn load(rotor: Rotor, first: Int, samples: Int) -> Run {
  require 1 <= samples <= rotor.holes
  claim result.first == first and result.last == first + samples - 1
  claim result.holes.size == rotor.holes

  chosen = balance.smallest_pattern(rotor, samples)
  var holes = List<Hole>(), placed = 0
  for at, slot in chosen.holes {
    invariant holes.size == at
    invariant placed == min(samples, chosen.holes[..at].count(it => it is not none))
    invariant every number: Int {
      holes.count(hole => hole == :sample(number)) == Int(first <= number < first + placed)
    }

    if slot is none {
      holes.push(:empty)
    } else if placed < samples {
      holes.push(:sample(first + placed))
      placed += 1
    } else {
      holes.push(:dummy)
    }
  }

  Run { pattern: chosen, holes, first, last: first + samples - 1 }
}

// Shares the samples among the fewest runs that will hold them.
pub fn plan(rotor: Rotor, samples: SampleCount) -> List<Run> {
  claim every number: Int {
    result.sum(run => run.holes_with(number)) == Int(1 <= number <= samples)
  }

  claim every run in result { run.holes.size == rotor.holes }
  claim result.sum(run => run.last - run.first + 1) == samples

  // One run fewer wouldn't hold them.
  claim (result.size - 1) * rotor.holes < samples

  var runs = List<Run>(), loaded = 0
  while loaded < samples {
    // The runs so far hold each of the first `loaded` samples once, and the next starts after them.
    invariant every number: Int {
      runs.sum(run => run.holes_with(number)) == Int(1 <= number <= loaded)
    }

    invariant runs.size + (samples - loaded).ceil_div(rotor.holes) == samples.ceil_div(rotor.holes)

    size = next_run_size(rotor, samples - loaded)
    runs.push(load(rotor, loaded + 1, size))
    loaded += size
  }

  runs
}

// Runs are full until only two are left. Those two share what remains in the way that takes the
// fewest dummies, so 13 samples in 12 holes go as 10 and 3.
fn next_run_size(rotor: Rotor, remaining: Int) -> Int {
  require remaining >= 1
  claim 1 <= result <= min(remaining, rotor.holes)
  claim (remaining - result).ceil_div(rotor.holes) == remaining.ceil_div(rotor.holes) - 1

  if remaining <= rotor.holes { return remaining }
  if remaining > 2 * rotor.holes { return rotor.holes }

  var best: Int = rotor.holes, fewest = Int.max_value()
  for size in reverse (remaining - rotor.holes)..=rotor.holes {
    tubes = tubes_for(rotor, size) + tubes_for(rotor, remaining - size)
    if tubes < fewest { (best, fewest) = (size, tubes) }
    if fewest == remaining { break }
  }

  best
}

fn tubes_for(rotor: Rotor, samples: Int) -> Int {
  balance.smallest_pattern(rotor, samples).tube_count()
}
