const twelve = Rotor { holes: 12, pairs_only: false }

fn sizes(rotor: Rotor, samples: SampleCount) -> List<(Int, Int)> {
  plan(rotor, samples).map(run => (run.sample_count(), run.dummy_count()))
}

test "a lone sample gets a dummy opposite it" {
  runs = plan(Rotor { holes: 4, pairs_only: false }, 1)
  expect runs.size == 1
  expect runs[0].holes == [:sample(1), :empty, :dummy, :empty]
}

test "samples that don't fit go in further runs, split to save dummies" {
  expect sizes(twelve, 12) == [(12, 0)]
  expect sizes(twelve, 13) == [(10, 0), (3, 0)]
  expect sizes(twelve, 23) == [(12, 0), (11, 1)]
  expect sizes(twelve, 25) == [(12, 0), (10, 0), (3, 0)]
  expect sizes(Rotor { holes: 12, pairs_only: true }, 13) == [(12, 0), (1, 1)]
  expect sizes(Rotor { holes: 2, pairs_only: false }, 240).size == 120
}

// For each number of samples, the fewest runs and then the fewest dummies, by trying every split.
fn best_splits(rotor: Rotor, most: Int) -> List<(Int, Int)> {
  dummies = List.filled_by(rotor.holes, at => tubes_for(rotor, at + 1) - (at + 1))
  var best: List<(Int, Int)> = [(0, 0)]
  for samples in 1..=most {
    choices = List.filled_by(min(samples, rotor.holes), at => {
      (runs, extra) = best[samples - at - 1]
      (runs + 1, extra + dummies[at])
    })

    best.push(choices.min() else panic("there's always a choice"))
  }

  best
}

test "no other split takes fewer runs, or fewer dummies in as many runs" {
  set_time_limit(120s)
  rotor = Rotor { holes: each(2..61), pairs_only: each(false, true) }
  best = best_splits(rotor, 240)
  for samples in 1..best.size {
    runs = plan(rotor, samples)
    expect (runs.size, runs.sum(run => run.dummy_count())) == best[samples]
  }
}
