import ./helpers { usual_plan }

// Returns every pair of a whole experiment.
fn pairs_of(seed: Seed, choices: [Position]) -> List<Pair> {
  var experiment = Experiment.new(usual_plan, seed), pairs = List<Pair>()
  for choice in choices {
    expect not experiment.is_finished()
    pairs.push(experiment.pair())
    experiment = experiment.after(choice)
  }

  expect experiment.is_finished()
  pairs
}

const always_first: List<Position> = List.filled(80, Position.first)

test "each staircase gets its share of the pairs" (seed: Seed, choices: [Position; 80]) {
  expect pairs_of(seed, choices).count(pair => pair.staircase == :ascending) == 40
}

test "just one trial of a pair is delayed" (pair: Pair) {
  expect [pair.target(:first), pair.target(:second)].sorted() == [0s, pair.delay]
  expect pair.target(pair.delayed) == pair.delay
}

// A recorded seed has to replay in later versions too, so these values must never change.
test "a seed's first pairs" {
  pairs = pairs_of(7, always_first)[..4].map(p => "{p.staircase} {p.delay} {p.delayed}")
  expect pairs == [
    "ascending 5ms second",
    "descending 400ms second",
    "ascending 13.72ms second",
    "descending 400ms second",
  ]
}

test "neither the last pair nor the staircase helps to guess the delayed trial" {
  var firsts = 0, repeats = 0, matches = 0, switches = 0
  for seed in 0..100 {
    pairs = pairs_of(seed, always_first)
    for at in 1..=60 {
      (previous, pair) = (pairs[at - 1], pairs[at])
      if pair.delayed == :first { firsts += 1 }
      if pair.delayed == previous.delayed { repeats += 1 }
      if (pair.delayed == :first) == (pair.staircase == :ascending) { matches += 1 }
      if pair.staircase != previous.staircase { switches += 1 }
    }
  }

  // This is three standard deviations, for 6,000 fair coins.
  for count in [firsts, repeats, matches, switches] { expect (count - 3000).abs() < 117 }
}
