import ./helpers { usual_plan }

// Returns every pair of a whole experiment.
fn pairs_of(seed: Seed, choices: [Position]) -> List<Pair> {
  var experiment = Experiment.new(usual_plan, seed), pairs = List<Pair>()
  for choice in choices {
    expect not experiment.is_finished()
    pairs.push(experiment.pair())
    experiment = experiment.after(choice)
  }

  expect experiment.is_finished()
  pairs
}

const always_first: List<Position> = List.filled(80, Position.first)

test "each staircase gets its share of the pairs" (seed: Seed, choices: [Position; 80]) {
  expect pairs_of(seed, choices).count(pair => pair.staircase == :ascending) == 40
}

test "just one trial of a pair is delayed" (pair: Pair) {
  expect [pair.target(:first), pair.target(:second)].sorted() == [0s, pair.delay]
  expect pair.target(pair.delayed) == pair.delay
}

// A recorded seed has to replay in later versions too, so these values must never change.
test "a seed's first pairs" {
  pairs = pairs_of(7, always_first)[..4].map(p => "{p.staircase} {p.delay} {p.delayed}")
  expect pairs == [
    "ascending 5ms second",
    "descending 400ms second",
    "ascending 13.72ms second",
    "descending 400ms second",
  ]
}

// Each pair is its staircase's initial and its delayed trial. These must never change either.
test "a seed's whole sequence" {
  choices = List.filled_by(80, i => if i % 3 == 0 { Position.first } else { :second })
  pairs = pairs_of(seed_count - 1, choices)
  order = pairs.map(p => "{p.staircase.name[..1]}{p.delayed.number}")
  expect order[..40].join("")
    == "d1a2d2a1a1d2d1d2a2a1a1a2a2a1a2a2d1a1d1d2a2a1d1d1d1d1a1a2d1a1d2a1a1a1d2d2a1d1a1a1"
  expect order[40..].join("")
    == "d1a1a1a2d2a2d1d1a1d2a2d1d1a2a2a2d1d2a1a1d2a2a1d1d2d2d2a2a1a1a2d2d1d2d2d1d1d2d1d1"
  expect pairs.sum(p => p.delay.micros()) == 22_083_514
}

test "neither the last pair nor the staircase helps to guess the delayed trial" {
  var firsts = 0, repeats = 0, matches = 0, switches = 0
  for seed in 0..100 {
    pairs = pairs_of(seed, always_first)
    for at in 1..=60 {
      (previous, pair) = (pairs[at - 1], pairs[at])
      if pair.delayed == :first { firsts += 1 }
      if pair.delayed == previous.delayed { repeats += 1 }
      if (pair.delayed == :first) == (pair.staircase == :ascending) { matches += 1 }
      if pair.staircase != previous.staircase { switches += 1 }
    }
  }

  // This is three standard deviations, for 6,000 fair coins.
  for count in [firsts, repeats, matches, switches] { expect (count - 3000).abs() < 117 }
}
