import random
import ./experiment { Position, Seed }
import ./helpers { usual_plan }
import ./plan { Plan }

// Runs an experiment on a volunteer who is right with the given probability at each delay.
fn finding(plan: Plan, seed: Seed, chance_right: fn(Duration) -> F64) -> Finding {
  var experiment = Experiment.new(plan, seed), luck = random.new(-1 - seed)
  while not experiment.is_finished() {
    pair = experiment.pair()
    wrong: Position = if pair.delayed == :first { :second } else { :first }
    is_right = luck.chance(chance_right(pair.delay))
    experiment = experiment.after(if is_right { pair.delayed } else { wrong })
  }

  of(experiment)
}

// A Weibull curve from guessing to 99%, which is at 75% near `threshold`.
fn typical(delay: Duration, threshold: Duration) -> F64 {
  ratio = delay.float_seconds() / threshold.float_seconds()
  0.5 + 0.49 * (1.0 - 0.5.pow(ratio * ratio))
}

fn findings(plan: Plan, chance_right: fn(Duration) -> F64) -> List<Finding> {
  List.filled_by(200, seed => finding(plan, seed, chance_right))
}

fn thresholds(all: [Finding]) -> List<Duration> {
  var found = List<Duration>()
  for one in all {
    if one is :threshold(delay) { found.push(delay) }
  }

  found.sorted()
}

test "typical volunteers' thresholds are found without bias, and mostly within 40%" {
  truth = each(20ms, 60ms, 150ms)
  found = thresholds(findings(usual_plan, delay => typical(delay, truth)))
  expect found.size >= 180
  expect (found[found.size / 2] - truth).abs() <= truth / 10
  expect found.count(delay => (delay - truth).abs() <= truth * 4 / 10) * 100 >= found.size * 85
}

test "a volunteer who notices every delay has no threshold" (seed: Seed) {
  expect finding(usual_plan, seed, _ => 1.0) == :too_easy
}

test "a volunteer who is always wrong has no threshold" (seed: Seed) {
  expect finding(usual_plan, seed, _ => 0.0) == :too_hard
}

test "a volunteer who only guesses seldom gets a threshold" {
  expect thresholds(findings(usual_plan, _ => 0.5)).size <= 4
  expect thresholds(findings(Plan { ..usual_plan, pairs: 20 }, _ => 0.5)).size <= 14
}

test "staircases that haven't met give no threshold" {
  wide = Plan { ..usual_plan, tolerance: 1ms, min_delay: 2ms, max_delay: 60s, pairs: 20 }
  truth = each(20ms, 60ms)
  expect thresholds(findings(wide, delay => typical(delay, truth))).size == 0
}

test "an experiment with no answers has no threshold" {
  expect of(Experiment.new(usual_plan, 0)) == :unsettled
}
