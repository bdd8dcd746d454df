import json
import random
import ./experiment { Position, Seed }
import ./helpers { usual_plan }
import ./report

// Runs an experiment on a volunteer who is right with the given probability at each delay.
fn play(plan: Plan, seed: Seed, chance_right: fn(Duration) -> F64) -> Experiment {
  var experiment = Experiment.new(plan, seed), luck = random.new(-1 - seed)
  while not experiment.is_finished() {
    pair = experiment.pair()
    wrong: Position = if pair.delayed == :first { :second } else { :first }
    is_right = luck.chance(chance_right(pair.delay))
    experiment = experiment.after(if is_right { pair.delayed } else { wrong })
  }

  experiment
}

fn finding(plan: Plan, seed: Seed, chance_right: fn(Duration) -> F64) -> Finding {
  of(play(plan, seed, chance_right))
}

// A Weibull curve from guessing to 99%, which is at 75% near `threshold`.
fn typical(delay: Duration, threshold: Duration) -> F64 {
  ratio = delay.float_seconds() / threshold.float_seconds()
  0.5 + 0.49 * (1.0 - 0.5.pow(ratio * ratio))
}

fn findings(plan: Plan, chance_right: fn(Duration) -> F64) -> List<Finding> {
  List.filled_by(200, seed => finding(plan, seed, chance_right))
}

fn thresholds(all: [Finding]) -> List<Duration> {
  var found = List<Duration>()
  for one in all {
    if one is :threshold(delay) { found.push(delay) }
  }

  found.sorted()
}

test "typical volunteers' thresholds are found without bias, and mostly within 40%" {
  truth = each(15ms, 20ms, 60ms, 150ms)
  found = thresholds(findings(usual_plan, delay => typical(delay, truth)))
  expect found.size >= 180
  expect (found[found.size / 2] - truth).abs() <= truth / 10
  expect found.count(delay => (delay - truth).abs() <= truth * 4 / 10) * 100 >= found.size * 85
}

test "anywhere between the limits, thresholds are unbiased or else most have a warning" {
  truth = each(1ms, 4ms, 20ms) * each(5..=20)
  played = List.filled_by(200, seed => play(usual_plan, seed, delay => typical(delay, truth)))
  found = thresholds(played.map(of))
  warnings = played.count(one => json.encode(report.finished("ann", one)).contains("near_limit"))
  expect (found[found.size / 2] - truth).abs() <= truth / 10 or warnings * 2 > found.size
}

test "a volunteer who notices every delay has no threshold" (seed: Seed) {
  expect finding(usual_plan, seed, _ => 1.0) == :too_easy
}

test "a volunteer who is always wrong has no threshold" (seed: Seed) {
  expect finding(usual_plan, seed, _ => 0.0) == :too_hard
}

test "a volunteer who only guesses seldom gets a threshold" {
  expect thresholds(findings(usual_plan, _ => 0.5)).size <= 4
  expect thresholds(findings(Plan { ..usual_plan, pairs: 20 }, _ => 0.5)).size <= 14
}

test "staircases that haven't met give no threshold" {
  wide = Plan { ..usual_plan, tolerance: 1ms, min_delay: 2ms, max_delay: 60s, pairs: 20 }
  truth = each(20ms, 60ms)
  expect thresholds(findings(wide, delay => typical(delay, truth))).size == 0
}

test "an experiment with no answers has no threshold" {
  expect of(Experiment.new(usual_plan, 0)) == :unsettled
}

fn answers(delay: Delay, right: Size, wrong: Size) -> List<Response> {
  List.filled_by(right + wrong, i => Response { delay, stage: :fine, was_right: i < right })
}

// Fifty answers of a staircase that has settled at this delay.
fn settled(delay: Delay) -> List<Response> { answers(delay, right: 38, wrong: 12) }

test "from 60% to 90% of the answers have to be right" {
  (percent, expected): (Size, Finding) =
    each((59, :unsettled), (60, :threshold(50ms)), (90, :threshold(50ms)), (91, :unsettled))
  all = answers(50ms, right: percent, wrong: 100 - percent)
  expect judge(usual_plan, all[..50], all[50..]) == expected
}

test "one staircase's median may be three times the other's, and no more" {
  (higher, expected): (Delay, Finding) = each((150ms, :threshold(50ms)), (150_001us, :unsettled))
  expect judge(usual_plan, settled(higher), settled(50ms)) == expected
  expect judge(usual_plan, settled(50ms), settled(higher)) == expected
}

test "a limit is to blame once a tenth of the answers push past it" {
  (pushing, is_to_blame): (Size, Bool) = each((9, false), (10, true))
  others = answers(50ms, right: 38 - pushing, wrong: 12)
  expect judge(usual_plan, others + answers(400ms, right: 0, wrong: pushing), settled(50ms))
    == if is_to_blame { :too_hard } else { :threshold(50ms) }
  expect judge(usual_plan, settled(50ms), others + answers(5ms, right: pushing, wrong: 0))
    == if is_to_blame { :too_easy } else { :threshold(50ms) }
}

test "an answer that leads just as far as a limit doesn't push past it" {
  plan = Plan { ..usual_plan, min_delay: 100ms, max_delay: 146_410us }
  expect judge(plan, settled(110ms), settled(110ms)) == :threshold(110ms)
}

test "the threshold is the median of both staircases' delays, in whatever order they came" {
  descending = answers(90ms, right: 1, wrong: 1) + answers(40ms, right: 2, wrong: 0)
  ascending = answers(30ms, right: 0, wrong: 1) + answers(60ms, right: 2, wrong: 0)
  expect judge(usual_plan, descending, ascending + answers(50ms, right: 1, wrong: 0))
    == :threshold(50ms)
  expect judge(usual_plan, descending, ascending) == :threshold(60ms)
}

test "a threshold is near a limit if it's over half the longest delay, or under twice the shortest" {
  (delay, limit): (Delay, Limit?) =
    each((9999us, :min), (10ms, none), (200ms, none), (200_001us, :max))
  expect near_limit(delay, usual_plan) == limit
}

test "a threshold that's near both limits is said to be near the longest delay" {
  expect near_limit(8ms, Plan { ..usual_plan, max_delay: 15ms }) == :max
}
