import ./helpers { at, usual_plan }

// Runs one pair on time, and returns each of its cues with when it came.
fn run_pair(edit schedule: Schedule, misses: Bool) -> List<(Duration, Text)> {
  schedule = schedule.next_pair(at(0s))
  var cues: List<(Duration, Text)> = [(0s, schedule.cue())]
  while schedule.deadline() is some(end) {
    expect schedule.is_due(end) and not schedule.is_due(end - 1us)
    schedule = if misses { schedule.after_miss(end) } else { schedule.next_phase(end) }
    cues.push((end - at(0s), schedule.cue()))
  }

  cues
}

test "a pair is two trials with equal rests, and then a question" {
  var schedule = Schedule.new(usual_plan, at(0s))
  expect schedule.cue() == "wait\n"
  expect run_pair(edit schedule, misses: false) == [
    (0ms, "ready 1\n"),
    (700ms, "trial 1 1\n"),
    (2604ms, "rest 1 1\n"),
    (2900ms, "trial 1 2\n"),
    (4804ms, "rest 1 2\n"),
    (5100ms, "ask 1\n"),
  ]
}

test "a pair that missed isn't asked about, and its repeat has a new number" {
  var schedule = Schedule.new(usual_plan, at(0s))
  expect run_pair(edit schedule, misses: true) == [(0ms, "ready 1\n"), (700ms, "wait\n")]
  expect run_pair(edit schedule, misses: false).last() == (5100ms, "ask 2\n")
  expect schedule.is_asking(2) and not schedule.is_asking(1)
}

test "a phase that begins late isn't cut short" {
  late = Schedule.new(usual_plan, at(0s)).next_pair(at(0s)).next_phase(at(9s))
  expect late.deadline() == at(10_904ms)
}

test "a session is done when both staircases have had all of their answers" {
  var schedule = Schedule.new(usual_plan, at(0s))
  for _ in 0..80 {
    expect schedule.phase == :waiting
    _ = run_pair(edit schedule, misses: false)
    schedule = schedule.answered(at(6s))
  }

  expect schedule.cue() == "done\n"
}
