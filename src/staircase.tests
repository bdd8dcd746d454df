import ./helpers { usual_plan }
import ./plan { PairCount }

fn after(direction: Direction, answers: [Bool]) -> Staircase {
  var staircase = Staircase.new(usual_plan, direction)
  for was_right in answers { staircase.record(was_right) }
  staircase
}

test "one staircase starts at each limit, and can't go past it" {
  expect after(:descending, []).delay == 400ms and after(:descending, [false]).delay == 400ms
  expect after(:ascending, []).delay == 5ms and after(:ascending, [true]).delay == 5ms
}

test "a right answer goes down one step, and a wrong one up three" {
  expect after(:descending, [true]).delay == 285_714us
  expect after(:ascending, [false]).delay == 13_720us
  expect (after(:ascending, [false, true, true, true]).delay - 5ms).abs() <= 3us
}

test "the steps shrink after a fifth of the pairs, and again after half" {
  expect after(:ascending, List.filled(7, true) + [false]).delay == 13_720us
  expect after(:ascending, List.filled(8, true) + [false]).delay == 8640us
  expect after(:ascending, List.filled(19, true) + [false]).delay == 8640us
  expect after(:ascending, List.filled(20, true) + [false]).delay == 6655us
}

test "the stages are the same shares of a staircase of any length" (pairs: PairCount) {
  var staircase = Staircase.new(Plan { ..usual_plan, pairs }, :descending)
  while not staircase.is_finished() { staircase.record(true) }
  expect staircase.responses.size == pairs
  expect staircase.responses.find_where(r => r.stage != :coarse) == pairs / 5
  expect staircase.responses.find_where(r => r.stage == :fine) == pairs / 2
}

test "a staircase's length doesn't depend on the answers" (answers: [Bool; 40]) {
  expect not after(:descending, answers[..39]).is_finished()
  expect after(:descending, answers).is_finished()
}
