import ./helpers { usual_plan }
import ./plan { Delay }
import ./staircase { Direction }

fn Totals.repeat(edit self, count: Int, staircase: Direction, delay: Delay, link_lag: Duration) {
  for _ in 0..count {
    @record(Pair { staircase, delay, delayed: :first }, link_lag)
  }
}

test "with one check, the total is the threshold plus the lag" {
  var totals = Totals.new()
  for staircase in Direction.all { totals.repeat(40, staircase, 48_312us, 9ms) }
  expect totals.at_threshold(usual_plan) == 57_312us
}

// The median delay here is 50 ms, and the median lag is 9 ms.
test "the total is the median of each answer's own sum, in the second halves" {
  var totals = Totals.new()
  for staircase in Direction.all { totals.repeat(10, staircase, 400ms, 9ms) }
  totals.repeat(10, :descending, 50ms, 9ms)
  totals.repeat(1, :descending, 45ms, 18ms)
  totals.repeat(11, :ascending, 60ms, 9ms)
  expect totals.at_threshold(Plan { ..usual_plan, pairs: 21 }) == 63ms
}
