fn trips(count: Size, time: Duration) -> List<Duration> { List.filled(count, time) }

fn verdict_of(round_trips: [Duration]) -> Verdict { judge(round_trips, 50ms, 4ms).verdict }

test "a window is centered on the median, but never starts below zero" {
  expect allowance(12ms, 4ms) == 10ms and allowance(12ms, 1001us) == 11_500us
  expect allowance(each(0ms, 1ms, 2ms), 4ms) == 0ms
}

test "one round trip may be outside the window, and no more" {
  outside = each(9999us, 14_001us, 15ms)
  expect verdict_of(trips(19, 12ms) + trips(1, outside)) == :ok
  expect verdict_of(trips(18, 12ms) + trips(each(1, 2), outside)) == :jittery
}

test "a window includes both of its ends" {
  expect verdict_of(trips(5, 14ms) + trips(10, 12ms) + trips(5, 10ms)) == :ok
  expect verdict_of(trips(5, 4ms) + trips(10, 1ms) + trips(5, 0ms)) == :ok
}

test "a link with under 19 replies is lossy, even if it's slow too" {
  expect verdict_of(trips(19, 12ms)) == :ok
  expect verdict_of(trips(18, each(12ms, 60ms))) == :lossy
  expect judge([], 50ms, 4ms) == Quality { verdict: :lossy, replies: 0, spread: none }
}

test "a link whose median is over the limit is slow, even if it's jittery too" {
  expect verdict_of(trips(20, 50ms)) == :ok
  expect verdict_of(trips(20, each(50_001us, 51ms))) == :slow
  expect verdict_of(trips(11, 51ms) + trips(9, 1ms)) == :slow
}

test "the median of an even count is the lower middle one" {
  expect judge(trips(10, 12ms) + trips(10, 10ms), 50ms, 4ms)
    == Quality { verdict: :ok, replies: 20, spread: Spread { min: 10ms, median: 10ms, max: 12ms } }
}
