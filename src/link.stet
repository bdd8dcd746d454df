// What the round trips of one check say about a device's link.
import ./median { is_median }

// Of a check's pings, this many have to be answered, and within the window.
const min_replies = 19

// The button's link isn't checked, since no touch goes over it.
pub type Link = sensor | feedback

pub type Verdict = lossy | slow | jittery | ok

pub data Spread { min: Duration, median: Duration, max: Duration }

// A link with no replies has no spread.
pub data Quality { verdict: Verdict, replies: Size, spread: Spread? }

// Where a link's window starts. The window is as wide as the tolerance.
pub fn allowance(median_trip: Duration, tolerance: Duration) -> Duration {
  max(median_trip - tolerance / 2, 0s)
}

// The claims spell out their own numbers, so that a slip in the code can't change both.
pub fn judge(round_trips: [Duration], max_link: Duration?, tolerance: Duration) -> Quality {
  claim result.replies == round_trips.size and (result.spread is none) == round_trips.is_empty()
  claim (result.verdict is :lossy) == (round_trips.size < 19)
  claim if result.spread is some(spread) {
    is_median(spread.median, round_trips)
      and spread.min == round_trips.min()
      and spread.max == round_trips.max()
  }

  claim if result.spread is some(spread) and round_trips.size >= 19 {
    start = max(spread.median - tolerance / 2, 0s)
    is_slow = max_link is some(limit) and spread.median > limit
    is_steady = round_trips.count(trip => start <= trip <= start + tolerance) >= 19
    (result.verdict is :slow) == is_slow and (result.verdict is :ok) == (is_steady and not is_slow)
  }

  replies = round_trips.size
  spread = spread_of(round_trips) else return Quality { verdict: :lossy, replies, spread: none }
  start = allowance(spread.median, tolerance)
  verdict: Verdict = if replies < min_replies {
    :lossy
  } else if max_link is some(limit) and spread.median > limit {
    :slow
  } else if round_trips.count(trip => start <= trip <= start + tolerance) < min_replies {
    :jittery
  } else {
    :ok
  }

  Quality { verdict, replies, spread }
}

fn spread_of(times: [Duration]) -> Spread? {
  Spread { min: try times.min(), median: median.of(times), max: try times.max() }
}
