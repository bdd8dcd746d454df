// The median, as every result takes it.

// It's one of the times, with under half of them below it, and at most half above.
pub spec fn is_median(middle: Duration, times: [Duration]) -> Bool {
  times.has(middle)
    and times.count(time => time < middle) * 2 < times.size
    and times.count(time => time > middle) * 2 <= times.size
}

// Of two middle times, this takes the shorter.
pub fn of(times: [Duration]) -> Duration {
  require not times.is_empty()

  claim is_median(result, times)

  times.sorted()[(times.size - 1) / 2]
}
