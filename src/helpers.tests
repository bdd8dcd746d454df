import ./plan { Plan }

// A pair is ready for 700 ms, and a trial's cue lasts 1904 ms.
pub const usual_plan: Plan = Plan {
  min_delay: 5ms,
  max_delay: 400ms,
  tolerance: 4ms,
  pairs: 40,
  trial_time: 1500ms,
  gap: 296ms,
}

// A time on the monotonic clock, counted from the start of a test.
pub fn at(elapsed: Duration) -> MonotonicTime { MonotonicTime.distant_past() + elapsed }
