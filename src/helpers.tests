import ./experiment { Seed }
import ./plan { Plan }

// A pair is ready for 700 ms, and a trial's cue lasts 1904 ms.
pub const usual_plan: Plan = Plan {
  min_delay: 5ms,
  max_delay: 400ms,
  tolerance: 4ms,
  pairs: 40,
  trial_time: 1500ms,
  gap: 296ms,
}

// A time on the monotonic clock, counted from the start of a test.
pub fn at(elapsed: Duration) -> MonotonicTime { MonotonicTime.distant_past() + elapsed }

// These seeds are named for the first pair's delay, and the trial that has it. With the default
// limits, a short delay is 5 ms and a long one 400 ms.
pub const long_first: Seed = 2
pub const long_second: Seed = 1
pub const short_second: Seed = 7  // Its next pair has a long delay, also in the second trial.
