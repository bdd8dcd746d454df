import ./plan { Plan }

pub const usual_plan: Plan = Plan { min_delay: 5ms, max_delay: 400ms, pairs: 40 }

// A time on the monotonic clock, counted from the start of a test.
pub fn at(elapsed: Duration) -> MonotonicTime { MonotonicTime.distant_past() + elapsed }
