// The operator's choices, which every session follows.

pub type Delay = Duration where 1ms <= it <= 60s, "must be from 1ms to 60s"

// A shorter staircase has too few answers to tell a volunteer who notices from one who guesses.
pub type PairCount = Int where 20 <= it <= 1000, "must be from 20 to 1000"

pub data Plan {
  min_delay: Delay,
  max_delay: Delay,
  pairs: PairCount,  // for each staircase
} where min_delay < max_delay
