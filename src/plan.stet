// The operator's choices, which every session follows.

pub type Delay = Duration where 1ms <= it <= 60s, "must be from 1ms to 60s"

// A shorter staircase has too few answers to tell a volunteer who notices from one who guesses.
pub type PairCount = Int where 20 <= it <= 1000, "must be from 20 to 1000"

pub data Plan {
  min_delay: Delay,
  max_delay: Delay,
  tolerance: Delay,         // how far past its target a measured delay may be
  pairs: PairCount,         // for each staircase
  trial_time: Delay,        // how long a trial takes touches
  gap: Delay,               // how long a rest lasts
  max_link: Delay? = none,  // the longest round trip to accept, if the links are checked
}
  where tolerance < min_delay < max_delay,  // So the delayed trial is always the slower one.
    max_link is not some(limit) or limit <= gap  // So a rest outlasts its trial's confirmations.

pub fn Plan.checks_links(self) -> Bool { @max_link is not none }

pub fn Plan.total_pairs(self) -> Int { 2 * @pairs }

// How long a trial goes on after it stops taking touches, so that its last ones are delivered.
// Every trial allows for the longest delay. One that allowed for just its own would give that delay
// away.
pub fn Plan.delivery_time(self) -> Duration { @max_delay + @tolerance }
