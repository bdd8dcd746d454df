// The command line. The comments on Options are the text of --help.
import cli
import net
import ./experiment { Seed }
import ./plan { Delay, PairCount, Plan }

// Finds the smallest delay between a touch and its feedback that a volunteer can notice.
pub data Options is cli.Cli {
  listen: net.Address,         // where the devices dial in
  results: cli.File?,          // add the results to this file, and not to standard output
  seed: Seed?,                 // for every session; without it, each gets a fresh one
  min_delay: Delay = 5ms,      // the shortest delay to add
  max_delay: Delay = 400ms,    // the longest delay to add
  tolerance: Delay = 4ms,      // how far past its target a measured delay may be
  pairs: PairCount = 40,       // how many pairs each of the two staircases gets
  trial_time: Delay = 1500ms,  // how long a trial takes touches
  gap: Delay = 300ms,          // how long a rest lasts
  max_link: Delay?,            // check the devices' links, and accept a round trip of up to this
}
  where min_delay < max_delay, "--min-delay must be less than --max-delay",
    tolerance < min_delay, "--tolerance must be less than --min-delay",
    max_link is not some(limit) or limit <= gap, "--max-link must be at most --gap"

pub fn Options.plan(self) -> Plan {
  Plan {
    min_delay: @min_delay,
    max_delay: @max_delay,
    tolerance: @tolerance,
    pairs: @pairs,
    trial_time: @trial_time,
    gap: @gap,
    max_link: @max_link,
  }
}
