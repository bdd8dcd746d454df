// How late each answered pair's feedback came in all: its added delay, plus the links' lag. These
// are kept out of the experiment, so that the lag can't affect its delays.
import ./experiment { Pair }
import ./median { is_median }
import ./plan { Plan }
import ./staircase { Direction }

// Each list is in the order of its staircase's answers.
pub type Totals {
  pub readonly descending: List<Duration> = [],
  pub readonly ascending: List<Duration> = [],
}

pub fn Totals.new() -> Totals { Totals {} }

pub fn Totals.record(edit self, pair: Pair, link_lag: Duration) {
  match pair.staircase {
    :descending => @descending.push(pair.delay + link_lag)
    :ascending => @ascending.push(pair.delay + link_lag)
  }
}

// It has one more total than `earlier`, at the end of this staircase's.
pub spec fn Totals.follows(self, earlier: Totals, staircase: Direction, total: Duration) -> Bool {
  match staircase {
    :descending => @descending == earlier.descending + [total] and @ascending == earlier.ascending
    :ascending => @ascending == earlier.ascending + [total] and @descending == earlier.descending
  }
}

// Like the threshold, this is the median over the second half of both staircases.
pub fn Totals.at_threshold(self, plan: Plan) -> Duration {
  require @descending.size == plan.pairs, @ascending.size == plan.pairs

  claim is_median(result, @descending[plan.pairs / 2..] + @ascending[plan.pairs / 2..])

  half = plan.pairs / 2
  median.of(@descending[half..] + @ascending[half..])
}
