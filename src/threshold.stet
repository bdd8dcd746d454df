// What a finished experiment shows. Only the answers from the staircases' fine stage count.
import ./experiment { Experiment }
import ./median
import ./plan { Delay, Plan }
import ./staircase { Response, Staircase }

// A staircase that has settled gets about 75% right, and one that keeps pressing against a limit
// says more about the limit than about the volunteer.
const min_percent_right = 60
const max_percent_right = 90
const max_percent_past_limit = 10

// The staircases start at opposite limits, so they only agree if the volunteer has led them there.
const max_ratio_apart = 3

pub type Finding =
  | threshold(Delay)
  | too_hard   // even the longest delay wasn't clearly noticed
  | too_easy   // even the shortest delay was noticed
  | unsettled  // the staircases hadn't leveled off, or hadn't met

pub fn of(experiment: Experiment) -> Finding {
  claim if result is :threshold(delay) {
    experiment.plan.min_delay <= delay <= experiment.plan.max_delay
  }

  // It's judged on the second half of both staircases.
  spec half = experiment.plan.pairs / 2
  claim if experiment.is_finished() {
    result == judge(
      experiment.plan,
      experiment.descending.responses[half..],
      experiment.ascending.responses[half..],
    )
  }

  descending = fine_responses(experiment.descending)
  ascending = fine_responses(experiment.ascending)
  prove every response in descending + ascending {
    experiment.plan.min_delay <= response.delay <= experiment.plan.max_delay
  }

  judge(experiment.plan, descending, ascending)
}

pub type Limit = min | max

// A limit cuts off the staircases' swings toward it, so a threshold near one reads too far from it.
pub fn near_limit(delay: Delay, plan: Plan) -> Limit? {
  if delay * 2 > plan.max_delay { :max } else if delay < plan.min_delay * 2 { :min } else { none }
}

// The claims spell out their own numbers, so that a slip in a constant above can't change both.
fn judge(plan: Plan, descending: [Response], ascending: [Response]) -> Finding {
  spec all = descending + ascending
  spec has_both = descending.size > 0 and ascending.size > 0
  spec is_too_hard = all.count(r => r.unlimited_next_delay() > plan.max_delay) * 10 >= all.size
  spec is_too_easy = all.count(r => r.unlimited_next_delay() < plan.min_delay) * 10 >= all.size

  // A limit is to blame if a tenth of the answers pushed past it.
  claim (result is :too_hard) == (has_both and is_too_hard)
  claim (result is :too_easy) == (has_both and is_too_easy and not is_too_hard)

  // Otherwise there's a threshold just if 60% to 90% were right, and neither staircase's median is
  // over three times the other's.
  claim (result is :threshold(_))
    == (has_both
      and not is_too_hard
      and not is_too_easy
      and all.size * 6 <= all.count(r => r.was_right) * 10 <= all.size * 9
      and median_delay(descending) <= median_delay(ascending) * 3
      and median_delay(ascending) <= median_delay(descending) * 3)

  claim if result is :threshold(delay) { is_median(delay, all) }

  if descending.is_empty() or ascending.is_empty() { return :unsettled }

  responses = descending + ascending
  total = responses.size
  above = responses.count(r => r.unlimited_next_delay() > plan.max_delay)
  below = responses.count(r => r.unlimited_next_delay() < plan.min_delay)
  right = responses.count(r => r.was_right)
  if above * 100 >= total * max_percent_past_limit { return :too_hard }
  if below * 100 >= total * max_percent_past_limit { return :too_easy }

  is_level = total * min_percent_right <= right * 100 <= total * max_percent_right
  if not is_level or not have_met(descending, ascending) { return :unsettled }
  :threshold(median_delay(responses))
}

fn fine_responses(staircase: Staircase) -> List<Response> {
  claim if staircase.is_finished() { result == staircase.responses[staircase.plan.pairs / 2..] }

  staircase.responses.filter(r => r.stage == :fine)
}

fn have_met(descending: [Response], ascending: [Response]) -> Bool {
  require not descending.is_empty(), not ascending.is_empty()

  (a, b) = (median_delay(descending), median_delay(ascending))
  max(a, b) <= min(a, b) * max_ratio_apart
}

// It's one of the delays, with under half of them below it, and at most half above.
spec fn is_median(delay: Duration, responses: [Response]) -> Bool {
  responses.any(r => r.delay == delay)
    and responses.count(r => r.delay < delay) * 2 < responses.size
    and responses.count(r => r.delay > delay) * 2 <= responses.size
}

fn median_delay(responses: [Response]) -> Delay {
  require not responses.is_empty()

  claim is_median(result, responses)

  median.of(responses.map(r => r.delay))
}
