// What a finished experiment shows. Only the answers from the staircases' fine stage count.
import ./experiment { Experiment }
import ./plan { Delay }
import ./staircase { Response, Staircase }

// A staircase that has settled gets about 75% right, and one that keeps pressing against a limit
// says more about the limit than about the volunteer.
const min_percent_right = 60
const max_percent_right = 90
const max_percent_past_limit = 10

// The staircases start at opposite limits, so they only agree if the volunteer has led them there.
const max_ratio_apart = 3

pub type Finding =
  | threshold(Delay)
  | too_hard   // even the longest delay wasn't clearly noticed
  | too_easy   // even the shortest delay was noticed
  | unsettled  // the staircases hadn't leveled off, or hadn't met

pub fn of(experiment: Experiment) -> Finding {
  claim if result is :threshold(delay) {
    experiment.plan.min_delay <= delay <= experiment.plan.max_delay
  }

  plan = experiment.plan
  descending = fine_responses(experiment.descending)
  ascending = fine_responses(experiment.ascending)
  if descending.is_empty() or ascending.is_empty() { return :unsettled }

  responses = descending + ascending
  total = responses.size
  above = responses.count(r => r.unlimited_next_delay() > plan.max_delay)
  below = responses.count(r => r.unlimited_next_delay() < plan.min_delay)
  right = responses.count(r => r.was_right)
  if above * 100 >= total * max_percent_past_limit { return :too_hard }
  if below * 100 >= total * max_percent_past_limit { return :too_easy }

  is_level = total * min_percent_right <= right * 100 <= total * max_percent_right
  if not is_level or not have_met(descending, ascending) { return :unsettled }
  :threshold(median_delay(responses))
}

fn fine_responses(staircase: Staircase) -> List<Response> {
  staircase.responses.filter(r => r.stage == :fine)
}

fn have_met(descending: [Response], ascending: [Response]) -> Bool {
  require not descending.is_empty(), not ascending.is_empty()

  (a, b) = (median_delay(descending), median_delay(ascending))
  max(a, b) <= min(a, b) * max_ratio_apart
}

// Of two middle delays, this takes the shorter.
fn median_delay(responses: [Response]) -> Delay {
  require not responses.is_empty()

  responses.sorted_by(r => r.delay)[(responses.size - 1) / 2].delay
}
