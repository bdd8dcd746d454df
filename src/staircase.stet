// A weighted up-down staircase (Kaernbach, 1991). A right answer shortens the delay by one step and
// a wrong one lengthens it by three, so it settles where three answers in four are right.
//
// Its length is fixed. If it stopped after some number of reversals, as many do, then the end of a
// session would show whether the last answer was right, and so which trial was delayed.
import ./plan { Delay, Plan }

// A step is a ratio, since people notice a change in proportion to the delay. Large steps find the
// neighborhood of the threshold, and the small ones measure it.
pub table Stage | step_percent: Int {
  coarse        | 140
  medium        | 120
  fine          | 110
}

// One answer, and the delay that it was about.
pub data Response { delay: Delay, stage: Stage, was_right: Bool }

// Where the answer would take the delay if there were no limits. It's all whole microseconds, so
// that every machine gets the same sequence.
pub fn Response.unlimited_next_delay(self) -> Duration {
  step = @stage.step_percent
  if @was_right { @delay * 100 / step } else { @delay * (step * step * step) / 1_000_000 }
}

pub type Direction = descending | ascending

pub type Staircase {
  pub readonly plan: Plan,
  pub readonly delay: Delay,
  pub readonly responses: List<Response> = [],
}
  // No delay is ever outside the operator's limits.
  claim @plan.min_delay <= @delay <= @plan.max_delay
  claim every response in @responses { @plan.min_delay <= response.delay <= @plan.max_delay }

  claim every i, response in @responses { (response.stage == :fine) == (i >= @plan.pairs / 2) }

pub fn Staircase.new(plan: Plan, direction: Direction) -> Staircase {
  delay = match direction {
    :descending => plan.max_delay
    :ascending => plan.min_delay
  }

  Staircase { plan, delay }
}

pub fn Staircase.is_finished(self) -> Bool { @responses.size >= @plan.pairs }

fn Staircase.stage(self) -> Stage {
  done = @responses.size
  if done < @plan.pairs / 5 { :coarse } else if done < @plan.pairs / 2 { :medium } else { :fine }
}

pub fn Staircase.record(edit self, was_right: Bool) {
  // A right answer shortens the delay and a wrong one lengthens it, unless it's at that limit.
  claim if was_right {
    @delay < old @delay or @delay == old @delay == @plan.min_delay
  }

  claim if not was_right {
    @delay > old @delay or @delay == old @delay == @plan.max_delay
  }

  // The answer is added to the earlier ones, with the delay that it was about.
  claim @responses.size == (old @responses).size + 1 and (old @responses).is_prefix_of(@responses)
  claim @responses.last() is some(last) and last.delay == old @delay and last.was_right == was_right

  response = Response { delay: @delay, stage: @stage(), was_right }
  @responses.push(response)
  @delay = response.unlimited_next_delay().clamp(@plan.min_delay, @plan.max_delay)
}
