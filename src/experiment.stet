// Two interleaved staircases, and the secret of which trial in each pair is delayed. Nothing here
// knows of the clock or the network, so the delays depend on just the plan, the seed and the
// answers.
import random
import ./plan { Delay, Plan }
import ./staircase { Direction, Staircase }

// Seeds are reported in JSON, and many of its readers would round a larger number.
pub const seed_count = 1 << 53
pub type Seed = Int where 0 <= it < seed_count, "must be from 0 to 2^53 - 1"

// A trial's place in its pair.
pub table Position | number: Int {
  first            | 1
  second           | 2
}

pub data Pair { staircase: Direction, delay: Delay, delayed: Position }

// The delay to add in one of the pair's trials.
pub fn Pair.target(self, position: Position) -> Duration {
  // The trial that counts as the right answer is the one that really lags.
  claim (result > 0s) == (position == @delayed)

  if position == @delayed { @delay } else { 0s }
}

pub type Experiment {
  pub readonly plan: Plan,
  pub readonly seed: Seed,
  pub readonly descending: Staircase,
  pub readonly ascending: Staircase,
}
  claim @descending.plan == @plan and @ascending.plan == @plan
  claim @descending.responses.size <= @plan.pairs and @ascending.responses.size <= @plan.pairs

pub fn Experiment.new(plan: Plan, seed: Seed) -> Experiment uses nothing {
  Experiment {
    plan,
    seed,
    descending: Staircase.new(plan, :descending),
    ascending: Staircase.new(plan, :ascending),
  }
}

pub fn Experiment.staircase(self, direction: Direction) -> read Staircase {
  match direction {
    :descending => @descending
    :ascending => @ascending
  }
}

pub fn Experiment.answer_count(self) -> Int {
  @descending.responses.size + @ascending.responses.size
}

pub fn Experiment.is_finished(self) -> Bool {
  @descending.is_finished() and @ascending.is_finished()
}

// The pair to present until it's answered. Each pair has a random stream of its own, so asking for
// it again after a miss uses nothing up.
pub fn Experiment.pair(self) -> Pair uses nothing {
  claim @plan.min_delay <= result.delay <= @plan.max_delay
  claim result.delay == @staircase(result.staircase).delay

  var rng = random.stream(@seed, @answer_count())
  delayed: Position = if rng.below(2) == 0 { :first } else { :second }
  prefers_ascending = rng.below(2) == 0
  is_ascending = @descending.is_finished() or (prefers_ascending and not @ascending.is_finished())
  direction: Direction = if is_ascending { :ascending } else { :descending }
  Pair { staircase: direction, delay: @staircase(direction).delay, delayed }
}

// Returns the experiment as it is once the volunteer has said which trial of `pair()` lagged.
pub fn Experiment.after(take self, choice: Position) -> Experiment uses nothing {
  require not @is_finished()

  claim result.plan == @plan and result.seed == @seed
  claim result.answer_count() == @answer_count() + 1

  // The pair's own staircase moves, down if the choice was the delayed trial and otherwise up.
  claim every direction: Direction {
    before = @staircase(direction)
    now = result.staircase(direction)
    if direction != @pair().staircase {
      now == before
    } else if choice == @pair().delayed {
      now.delay < before.delay or now.delay == before.delay == @plan.min_delay
    } else {
      now.delay > before.delay or now.delay == before.delay == @plan.max_delay
    }
  }

  pair = @pair()
  var next = self
  match pair.staircase {
    :descending => next.descending.record(choice == pair.delayed)
    :ascending => next.ascending.record(choice == pair.delayed)
  }

  next
}
