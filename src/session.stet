// One volunteer's session. It presents the experiment's pairs on the schedule, and lets an answer
// through to the experiment only if both trials hit their targets.
import ./experiment { Experiment, Pair, Position, Seed }
import ./plan { Plan }
import ./schedule { Schedule }
import ./trial { Miss, Touch, Trial }

pub type Session {
  pub readonly experiment: Experiment,
  pub readonly schedule: Schedule,
  first: Trial = Trial.new(0s),
  second: Trial = Trial.new(0s),
  last_touch: u32? = none,
}

pub fn Session.new(plan: Plan, seed: Seed, now: MonotonicTime) -> Session {
  Session { experiment: Experiment.new(plan, seed), schedule: Schedule.new(plan, now) }
}

fn Session.trial(self, position: Position) -> edit Trial {
  match position {
    :first => @first
    :second => @second
  }
}

// Takes a touch from the sensor. One that's outside both trials is dropped.
pub fn Session.touch(edit self, take touch: Touch) {
  if touch.number == @last_touch { return }
  is_in_sequence = @last_touch is not some(last) or touch.number == last +% 1
  @last_touch = touch.number

  (:trial(position) | :rest(position)) = @schedule.phase else return
  if not is_in_sequence { @trial(position).spoil(:out_of_sequence) }

  // A touch that waited in the socket until its trial was over still belongs to that trial.
  if @schedule.phase is :trial(_) or touch.arrived_at < @schedule.since {
    @trial(position).hold(touch)
  }
}

// Returns the next touch to send to the feedback device, if one is due.
pub fn Session.release(edit self, now: MonotonicTime) -> List<u8>? {
  @first.release(now) else @second.release(now)
}

// Takes the feedback device's word that it got a touch.
pub fn Session.confirm(edit self, number: u32, arrived_at: MonotonicTime) {
  (:trial(position) | :rest(position)) = @schedule.phase else return
  @trial(position).confirm(number, arrived_at)
}

// When `release` or `advance` next has something to do.
pub fn Session.next_event(self) -> MonotonicTime? {
  [@first.next_release(), @second.next_release(), @schedule.deadline()].filter_map(t => t).min()
}

pub data MissedTrial { pair_number: Int, position: Position, miss: Miss }

fn Session.missed_trial(self) -> MissedTrial? {
  pair_number = @schedule.pair_number
  tolerance = @experiment.plan.tolerance
  if @first.miss(tolerance) is some(miss) {
    return MissedTrial { pair_number, position: :first, miss }
  }

  MissedTrial { pair_number, position: :second, miss: try @second.miss(tolerance) }
}

// Ends the phase if its time is up. If that ends a pair that has to be repeated, it returns why.
pub fn Session.advance(edit self, now: MonotonicTime) -> MissedTrial? {
  if not @schedule.is_due(now) { return none }
  missed = if @schedule.phase is :rest(:second) { @missed_trial() } else { none }
  @schedule = @schedule.next_phase(now, has_missed: missed is not none)
  missed
}

// Begins the pair that the experiment is waiting on, unless one is under way or it's all done.
pub fn Session.begin_pair(edit self, now: MonotonicTime) {
  if @schedule.phase is not :waiting { return }
  pair = @experiment.pair()
  @first = Trial.new(pair.target(:first))
  @second = Trial.new(pair.target(:second))
  @schedule = @schedule.next_pair(now)
}

// Returns the pair that was answered, or none if the session isn't asking about that number.
pub fn Session.answer(edit self, pair_number: Int, choice: Position, now: MonotonicTime) -> Pair? {
  if not @schedule.is_asking(pair_number) { return none }
  pair = @experiment.pair()
  @experiment = @experiment.after(choice)
  @schedule = @schedule.answered(now)
  pair
}
