// One volunteer's session. It presents the experiment's pairs on the schedule, and lets an answer
// through to the experiment only if both trials hit their targets.
part session/checks, session/total

import ./check { Check }
import ./experiment { Experiment, Pair, Position, Seed }
import ./link { Link }
import ./plan { Plan }
import ./schedule { Schedule }
import ./totals { Totals }
import ./trial { Miss, Touch, Trial }

pub type Session {
  pub readonly experiment: Experiment,
  pub readonly schedule: Schedule,
  pub readonly check: Check,  // the latest, which has no pings if there's been none
  first: Trial = Trial.new(0s),
  second: Trial = Trial.new(0s),
  pub readonly last_touch: u32? = none,
  totals: Totals = Totals.new(),
  checked_after: ProofOnly<Int> = proof_only(0),  // how many answers came before the latest check
}
  claim @schedule.plan == @experiment.plan and @schedule.answer_count == @experiment.answer_count()
  claim (@schedule.phase is :done) == @experiment.is_finished()

  // The trials under way, whether new or repeated, are the pair that the experiment is waiting on.
  claim if @schedule.has_pair() {
    @first.target == @experiment.pair().target(:first)
      and @second.target == @experiment.pair().target(:second)
  }

  // One of them has no added delay, and the other's is within the operator's limits.
  claim if @schedule.has_pair() {
    min(@first.target, @second.target) == 0s
      and @experiment.plan.min_delay
        <= max(@first.target, @second.target)
        <= @experiment.plan.max_delay
  }

  // A touch waits to be sent only while the cue is its own trial's. So it's sent after that cue and
  // before the next, and none is left behind.
  claim every position: Position {
    @trial_at(position).unsent().size == 0 or @schedule.phase == :trial(position)
  }

  // It came in time for even the longest delay to be over by then.
  claim every position: Position {
    every touch in @trial_at(position).unsent() { @schedule.is_in_time(touch.arrived_at) }
  }

  // A trial is followed by its rest only if it took a touch, and no touch is judged before it has
  // had its time.
  claim match @schedule.phase {
    :trial(position) | :rest(position) => @gives_time_to(position)
    else => true
  }

  // A trial starts afresh, and the second isn't played if the first was spoiled.
  claim if @schedule.phase is :ready { @first.is_fresh() }
  claim if @schedule.phase is :ready | :trial(:first) | :rest(:first) { @second.is_fresh() }
  claim if @schedule.phase is :trial(:second) | :rest(:second) { not @first.is_spoiled() }

  // The volunteer is only asked about trials that hit their targets.
  claim if @schedule.phase is :asking { @both_hit() }

  // Nothing but an answer about such trials moves a staircase. So timing, losses and repeats have
  // no effect on the sequence of delays.
  claim every method except [trial] {
    @experiment == old @experiment
      or ((old self).both_hit()
        and (old @schedule).phase is :asking
        and any choice: Position { @experiment == (old @experiment).after(choice) })
  }

  // The checks, whose rules are in session/checks.stet. They learn nothing from touches or answers.
  claim @keeps_check_rules()
  claim every method except [trial] { @skips_no_check(old self) }
  claim every method except [trial, begin_check, ping, pong] { @check == old @check }

  // The total, in session/total.stet.
  claim @has_a_total_for_each_answer()
  claim every method except [trial, answer] { @totals == old @totals }

  // A trial gains touches only from the sensor, and loses none.
  claim every method except [trial, touch, begin_pair] {
    @touch_counts() == (old self).touch_counts()
  }

  // Only the sensor gives one a fault, and never a touch's release or its confirmation.
  claim every method except [trial, touch, change_sensor, begin_pair] {
    @first.fault == old @first.fault and @second.fault == old @second.fault
  }

  // A pair is played from its `ready`, which has a new number, and only `advance` ends that. So one
  // that was stopped never goes on, and is never asked about.
  claim every method except [trial] {
    was = old @schedule
    if @schedule.has_pair() and not was.has_pair() {
      @schedule.phase is :ready and @schedule.pair_number == (was.pair_number + 1) % (1 << 32)
    } else {
      @schedule.pair_number == was.pair_number
    }
  }

  claim every method except [trial, advance] {
    if (old @schedule).is_playing() {
      @schedule.phase == (old @schedule).phase and @schedule.since == (old @schedule).since
    }
  }

// `latest` is the trial that's under way or resting. Its touches will have had the longest delay by
// its rest, and any earlier trial's have had that rest too.
spec fn Session.gives_time_to(self, latest: Position) -> Bool {
  opaque

  (plan, since) = (@schedule.plan, @schedule.since)
  is_resting = @schedule.phase is :rest(_)
  trial_end = if is_resting { since } else { since + plan.trial_time + plan.delivery_time() }
  @trial_at(latest).is_awaited_until(trial_end, plan.delivery_time())
    and (not is_resting or @trial_at(latest).touch_count() > 0)
    and (latest == :first
      or (@first.touch_count() > 0
        and @first.is_awaited_until(since, plan.delivery_time() + plan.gap)))
}

pub spec fn Session.both_hit(self) -> Bool { @has_hit(:first) and @has_hit(:second) }

pub spec fn Session.is_fit_to_ask(self) -> Bool { @both_hit() and not @schedule.needs_check }

spec fn Session.has_hit(self, position: Position) -> Bool {
  @trial_at(position).hit_target(@experiment.plan.tolerance, @allowance())
}

// How many touches each trial has taken, whether or not it has sent them yet.
pub spec fn Session.touch_counts(self) -> (Int, Int) {
  (@first.touch_count(), @second.touch_count())
}

pub spec fn Session.spoiled_trials(self) -> (Bool, Bool) {
  (@first.is_spoiled(), @second.is_spoiled())
}

// The sensor's touches have had the same effect on both, whatever their delays.
pub spec fn Session.has_touches_like(self, other: Session) -> Bool {
  @last_touch == other.last_touch
    and @touch_counts() == other.touch_counts()
    and @spoiled_trials() == other.spoiled_trials()
}

pub fn Session.new(plan: Plan, seed: Seed, now: MonotonicTime) -> Session {
  Session {
    experiment: Experiment.new(plan, seed),
    schedule: Schedule.new(plan, now),
    check: Check.new(now),
  }
}

fn Session.trial(self, position: Position) -> edit Trial {
  match position {
    :first => @first
    :second => @second
  }
}

spec fn Session.trial_at(self, position: Position) -> Trial {
  if position == :first { @first } else { @second }
}

// The pair is bound to miss, for a reason that has nothing to do with its delays.
fn Session.is_spoiled(self) -> Bool {
  @schedule.is_playing() and (@schedule.needs_check or @first.is_spoiled() or @second.is_spoiled())
}

// A trial takes each next touch that arrives within the trial time of its cue, until it's full or
// its pair is spoiled.
spec fn Session.takes(self, touch: Touch, position: Position) -> Bool {
  (@last_touch is not some(last) or touch.number == (last + 1) % (1 << 32))
    and not @is_spoiled()
    and @schedule.phase == :trial(position)
    and touch.arrived_at < @schedule.since + @schedule.plan.trial_time
    and not @trial_at(position).is_full()
}

// A new touch spoils the latest trial if it's out of sequence, or one too many. After the highest
// number comes 0.
spec fn Session.is_spoiled_by(self, touch: Touch, position: Position) -> Bool {
  is_resting = @schedule.phase == :rest(position)
  if touch.number == @last_touch or not (is_resting or @schedule.phase == :trial(position)) {
    return false
  }

  if @last_touch is some(last) and touch.number != (last + 1) % (1 << 32) { return true }
  is_wanted = @schedule.is_in_time(touch.arrived_at) and not @is_spoiled()
  is_wanted and not is_resting and @trial_at(position).is_full()
}

// Those two rules decide all that the devices can see of a touch, apart from the touch itself.
pub spec fn Session.is_after_touch(self, earlier: Session, touch: Touch) -> Bool {
  opaque

  (in_first, in_second) = (earlier.takes(touch, :first), earlier.takes(touch, :second))
  @last_touch == touch.number
    and @first.touch_count() == earlier.first.touch_count() + Int(in_first)
    and @second.touch_count() == earlier.second.touch_count() + Int(in_second)
    and @first.is_spoiled() == (earlier.first.is_spoiled() or earlier.is_spoiled_by(touch, :first))
    and @second.is_spoiled()
      == (earlier.second.is_spoiled() or earlier.is_spoiled_by(touch, :second))
}

// Takes a touch from the sensor. One that's outside both trials' time for touches is dropped, and
// so is any in a spoiled pair.
pub fn Session.touch(edit self, take touch: Touch) {
  claim @schedule == old @schedule

  // It notes the number, and takes the touch or spoils the trial just as the rules above say.
  claim @is_after_touch(old self, touch)

  // A copy of the latest touch changes nothing.
  claim if touch.number == old @last_touch { identical(self, old self) }

  // A trial that can still count has left none of them out.
  claim if touch.number != old @last_touch
      and @schedule.phase is :trial(position) | :rest(position)
      and @schedule.is_in_time(touch.arrived_at) {
    latest = @trial_at(position)
    @is_spoiled() or latest.fault == :read_too_late or latest.last_held() == touch
  }

  // A touch was read too late only if it came in time, and was read in its trial's rest.
  claim every position: Position {
    @trial_at(position).fault != :read_too_late
      or (old self).trial_at(position).fault == :read_too_late
      or (@schedule.phase == :rest(position) and @schedule.is_in_time(touch.arrived_at))
  }

  // A trial holds the touch if it takes it, and otherwise keeps just those that it had.
  claim every position: Position {
    was = (old self).trial_at(position).unsent()
    @trial_at(position).unsent()
      == if (old self).takes(touch, position) { was + [touch] } else { was }
  }

  if touch.number == @last_touch { return }
  is_in_sequence = @last_touch is not some(last) or touch.number == last +% 1
  @last_touch = touch.number

  (:trial(position) | :rest(position)) = @schedule.phase else return
  if not is_in_sequence { @trial(position).note(:out_of_sequence) }

  if @is_spoiled() or not @schedule.is_in_time(touch.arrived_at) { return }

  // A touch that waited in the socket until its trial was over can no longer be delivered.
  if @schedule.phase is :rest(_) { return @trial(position).note(:read_too_late) }
  @trial(position).hold(touch)
}

// A new sensor has numbers of its own, which can't show whether the old one's last touches were
// lost. So it spoils any pair that has begun its trials.
pub fn Session.change_sensor(edit self) {
  claim @schedule == old @schedule and @experiment == old @experiment
  claim if @schedule.phase is :trial(_) | :rest(_) { not @both_hit() }
  claim every position: Position {
    fault = @trial_at(position).fault
    fault == (old self).trial_at(position).fault or fault == :out_of_sequence
  }

  @last_touch = none
  (:trial(position) | :rest(position)) = @schedule.phase else return
  @trial(position).note(:out_of_sequence)
}

pub spec fn Session.due(self, now: MonotonicTime) -> [List<u8>] {
  @first.due(now) + @second.due(now)
}

// Returns the next touch to send to the feedback device, if one is due.
pub fn Session.release(edit self, now: MonotonicTime) -> List<u8>? {
  claim @schedule == old @schedule and @both_hit() == (old self).both_hit()
  claim @last_touch == old @last_touch
  claim match result {
    some(bytes) => (old self).due(now) == [bytes] + @due(now)
    none => (old self).due(now).size == 0 and @due(now).size == 0
  }

  @first.release(now) else @second.release(now)
}

// Takes the feedback device's word that it got a touch, if that came before the trial's rest ended.
pub fn Session.confirm(edit self, number: u32, arrived_at: MonotonicTime) {
  claim @schedule == old @schedule

  (:trial(position) | :rest(position)) = @schedule.phase else return
  if @schedule.phase is :rest(_) and @schedule.is_due(arrived_at) { return }
  @trial(position).confirm(number, arrived_at)
}

// When `release`, `ping` or `advance` next has something to do.
pub fn Session.next_event(self) -> MonotonicTime? {
  [@first.next_release(), @second.next_release(), @next_ping(), @stop_time(), @schedule.deadline()]
    .filter_map(t => t)
    .min()
}

// When the pair is to be stopped, as things stand. The devices see a stop, so this must never
// depend on a trial's delay or on a confirmation. Nor may it follow a touch by a fixed time, which
// would tell the feedback device when that touch was made.
pub fn Session.stop_time(self) -> MonotonicTime? {
  :trial(position) = @schedule.phase else return if @is_spoiled() { @schedule.since } else { none }
  is_touched = @trial(position).touch_count() > 0
  if @is_spoiled() {
    return if is_touched { @schedule.deadline() } else { @schedule.since }
  }

  if is_touched { none } else { @schedule.since + @schedule.plan.trial_time }
}

pub fn Session.is_stop_due(self, now: MonotonicTime) -> Bool {
  @stop_time() is some(time) and now >= time
}

pub data MissedTrial { pair_number: u32, position: Position, miss: Miss }

// A pair that's stopped is reported for what stopped it, and any other for its first touch to miss.
fn Session.missed_trial(self) -> MissedTrial? {
  pair_number = @schedule.pair_number

  // No pair begins while a check is due, so a link has changed since this one began.
  if @schedule.needs_check {
    return MissedTrial { pair_number, position: :first, miss: :unchecked }
  }

  (:trial(latest) | :rest(latest)) = @schedule.phase else return none
  (tolerance, allowance) = (@schedule.plan.tolerance, @allowance())
  if @stop_time() is none and @first.miss(tolerance, allowance) is some(miss) {
    return MissedTrial { pair_number, position: :first, miss }
  }

  MissedTrial { pair_number, position: latest, miss: try @trial(latest).miss(tolerance, allowance) }
}

// Whether the pair is to end now with no question.
pub spec fn Session.has_pair_missed(self, now: MonotonicTime) -> Bool {
  @is_stop_due(now) or (@schedule.is_pair_over(now) and not @is_fit_to_ask())
}

// All that the schedule learns is whether a pair has missed, and whether a check has failed.
pub spec fn Session.schedule_at(self, now: MonotonicTime) -> Schedule {
  check_failed = @check.passed(@schedule.plan) is none
  @schedule.advanced(now, @has_pair_missed(now), check_failed)
}

// The only reasons to cut a pair short: a check is due, the sensor spoiled a trial, or a trial's
// time is up with no touch. This doesn't use `stop_time`, so that a slip there can't change both.
spec fn Session.has_cause_to_stop(self, now: MonotonicTime) -> Bool {
  is_untouched = @schedule.phase is :trial(position) and @trial_at(position).touch_count() == 0
  @schedule.needs_check
    or @first.is_spoiled()
    or @second.is_spoiled()
    or (is_untouched and now >= @schedule.since + @schedule.plan.trial_time)
}

// The end of a check, or of a pair that has to be repeated.
pub type Outcome = checked | missed(MissedTrial)

// Stops the pair if that's due, or else ends the phase if its time is up. Returns anything that the
// operator should be told.
pub fn Session.advance(edit self, now: MonotonicTime) -> Outcome? {
  // The touches that are due have been released.
  proved require @due(now).size == 0

  claim @schedule == (old self).schedule_at(now)

  // With no cause to stop, a pair goes on just as its times say, and is asked about if it hit.
  claim if (old @schedule).is_playing()
      and not (old self).has_cause_to_stop(now)
      and (not (old @schedule).is_pair_over(now) or (old self).both_hit()) {
    @schedule == (old @schedule).advanced(now, pair_missed: false, check_failed: false)
  }

  // A trial that has taken a touch keeps its cue for the full time, whatever has gone wrong.
  claim if (old @schedule).phase is :trial(position)
      and (old self).trial_at(position).touch_count() > 0
      and not (old @schedule).is_due(now) {
    @schedule == old @schedule
  }

  // A miss is returned just when a pair ends with no question, and has that pair's number.
  claim (result is some(:missed(_))) == ((old @schedule).is_playing() and not @schedule.has_pair())
  claim if result is some(:missed(trial)) { trial.pair_number == @schedule.pair_number }

  // No stop is left overdue, which would keep the relay from sleeping.
  claim if (old self).is_stop_due(now) { @stop_time() is none }

  if (@is_stop_due(now) or @schedule.is_pair_over(now)) and @missed_trial() is some(trial) {
    @schedule = @schedule.after_miss(now)
    return :missed(trial)
  }

  if not @schedule.is_due(now) { return none }
  if @schedule.phase is :checking {
    has_failed = @check.passed(@schedule.plan) is none
    @schedule = if has_failed {
      @schedule.after_failed_check(now)
    } else {
      @schedule.next_phase(now)
    }

    return :checked
  }

  @schedule = @schedule.next_phase(now)
  none
}

// Begins the pair that the experiment is waiting on, unless a check is due, something else is under
// way or it's all done.
pub fn Session.begin_pair(edit self, now: MonotonicTime) {
  spec begins = (old @schedule).phase is :waiting and not (old @schedule).needs_check
  claim @schedule == if begins { (old @schedule).next_pair(now) } else { old @schedule }
  claim @touch_counts() == if begins { (0, 0) } else { (old self).touch_counts() }

  if @schedule.phase is not :waiting or @schedule.needs_check { return }
  pair = @experiment.pair()
  @first = Trial.new(pair.target(:first))
  @second = Trial.new(pair.target(:second))
  @schedule = @schedule.next_pair(now)
}

// Returns the pair that was answered, or none if the session isn't asking about that number.
pub fn Session.answer(edit self, pair_number: u32, choice: Position, now: MonotonicTime) -> Pair? {
  // An answer counts just if it's to the open question, and the schedule doesn't learn the choice.
  claim if (old @schedule).phase is :asking and pair_number == (old @schedule).pair_number {
    result == (old @experiment).pair()
      and @experiment == (old @experiment).after(choice)
      and @schedule == (old @schedule).answered(now)
  } else {
    result is none and identical(self, old self)
  }

  // Its total is its own delay, plus half of the two medians that it was judged by.
  claim if result is some(pair) and @check.passed(@schedule.plan) is some(medians) {
    @totals.follows(
      old @totals,
      pair.staircase,
      pair.delay + (medians.sensor + medians.feedback) / 2,
    )
  }

  // It can't count twice.
  claim not @schedule.is_asking(pair_number)

  if not @schedule.is_asking(pair_number) { return none }
  pair = @experiment.pair()
  if @link_lag() is some(lag) { @totals.record(pair, lag) }
  @experiment = @experiment.after(choice)
  @schedule = @schedule.answered(now)
  pair
}
