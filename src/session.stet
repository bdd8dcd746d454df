// One volunteer's session. It presents the experiment's pairs on the schedule, and lets an answer
// through to the experiment only if both trials hit their targets. This file takes a pair from its
// start to its answer, and each other subject has a part, with the rules that are claimed of it.
part session/checks, session/stops, session/total, session/trials

import ./check { Check }
import ./experiment { Experiment, Pair, Position, Seed }
import ./link { Link }
import ./plan { Plan }
import ./schedule { Schedule }
import ./totals { Totals }
import ./trial { Miss, Touch, Trial }

pub type Session {
  pub readonly experiment: Experiment,
  pub readonly schedule: Schedule,
  pub readonly check: Check,  // the latest, which has no pings if there's been none
  first: Trial = Trial.new(0s),
  second: Trial = Trial.new(0s),
  pub readonly last_touch: u32? = none,
  totals: Totals = Totals.new(),
  checked_after: ProofOnly<Int> = proof_only(0),  // how many answers came before the latest check
}
  claim @schedule.plan == @experiment.plan and @schedule.answer_count == @experiment.answer_count()
  claim (@schedule.phase is :done) == @experiment.is_finished()

  // Nothing but an answer about trials that hit moves a staircase. So timing, losses and repeats
  // have no effect on the sequence of delays.
  //
  // Each claim on every method has to leave out `trial`, which only lends one of the two trials.
  claim every method except [trial] {
    @experiment == old @experiment
      or ((old self).both_hit()
        and (old @schedule).phase is :asking
        and any choice: Position { @experiment == (old @experiment).after(choice) })
  }

  // The trials, in session/trials.stet. Only the sensor gives one a touch or a fault, and never a
  // touch's release or its confirmation.
  claim @keeps_trial_rules()
  claim every method except [trial, touch, begin_pair] {
    @touch_counts() == (old self).touch_counts()
  }

  claim every method except [trial, touch, change_sensor, begin_pair] {
    @first.fault == old @first.fault and @second.fault == old @second.fault
  }

  // The checks, in session/checks.stet. They learn nothing from touches or answers.
  claim @keeps_check_rules()
  claim every method except [trial] { @skips_no_check(old self) }
  claim every method except [trial, begin_check, ping, pong] { @check == old @check }

  // The total, in session/total.stet.
  claim @has_a_total_for_each_answer()
  claim every method except [trial, answer] { @totals == old @totals }

  // The stops, in session/stops.stet. Only `advance` ends a phase of a pair that's being played.
  claim every method except [trial] { @resumes_no_pair(old self) }
  claim every method except [trial, advance] {
    if (old @schedule).is_playing() {
      @schedule.phase == (old @schedule).phase and @schedule.since == (old @schedule).since
    }
  }

pub fn Session.new(plan: Plan, seed: Seed, now: MonotonicTime) -> Session {
  Session {
    experiment: Experiment.new(plan, seed),
    schedule: Schedule.new(plan, now),
    check: Check.new(now),
  }
}

// Begins the pair that the experiment is waiting on, unless a check is due, something else is under
// way or it's all done.
pub fn Session.begin_pair(edit self, now: MonotonicTime) {
  spec begins = (old @schedule).phase is :waiting and not (old @schedule).needs_check
  claim @schedule == if begins { (old @schedule).next_pair(now) } else { old @schedule }
  claim @touch_counts() == if begins { (0, 0) } else { (old self).touch_counts() }

  if @schedule.phase is not :waiting or @schedule.needs_check { return }
  pair = @experiment.pair()
  @first = Trial.new(pair.target(:first))
  @second = Trial.new(pair.target(:second))
  @schedule = @schedule.next_pair(now)
}

// When `release`, `ping` or `advance` next has something to do.
pub fn Session.next_event(self) -> MonotonicTime? {
  [@first.next_release(), @second.next_release(), @next_ping(), @stop_time(), @schedule.deadline()]
    .filter_map(t => t)
    .min()
}

// All that the schedule learns is whether a pair has missed, and whether a check has failed.
pub spec fn Session.schedule_at(self, now: MonotonicTime) -> Schedule {
  check_failed = @check.passed(@schedule.plan) is none
  @schedule.advanced(now, @has_pair_missed(now), check_failed)
}

// The end of a check, or of a pair that has to be repeated.
pub type Outcome = checked | missed(MissedTrial)

// Stops the pair if that's due, or else ends the phase if its time is up. Returns anything that the
// operator should be told.
pub fn Session.advance(edit self, now: MonotonicTime) -> Outcome? {
  // The touches that are due have been released.
  proved require @due(now).size == 0

  claim @schedule == (old self).schedule_at(now)

  // With no cause to stop, a pair goes on just as its times say, and is asked about if it hit.
  claim if (old @schedule).is_playing()
      and not (old self).has_cause_to_stop(now)
      and (not (old @schedule).is_pair_over(now) or (old self).both_hit()) {
    @schedule == (old @schedule).advanced(now, pair_missed: false, check_failed: false)
  }

  // A trial that has taken a touch keeps its cue for the full time, whatever has gone wrong.
  claim if (old @schedule).phase is :trial(position)
      and (old self).trial_at(position).touch_count() > 0
      and not (old @schedule).is_due(now) {
    @schedule == old @schedule
  }

  // A miss is returned just when a pair ends with no question, and has that pair's number.
  claim (result is some(:missed(_))) == ((old @schedule).is_playing() and not @schedule.has_pair())
  claim if result is some(:missed(trial)) { trial.pair_number == @schedule.pair_number }

  // No stop is left overdue, which would keep the relay from sleeping.
  claim if (old self).is_stop_due(now) { @stop_time() is none }

  if (@is_stop_due(now) or @schedule.is_pair_over(now)) and @missed_trial() is some(trial) {
    @schedule = @schedule.after_miss(now)
    return :missed(trial)
  }

  if not @schedule.is_due(now) { return none }
  if @schedule.phase is :checking {
    has_failed = @check.passed(@schedule.plan) is none
    @schedule = if has_failed {
      @schedule.after_failed_check(now)
    } else {
      @schedule.next_phase(now)
    }

    return :checked
  }

  @schedule = @schedule.next_phase(now)
  none
}

// Returns the pair that was answered, or none if the session isn't asking about that number.
pub fn Session.answer(edit self, pair_number: u32, choice: Position, now: MonotonicTime) -> Pair? {
  // An answer counts just if it's to the open question, and the schedule doesn't learn the choice.
  claim if (old @schedule).phase is :asking and pair_number == (old @schedule).pair_number {
    result == (old @experiment).pair()
      and @experiment == (old @experiment).after(choice)
      and @schedule == (old @schedule).answered(now)
  } else {
    result is none and identical(self, old self)
  }

  // Its total is its own delay, plus half of the two medians that it was judged by.
  claim if result is some(pair) and @check.passed(@schedule.plan) is some(medians) {
    @totals.follows(
      old @totals,
      pair.staircase,
      pair.delay + (medians.sensor + medians.feedback) / 2,
    )
  }

  // It can't count twice.
  claim not @schedule.is_asking(pair_number)

  if not @schedule.is_asking(pair_number) { return none }
  pair = @experiment.pair()
  if @link_lag() is some(lag) { @totals.record(pair, lag) }
  @experiment = @experiment.after(choice)
  @schedule = @schedule.answered(now)
  pair
}
