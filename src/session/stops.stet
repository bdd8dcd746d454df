// When a pair ends with no question, and what it's reported for.
part of session

// Session claims this of each of its methods. A pair is played from its `ready`, which has a new
// number. So one that was stopped never goes on, and is never asked about.
spec fn Session.resumes_no_pair(self, earlier: Session) -> Bool {
  was = earlier.schedule
  if @schedule.has_pair() and not was.has_pair() {
    @schedule.phase is :ready and @schedule.pair_number == (was.pair_number + 1) % (1 << 32)
  } else {
    @schedule.pair_number == was.pair_number
  }
}

// The only reasons to cut a pair short: a check is due, the sensor spoiled a trial, or a trial's
// time is up with no touch. This doesn't use `stop_time`, so that a slip there can't change both.
spec fn Session.has_cause_to_stop(self, now: MonotonicTime) -> Bool {
  is_untouched = @schedule.phase is :trial(position) and @trial_at(position).touch_count() == 0
  @schedule.needs_check
    or @first.is_spoiled()
    or @second.is_spoiled()
    or (is_untouched and now >= @schedule.since + @schedule.plan.trial_time)
}

// The pair is bound to miss, for a reason that has nothing to do with its delays.
fn Session.is_spoiled(self) -> Bool {
  @schedule.is_playing() and (@schedule.needs_check or @first.is_spoiled() or @second.is_spoiled())
}

// When the pair is to be stopped, as things stand. The devices see a stop, so this must never
// depend on a trial's delay or on a confirmation. Nor may it follow a touch by a fixed time, which
// would tell the feedback device when that touch was made.
pub fn Session.stop_time(self) -> MonotonicTime? {
  :trial(position) = @schedule.phase else return if @is_spoiled() { @schedule.since } else { none }
  is_touched = @trial(position).touch_count() > 0
  if @is_spoiled() {
    return if is_touched { @schedule.deadline() } else { @schedule.since }
  }

  if is_touched { none } else { @schedule.since + @schedule.plan.trial_time }
}

pub fn Session.is_stop_due(self, now: MonotonicTime) -> Bool {
  @stop_time() is some(time) and now >= time
}

pub data MissedTrial { pair_number: u32, position: Position, miss: Miss }

// A pair that's stopped is reported for what stopped it, and any other for its first touch to miss.
fn Session.missed_trial(self) -> MissedTrial? {
  pair_number = @schedule.pair_number

  // No pair begins while a check is due, so a link has changed since this one began.
  if @schedule.needs_check {
    return MissedTrial { pair_number, position: :first, miss: :unchecked }
  }

  (:trial(latest) | :rest(latest)) = @schedule.phase else return none
  (tolerance, allowance) = (@schedule.plan.tolerance, @allowance())
  if @stop_time() is none and @first.miss(tolerance, allowance) is some(miss) {
    return MissedTrial { pair_number, position: :first, miss }
  }

  MissedTrial { pair_number, position: latest, miss: try @trial(latest).miss(tolerance, allowance) }
}

pub spec fn Session.is_fit_to_ask(self) -> Bool { @both_hit() and not @schedule.needs_check }

// Whether the pair is to end now with no question.
pub spec fn Session.has_pair_missed(self, now: MonotonicTime) -> Bool {
  @is_stop_due(now) or (@schedule.is_pair_over(now) and not @is_fit_to_ask())
}
