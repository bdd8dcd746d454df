// The checks of a session's links, and the window that the latest one gives each touch.
part of session

// Session claims that these always hold.
spec fn Session.keeps_check_rules(self) -> Bool {
  (plan, passed) = (@schedule.plan, @check.passed(@schedule.plan))

  // Without --max-link there's never a check. With it, every pair follows one that passed.
  is_optional = plan.checks_links() or (not @schedule.needs_check and @link_lag() is none)
  has_cause = if @schedule.phase is :checking | :poor { @schedule.needs_check }
  has_passed = if plan.checks_links() and (@schedule.has_pair() or not @schedule.needs_check) {
    passed is not none
  }

  // The question is about touches that were all in that check's window.
  asks_within_window = if @schedule.phase is :asking and passed is some(medians) {
    start = max(medians.feedback - plan.tolerance / 2, 0s)
    @first.hit_target(plan.tolerance, start) and @second.hit_target(plan.tolerance, start)
  }

  // No pair relies on a check from before the latest tenth answer. So no change in a link goes
  // unseen for more than ten answers.
  is_recent = if @schedule.relies_on_check() and @schedule.phase is not :done {
    @schedule.answer_count - @checked_after <= @schedule.answer_count % 10
  }

  is_optional and has_cause and has_passed and asks_within_window and is_recent
}

// Session claims this of each of its methods.
spec fn Session.skips_no_check(self, earlier: Session) -> Bool {
  was = earlier.schedule

  // A pair is judged and answered under the check that it began with.
  pair_keeps_check = not was.has_pair() or @check == earlier.check

  // A check that's due stays due until one passes. Meanwhile no pair begins, and none is asked
  // about.
  stays_due = if was.needs_check {
    (@schedule.needs_check or was.phase is :checking)
      and (@schedule.phase is not :ready | :asking or @schedule.phase == was.phase)
  }

  pair_keeps_check and stays_due
}

// A new device has the sensor's or the feedback seat, so the latest check says nothing of its link.
pub fn Session.change_link(edit self) { @schedule = @schedule.with_new_link() }

// It differs from `earlier` by just that.
pub spec fn Session.is_relinked(self, earlier: Session) -> Bool {
  identical(self, Session { ..earlier, schedule: earlier.schedule.with_new_link() })
}

// Begins a check, if one is due and nothing else is under way. Returns whether it did.
pub fn Session.begin_check(edit self, now: MonotonicTime) -> Bool {
  if @schedule.phase is not :waiting or not @schedule.needs_check { return false }
  @check = @check.next(now)
  @checked_after = proof_only(@schedule.answer_count)
  @schedule = @schedule.next_check(now)
  true
}

pub fn Session.next_ping(self) -> MonotonicTime? {
  if @schedule.phase is :checking { @check.next_ping() } else { none }
}

// Returns the number of the next ping to send to both devices, if one is due.
pub fn Session.ping(edit self, now: MonotonicTime) -> u32? {
  if @schedule.phase is :checking { @check.ping(now) } else { none }
}

// Takes a device's reply to a ping, if it arrived before the check's time was up.
pub fn Session.pong(edit self, link: Link, number: u32, arrived_at: MonotonicTime) {
  claim identical(self, old self) or arrived_at < @schedule.since + 1s + @schedule.plan.gap

  if @schedule.phase is :checking and not @schedule.is_due(arrived_at) {
    @check.pong(link, number, arrived_at)
  }
}

// Where the feedback link's window starts, which is at zero if the links aren't checked.
fn Session.allowance(self) -> Duration {
  claim 0s <= result < @schedule.plan.gap

  medians = @check.passed(@schedule.plan) else return 0s
  link.allowance(medians.feedback, @schedule.plan.tolerance)
}

// Whatever its delay, a touch that's in the window is confirmed before its trial's rest is over.
// Otherwise a slow link would make just the delayed trial miss.
pub proof fn the_window_ends_within_the_rest(session: Session) {
  spec plan = session.schedule.plan
  claim plan.max_delay + session.allowance() + plan.tolerance <= plan.delivery_time() + plan.gap
}

// So no pair misses for want of a confirmation that could still have been on target, unless the
// clock has run out.
pub proof fn each_window_is_over_when_a_pair_is_judged(session: Session, now: MonotonicTime) {
  require session.schedule.is_pair_over(now), now < MonotonicTime.distant_future()

  claim every position: Position {
    played = session.trial_at(position)
    window_end = played.target + session.allowance() + session.schedule.plan.tolerance
    played.is_awaited_until(now, window_end + 1us)
  }
}
