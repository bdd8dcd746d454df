// The two trials of a session's pair: which touches they take, and when those are passed on.
part of session

// Session claims that these always hold.
spec fn Session.keeps_trial_rules(self) -> Bool {
  (plan, phase) = (@experiment.plan, @schedule.phase)

  // The trials under way, whether new or repeated, are the pair that the experiment is waiting on.
  // One of them has no added delay, and the other's is within the operator's limits.
  is_awaited_pair = if @schedule.has_pair() {
    @first.target == @experiment.pair().target(:first)
      and @second.target == @experiment.pair().target(:second)
      and min(@first.target, @second.target) == 0s
      and plan.min_delay <= max(@first.target, @second.target) <= plan.max_delay
  }

  // A touch waits to be sent only while the cue is its own trial's. So it's sent after that cue and
  // before the next, and none is left behind.
  waits_in_its_trial = every position: Position {
    @trial_at(position).unsent().size == 0 or phase == :trial(position)
  }

  // It came in time for even the longest delay to be over by then.
  came_in_time = every position: Position {
    every touch in @trial_at(position).unsent() { @schedule.is_in_time(touch.arrived_at) }
  }

  // A trial is followed by its rest only if it took a touch, and no touch is judged before it has
  // had its time.
  gives_time = match phase {
    :trial(position) | :rest(position) => @gives_time_to(position)
    else => true
  }

  // A trial starts afresh, and the second isn't played if the first was spoiled.
  starts_afresh = match phase {
    :ready => @first.is_fresh() and @second.is_fresh()
    :trial(:first) | :rest(:first) => @second.is_fresh()
    :trial(:second) | :rest(:second) => not @first.is_spoiled()
    else => true
  }

  // The volunteer is only asked about trials that hit their targets.
  asks_of_hits = if phase is :asking { @both_hit() }

  is_awaited_pair
    and waits_in_its_trial
    and came_in_time
    and gives_time
    and starts_afresh
    and asks_of_hits
}

// `latest` is the trial that's under way or resting. Its touches will have had the longest delay by
// its rest, and any earlier trial's have had that rest too.
spec fn Session.gives_time_to(self, latest: Position) -> Bool {
  opaque

  (plan, since) = (@schedule.plan, @schedule.since)
  is_resting = @schedule.phase is :rest(_)
  trial_end = if is_resting { since } else { since + plan.trial_time + plan.delivery_time() }
  @trial_at(latest).is_awaited_until(trial_end, plan.delivery_time())
    and (not is_resting or @trial_at(latest).touch_count() > 0)
    and (latest == :first
      or (@first.touch_count() > 0
        and @first.is_awaited_until(since, plan.delivery_time() + plan.gap)))
}

fn Session.trial(self, position: Position) -> edit Trial {
  match position {
    :first => @first
    :second => @second
  }
}

spec fn Session.trial_at(self, position: Position) -> Trial {
  if position == :first { @first } else { @second }
}

pub spec fn Session.both_hit(self) -> Bool { @has_hit(:first) and @has_hit(:second) }

spec fn Session.has_hit(self, position: Position) -> Bool {
  @trial_at(position).hit_target(@experiment.plan.tolerance, @allowance())
}

// How many touches each trial has taken, whether or not it has sent them yet.
pub spec fn Session.touch_counts(self) -> (Int, Int) {
  (@first.touch_count(), @second.touch_count())
}

pub spec fn Session.spoiled_trials(self) -> (Bool, Bool) {
  (@first.is_spoiled(), @second.is_spoiled())
}

// The sensor's touches have had the same effect on both, whatever their delays.
pub spec fn Session.has_touches_like(self, other: Session) -> Bool {
  @last_touch == other.last_touch
    and @touch_counts() == other.touch_counts()
    and @spoiled_trials() == other.spoiled_trials()
}

// A trial takes each next touch that arrives within the trial time of its cue, until it's full or
// its pair is spoiled.
spec fn Session.takes(self, touch: Touch, position: Position) -> Bool {
  (@last_touch is not some(last) or touch.number == (last + 1) % (1 << 32))
    and not @is_spoiled()
    and @schedule.phase == :trial(position)
    and touch.arrived_at < @schedule.since + @schedule.plan.trial_time
    and not @trial_at(position).is_full()
}

// A new touch spoils the latest trial if it's out of sequence, or one too many. After the highest
// number comes 0.
spec fn Session.is_spoiled_by(self, touch: Touch, position: Position) -> Bool {
  is_resting = @schedule.phase == :rest(position)
  if touch.number == @last_touch or not (is_resting or @schedule.phase == :trial(position)) {
    return false
  }

  if @last_touch is some(last) and touch.number != (last + 1) % (1 << 32) { return true }
  is_wanted = @schedule.is_in_time(touch.arrived_at) and not @is_spoiled()
  is_wanted and not is_resting and @trial_at(position).is_full()
}

// Those two rules decide all that the devices can see of a touch, apart from the touch itself.
pub spec fn Session.is_after_touch(self, earlier: Session, touch: Touch) -> Bool {
  opaque

  (in_first, in_second) = (earlier.takes(touch, :first), earlier.takes(touch, :second))
  @last_touch == touch.number
    and @first.touch_count() == earlier.first.touch_count() + Int(in_first)
    and @second.touch_count() == earlier.second.touch_count() + Int(in_second)
    and @first.is_spoiled() == (earlier.first.is_spoiled() or earlier.is_spoiled_by(touch, :first))
    and @second.is_spoiled()
      == (earlier.second.is_spoiled() or earlier.is_spoiled_by(touch, :second))
}

// Takes a touch from the sensor. One that's outside both trials' time for touches is dropped, and
// so is any in a spoiled pair.
pub fn Session.touch(edit self, take touch: Touch) {
  claim @schedule == old @schedule

  // It notes the number, and takes the touch or spoils the trial just as the rules above say.
  claim @is_after_touch(old self, touch)

  // A copy of the latest touch changes nothing.
  claim if touch.number == old @last_touch { identical(self, old self) }

  // A trial that can still count has left none of them out.
  claim if touch.number != old @last_touch
      and @schedule.phase is :trial(position) | :rest(position)
      and @schedule.is_in_time(touch.arrived_at) {
    latest = @trial_at(position)
    @is_spoiled() or latest.fault == :read_too_late or latest.last_held() == touch
  }

  // A touch was read too late only if it came in time, and was read in its trial's rest.
  claim every position: Position {
    @trial_at(position).fault != :read_too_late
      or (old self).trial_at(position).fault == :read_too_late
      or (@schedule.phase == :rest(position) and @schedule.is_in_time(touch.arrived_at))
  }

  // A trial holds the touch if it takes it, and otherwise keeps just those that it had.
  claim every position: Position {
    was = (old self).trial_at(position).unsent()
    @trial_at(position).unsent()
      == if (old self).takes(touch, position) { was + [touch] } else { was }
  }

  if touch.number == @last_touch { return }
  is_in_sequence = @last_touch is not some(last) or touch.number == last +% 1
  @last_touch = touch.number

  (:trial(position) | :rest(position)) = @schedule.phase else return
  if not is_in_sequence { @trial(position).note(:out_of_sequence) }

  if @is_spoiled() or not @schedule.is_in_time(touch.arrived_at) { return }

  // A touch that waited in the socket until its trial was over can no longer be delivered.
  if @schedule.phase is :rest(_) { return @trial(position).note(:read_too_late) }
  @trial(position).hold(touch)
}

// A new sensor has numbers of its own, which can't show whether the old one's last touches were
// lost. So it spoils any pair that has begun its trials.
pub fn Session.change_sensor(edit self) {
  claim @schedule == old @schedule and @experiment == old @experiment
  claim if @schedule.phase is :trial(_) | :rest(_) { not @both_hit() }
  claim every position: Position {
    fault = @trial_at(position).fault
    fault == (old self).trial_at(position).fault or fault == :out_of_sequence
  }

  @last_touch = none
  (:trial(position) | :rest(position)) = @schedule.phase else return
  @trial(position).note(:out_of_sequence)
}

pub spec fn Session.due(self, now: MonotonicTime) -> [List<u8>] {
  @first.due(now) + @second.due(now)
}

// Returns the next touch to send to the feedback device, if one is due.
pub fn Session.release(edit self, now: MonotonicTime) -> List<u8>? {
  claim @schedule == old @schedule and @both_hit() == (old self).both_hit()
  claim @last_touch == old @last_touch
  claim match result {
    some(bytes) => (old self).due(now) == [bytes] + @due(now)
    none => (old self).due(now).size == 0 and @due(now).size == 0
  }

  @first.release(now) else @second.release(now)
}

// Takes the feedback device's word that it got a touch, if that came before the trial's rest ended.
pub fn Session.confirm(edit self, number: u32, arrived_at: MonotonicTime) {
  claim @schedule == old @schedule

  (:trial(position) | :rest(position)) = @schedule.phase else return
  if @schedule.phase is :rest(_) and @schedule.is_due(arrived_at) { return }
  @trial(position).confirm(number, arrived_at)
}
