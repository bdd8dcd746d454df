// What the volunteer is told to do, and when. This is all of a session that the devices can see,
// apart from the touches themselves. It must never be given a delay, the seed or the volunteer's
// choice, and then its cues can't give any of them away.
import ./experiment { Position }
import ./plan { Plan }

const ping_time = 1s  // A check then lasts a further rest, for the last replies.
const poor_time = 5s
const misses_before_check = 3
const answers_between_checks = 10  // A sensor's link can slow down without causing any miss.

pub type Phase =
  | waiting          // for a device that's missing
  | checking         // the links
  | poor             // after a check that failed
  | ready            // a pair is about to begin
  | trial(Position)  // it takes touches, and then delivers the last of them
  | rest(Position)   // after that trial
  | asking
  | done

pub type Schedule {
  pub readonly plan: Plan,
  pub readonly phase: Phase = :waiting,
  pub readonly since: MonotonicTime,
  pub readonly pair_number: u32 = 0,  // A repeat gets a new one. Like a touch's number, it wraps.
  pub readonly answer_count: Size = 0,
  pub readonly needs_check: Bool,          // No pair begins until a check has passed.
  pub readonly misses_in_a_row: Size = 0,  // since the last check
}

pub fn Schedule.new(plan: Plan, now: MonotonicTime) -> Schedule {
  Schedule { plan, since: now, needs_check: plan.checks_links() }
}

pub spec fn Schedule.has_pair(self) -> Bool { @phase is :ready | :trial(_) | :rest(_) | :asking }

// A check is under way, or the latest one lets pairs count.
pub spec fn Schedule.relies_on_check(self) -> Bool {
  @phase is :checking or (@plan.checks_links() and not @needs_check)
}

// A pair has begun, and has been neither stopped nor asked about.
pub fn Schedule.is_playing(self) -> Bool { @phase is :ready | :trial(_) | :rest(_) }

// The message that tells the button what to show.
pub fn Schedule.cue(self) -> Text {
  match @phase {
    :waiting => "wait\n"
    :checking => "check\n"
    :poor => "poor\n"
    :ready => "ready {@pair_number}\n"
    :trial(position) => "trial {@pair_number} {position.number}\n"
    :rest(position) => "rest {@pair_number} {position.number}\n"
    :asking => @question()
    :done => "done\n"
  }
}

pub fn Schedule.question(self) -> Text { "ask {@pair_number}\n" }

// When this phase ends, if it ends by itself. A phase that began late still gets all of its time.
pub fn Schedule.deadline(self) -> MonotonicTime? {
  match @phase {
    :checking => @since + ping_time + @plan.gap
    :poor => @since + poor_time
    :ready => @since + @plan.delivery_time() + @plan.gap
    :trial(_) => @since + @plan.trial_time + @plan.delivery_time()
    :rest(_) => @since + @plan.gap
    :waiting | :asking | :done => none
  }
}

pub fn Schedule.is_due(self, now: MonotonicTime) -> Bool { @deadline() is some(end) and now >= end }

// Both trials have been played, and the second rest's time is up.
pub fn Schedule.is_pair_over(self, now: MonotonicTime) -> Bool {
  @phase is :rest(:second) and @is_due(now)
}

// Whether a touch arrived before the latest trial stopped taking them.
pub fn Schedule.is_in_time(self, arrived_at: MonotonicTime) -> Bool {
  match @phase {
    :trial(_) => arrived_at < @since + @plan.trial_time
    :rest(_) => arrived_at < @since - @plan.delivery_time()
    :waiting | :checking | :poor | :ready | :asking | :done => false
  }
}

// Moves on from a phase whose time is up, if no pair has missed and no check has failed.
pub fn Schedule.next_phase(self, now: MonotonicTime) -> Schedule {
  phase: Phase = match @phase {
    :checking => return @after_good_check(now)
    :poor => :waiting
    :ready => :trial(:first)
    :trial(position) => :rest(position)
    :rest(:first) => :trial(:second)
    :rest(:second) => return @after_hit(now)
    :waiting | :asking | :done => return self
  }

  Schedule { ..self, phase, since: now }
}

// What the schedule should be at `now`. It's told nothing more of the pair or the check that's
// under way, if there is one.
pub spec fn Schedule.advanced(
  self,
  now: MonotonicTime,
  pair_missed: Bool,
  check_failed: Bool,
) -> Schedule {
  opaque

  if pair_missed and @is_playing() { return @after_miss(now) }
  if not @is_due(now) { return self }
  if check_failed and @phase is :checking { @after_failed_check(now) } else { @next_phase(now) }
}

pub fn Schedule.after_failed_check(self, now: MonotonicTime) -> Schedule {
  Schedule { ..self, phase: :poor, since: now }
}

fn Schedule.after_good_check(self, now: MonotonicTime) -> Schedule {
  Schedule { ..self, phase: :waiting, since: now, needs_check: false, misses_in_a_row: 0 }
}

fn Schedule.after_hit(self, now: MonotonicTime) -> Schedule {
  Schedule { ..self, phase: :asking, since: now, misses_in_a_row: 0 }
}

// A pair that missed gets none of its remaining cues.
pub fn Schedule.after_miss(self, now: MonotonicTime) -> Schedule {
  waiting = Schedule { ..self, phase: :waiting, since: now }
  misses_in_a_row = @misses_in_a_row + 1
  if misses_in_a_row < misses_before_check { return Schedule { ..waiting, misses_in_a_row } }
  Schedule { ..waiting, needs_check: @plan.checks_links(), misses_in_a_row: 0 }
}

// A new device has the sensor's or the feedback seat. Any check that's under way is dropped.
pub fn Schedule.with_new_link(self) -> Schedule {
  phase: Phase = if @phase is :checking { :waiting } else { @phase }
  Schedule { ..self, phase, needs_check: @plan.checks_links() }
}

pub fn Schedule.next_check(self, now: MonotonicTime) -> Schedule {
  Schedule { ..self, phase: :checking, since: now }
}

pub fn Schedule.next_pair(self, now: MonotonicTime) -> Schedule {
  Schedule { ..self, phase: :ready, since: now, pair_number: @pair_number +% 1 }
}

pub fn Schedule.is_asking(self, pair_number: u32) -> Bool {
  @phase is :asking and pair_number == @pair_number
}

pub fn Schedule.answered(self, now: MonotonicTime) -> Schedule {
  require @answer_count < @plan.total_pairs()

  answer_count = @answer_count + 1
  if answer_count >= @plan.total_pairs() {
    return Schedule { ..self, phase: :done, since: now, answer_count }
  }

  is_check_due = @plan.checks_links() and answer_count % answers_between_checks == 0
  Schedule {
    ..self,
    phase: :waiting,
    since: now,
    answer_count,
    needs_check: @needs_check or is_check_due,
  }
}
