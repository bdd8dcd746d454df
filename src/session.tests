import ./helpers { at, short_second, usual_plan }

// How the network treats the one touch of a trial.
type Luck = clean | duplicated | untouched | lost_before | unconfirmed | late

fn Luck.is_miss(self) -> Bool { self is not :clean | :duplicated }

// A session and its devices, with a clock. It notes what the devices are sent.
type SessionRig {
  session: Session,
  now: MonotonicTime = at(0s),
  touch_number: u32 = 0,
  cues: List<(MonotonicTime, Text)> = [],
  feedback: List<List<u8>> = [],
}

// The sensor has sent one touch already, which has the number after `touch_number`.
fn SessionRig.new(seed: Seed, touch_number: u32 = 0) -> SessionRig {
  var rig = SessionRig { session: Session.new(usual_plan, seed, at(0s)), touch_number }
  rig.session.touch(rig.new_touch())
  rig
}

fn SessionRig.new_touch(edit self) -> Touch {
  @touch_number +%= 1
  Touch { number: @touch_number, arrived_at: @now, bytes: copy "touch {@touch_number}".bytes }
}

fn SessionRig.end_phase(edit self) -> MissedTrial? {
  @now = @session.schedule.deadline() else panic("this phase has no end")
  outcome = @session.advance(@now)
  @cues.push((@now, @session.schedule.cue()))
  if outcome is some(:missed(trial)) { trial } else { none }
}

// Touches the sensor once, and returns how long the touch was held.
fn SessionRig.tap(edit self, luck: Luck) -> Duration? {
  if luck == :untouched { return none }
  if luck == :lost_before { @touch_number +%= 1 }
  touch = @new_touch()
  @session.touch(touch)
  if luck == :duplicated { @session.touch(touch) }
  if luck == :lost_before { return none }

  @now = @session.next_event() else panic("the touch isn't due")
  while @session.release(@now) is some(bytes) { @feedback.push(bytes) }
  if luck != :unconfirmed {
    @session.confirm(touch.number, @now + if luck == :late { 5ms } else { 1ms })
  }

  @now - touch.arrived_at
}

data Presented { first: Duration?, second: Duration?, missed: MissedTrial? }

fn SessionRig.present(
  edit self,
  first_luck: Luck = :clean,
  second_luck: Luck = :clean,
) -> Presented {
  @session.begin_pair(@now)
  expect @end_phase() is none
  first = @tap(first_luck)
  if @end_trial() is some(missed) { return Presented { first, second: none, missed } }
  second = @tap(second_luck)
  Presented { first, second, missed: @end_trial() }
}

// Ends a trial and then its rest, unless the pair is stopped first.
fn SessionRig.end_trial(edit self) -> MissedTrial? { @end_phase() else @end_phase() }

fn SessionRig.answer(edit self, choice: Position) -> Bool {
  @session.answer(@session.schedule.pair_number, choice, @now) is not none
}

test "one trial of a pair is delayed, and naming it shortens the delay" {
  var rig = SessionRig.new(short_second)
  expect rig.present() == Presented { first: 0s, second: 5ms, missed: none }
  expect rig.answer(:second)
  expect rig.present() == Presented { first: 0s, second: 400ms, missed: none }
  expect rig.answer(:second)
  expect rig.session.experiment.descending.delay == 285_714us
}

test "a miss says which trial it was in, and why" {
  (luck, miss): (Luck, Miss) = each(
    (:untouched, :no_touch),
    (:lost_before, :out_of_sequence),
    (:unconfirmed, :unconfirmed),
    (:late, :off_target(5ms)),
  )
  var rig = SessionRig.new(short_second)
  expect rig.present(luck, :clean).missed == MissedTrial { pair_number: 1, position: :first, miss }
  expect rig.present(:clean, luck).missed == MissedTrial { pair_number: 2, position: :second, miss }
}

test "a touch's number wraps to 0, before either trial" {
  var rig = SessionRig.new(short_second, touch_number: u32.max_value() - each(u32(1), u32(2)))
  expect rig.present() == Presented { first: 0s, second: 5ms, missed: none }
  expect rig.feedback.has(copy "touch 0".bytes)
}

test "a touch that's lost as the number wraps is still noticed" {
  var rig = SessionRig.new(short_second, touch_number: u32.max_value() - each(u32(1), u32(2)))
  expect rig.present(:lost_before).missed?.miss == :out_of_sequence
}

test "a touch that's older than the latest spoils its trial, even in the rest after it" {
  var rig = SessionRig.new(short_second)
  rig.session.begin_pair(rig.now)
  _ = rig.end_phase()
  older = rig.new_touch()
  rig.session.touch(older)
  expect rig.session.release(rig.now) == older.bytes
  rig.session.confirm(older.number, rig.now)
  _ = rig.tap(:clean)
  if each(false, true) { _ = rig.end_phase() }
  rig.session.touch(Touch { ..older, arrived_at: rig.now })
  expect rig.session.missed_trial()
    == MissedTrial { pair_number: 1, position: :first, miss: :out_of_sequence }
}

test "a change of sensor spoils a pair once its first trial has begun" {
  var rig = SessionRig.new(short_second), missed: MissedTrial? = none
  changed_in = each(0..5)
  rig.session.begin_pair(rig.now)
  for phase in 0..5 {
    if rig.session.schedule.phase is :trial(_) { _ = rig.tap(:clean) }
    if phase == changed_in { rig.session.change_sensor() }
    missed = missed else rig.end_phase()
  }

  expect missed?.miss == if changed_in == 0 { none } else { :out_of_sequence }
}

test "only the first answer to the question that's being asked counts" {
  var rig = SessionRig.new(short_second)
  _ = rig.present()
  expect rig.session.answer(each(u32(0), u32(2)), :first, rig.now) is none
  expect rig.answer(:first) and not rig.answer(:second)
  rig.session.begin_pair(rig.now)
  expect not rig.answer(:second)
  expect rig.session.experiment.answer_count() == 1
}

test "a touch outside a trial is dropped" {
  var rig = SessionRig.new(short_second)
  rig.session.begin_pair(rig.now)
  for _ in 0..3 {
    rig.session.touch(rig.new_touch())
    expect rig.session.release(rig.now + 1h) is none
    _ = rig.end_phase()
    if rig.session.schedule.phase is :trial(_) {
      _ = rig.tap(:clean)
      expect rig.end_phase() is none
    }
  }
}

test "a touch that's read after its trial is over isn't carried, and its pair plays on and misses" {
  var rig = SessionRig.new(short_second)
  rig.session.begin_pair(rig.now)
  _ = rig.end_phase()
  _ = rig.tap(:clean)
  stuck = rig.new_touch()
  _ = rig.end_phase()
  rig.session.touch(stuck)
  expect rig.session.release(rig.now + 1h) is none
  expect rig.end_phase() is none and rig.tap(:clean) == 5ms
  expect rig.end_trial() == MissedTrial { pair_number: 1, position: :first, miss: :unconfirmed }
}

test "a confirmation is in time if it arrived before the rest's end, however late it's read" {
  (time, miss): (Duration, Miss) =
    each((2_199_999us, :off_target(2_199_999us)), (2200ms, :unconfirmed))
  var rig = SessionRig.new(short_second)
  rig.session.begin_pair(rig.now)
  _ = rig.end_phase()
  _ = rig.tap(:unconfirmed)
  arrived_at = rig.now + time
  _ = rig.end_phase()
  rig.session.confirm(rig.touch_number, arrived_at)
  expect rig.session.missed_trial()?.miss == miss
}

test "a trial takes touches for just its trial time, however late they're read" {
  (time, is_taken) = each((1_499_999us, true), (1500ms, false))
  var rig = SessionRig.new(short_second)
  rig.session.begin_pair(rig.now)
  _ = rig.end_phase()
  _ = rig.tap(:clean)
  rig.now += time
  touch = rig.new_touch()
  is_read_in_the_rest = each(false, true)
  if is_read_in_the_rest { _ = rig.end_phase() }
  rig.session.touch(touch)
  expect (rig.session.release(rig.now) is not none) == (is_taken and not is_read_in_the_rest)
  expect rig.session.first.miss(usual_plan.tolerance) == if is_taken { :unconfirmed } else { none }
}

data Round { first: Luck, second: Luck, choice: Position }

test "misses are repeated, and leave the sequence of delays as it was" (
  seed: Seed,
  rounds: List<Round>,
) {
  var rough = SessionRig.new(seed), smooth = SessionRig.new(seed)
  for round in rounds.first_items(80) {
    expected = smooth.present()
    var shown = rough.present(round.first, round.second)
    expect (shown.missed is not none) == (round.first.is_miss() or round.second.is_miss())
    if shown.missed is not none {
      expect not rough.answer(round.choice)
      shown = rough.present()
    }

    expect shown == expected
    expect rough.answer(round.choice) and smooth.answer(round.choice)
  }

  expect rough.session.experiment == smooth.session.experiment
}

test "whatever the seed, the devices get the same bytes, and the cues come at the same times" (
  seed: Seed,
  other_seed: Seed,
  rounds: [Round; 80],
) {
  var one = SessionRig.new(seed), other = SessionRig.new(other_seed)
  for round in rounds {
    if one.present(round.first, round.second).missed is not none { _ = one.present() }
    if other.present(round.first, round.second).missed is not none { _ = other.present() }
    expect one.answer(round.choice) and other.answer(round.choice)
  }

  expect one.cues == other.cues and one.feedback == other.feedback
  expect one.session.schedule.phase == :done and other.session.schedule.phase == :done
}
