// One session together with its devices.
part secrecy

import net
import ./check { Check }
import ./experiment { Position, Seed }
import ./link { Link }
import ./output { Outgoing, Output }
import ./plan { Plan }
import ./protocol { Action, Role }
import ./report
import ./seats { Seats }
import ./session { Session }
import ./trial { Touch, Trial }

// How long a session with answers is kept when all of the devices go silent, as in a change of
// batteries. One that's finished is kept too, or its devices would come back and start it again.
const longest_break = 10m

// `arrived_at` is when it reached this machine, which may be well before the relay read it.
pub data Incoming { device: net.Peer, bytes: List<u8>, arrived_at: MonotonicTime }

fn Incoming.as_touch(self, number: u32) -> Touch {
  Touch { number, arrived_at: @arrived_at, bytes: @bytes }
}

pub type Bench {
  name: Text,
  session: Session,
  seats: Seats = Seats.new(),
  heard_at: MonotonicTime,  // from any of its devices
  sent_cue: Text? = none,
  has_started: Bool = false,
  pinged: ProofOnly<Seats> = proof_only(Seats.new()),  // as they were when the latest check began
}
  claim every method {
    @plan() == (old self).plan() and @seed() == (old self).seed()
  }

  claim @has_started or @session.schedule.phase is :waiting

  // A datagram seems old if the wall clock was set forward while it waited. That ends no session.
  claim every method { @heard_at >= old @heard_at }

  // A seat changes hands only by a join.
  claim every pub method except [join, vacate] {
    every role: Role { @holder(role) == (old self).holder(role) }
  }

  // A touch's number is never compared with one from another sensor.
  claim every pub method {
    if @holder(:sensor) is some(sensor) and sensor != (old self).holder(:sensor) {
      @session.last_touch is none
    }
  }

  // A check that's under way, or that lets pairs count, is of the devices that have the seats now.
  claim if @session.schedule.relies_on_check() {
    every role: Role {
      role == :button or @holder(role) is none or @holder(role) == @pinged.holder(role)
    }
  }

pub spec fn Bench.plan(self) -> Plan { @session.experiment.plan }
pub spec fn Bench.seed(self) -> Seed { @session.experiment.seed }
pub spec fn Bench.answer_count(self) -> Int { @session.experiment.answer_count() }
pub spec fn Bench.last_heard(self) -> MonotonicTime { @heard_at }
pub spec fn Bench.holder(self, role: Role) -> net.Peer? { @seats.holder(role) }

pub fn Bench.is_finished(self) -> Bool { @session.experiment.is_finished() }

pub fn Bench.new(name: Str, take session: Session, now: MonotonicTime) -> Bench {
  proved require session.schedule.phase is :waiting
  proved require session.schedule.needs_check == session.schedule.plan.checks_links()

  Bench { name, session, heard_at: now }
}

pub spec fn Bench.has_room_for(self, role: Role, device: net.Peer, now: MonotonicTime) -> Bool {
  @seats.has_room_for(role, device, now)
}

// Returns false if another device has the seat.
pub fn Bench.join(edit self, role: Role, device: net.Peer, now: MonotonicTime) -> Bool {
  claim result == (old self).has_room_for(role, device, now)
  claim result or identical(self, old self)
  claim every other: Role { other == role or @holder(other) == (old self).holder(other) }
  claim result == (@holder(role) == device)

  // A sensor that only repeats its join can't hide a lost touch by that. A new feedback device
  // does no more than call for a check, and a new button doesn't even do that.
  claim if @holder(:sensor) == (old self).holder(:sensor) {
    is_new_link = @plan().checks_links() and @holder(:feedback) != (old self).holder(:feedback)
    if is_new_link { @session.is_relinked(old @session) } else { identical(@session, old @session) }
  }

  is_new = @seats.holder(role) != device
  if not @seats.sit(role, device, now) { return false }
  @heard_at = max(@heard_at, now)
  if is_new and role == :sensor { @session.change_sensor() }
  if is_new and role != :button { @session.change_link() }
  if role == :button { @sent_cue = none }  // The last one may have been lost, so send it again.
  true
}

pub fn Bench.vacate(edit self, role: Role, device: net.Peer) {
  // A device gives up its own seat, and no other.
  claim if (old self).holder(role) == device {
    @holder(role) is none
  } else {
    identical(self, old self)
  }

  claim every other: Role { other == role or @holder(other) == (old self).holder(other) }

  @seats.vacate(role, device)
}

// Does nothing unless the sender has the seat for this action.
pub fn Bench.act(edit self, action: Action, datagram: Incoming, edit output: Output) {
  claim if (old @seats).holder(action.role()) != datagram.device {
    identical(self, old self) and identical(output, old output)
  }

  // No touch, confirmation, answer or pong gets a reply.
  claim output.datagrams == (old output).datagrams

  // Only the button's answer to the open question moves the schedule on.
  spec is_answer = action is :answer(number, _)
    and (old @session).schedule.is_asking(number)
    and (old @seats).holder(:button) == datagram.device
  claim @session.schedule
    == if is_answer {
      (old @session).schedule.answered(datagram.arrived_at)
    } else {
      (old @session).schedule
    }

  // Only the sensor's touch can spoil a trial, or keep it from being stopped.
  claim if action is :touch(number) and (old @seats).holder(:sensor) == datagram.device {
    @session.is_after_touch(old @session, datagram.as_touch(number))
  } else {
    @session.has_touches_like(old @session)
  }

  // A pong keeps neither a seat nor a session.
  claim if action is :pong(_, _) { identical(@seats, old @seats) and @heard_at == old @heard_at }

  // A session can't finish without the report of its finding.
  claim if @session.experiment.is_finished() and not (old @session).experiment.is_finished() {
    output.reports.last() == report.finished(@name, @session.experiment, @session.total())
  }

  // A touch or a confirmation is timed by when it arrived, however long it then waited to be read.
  claim before Trial.hold(_, touch) {
    action == :touch(touch.number)
      and touch.bytes == datagram.bytes
      and touch.arrived_at == datagram.arrived_at
  }

  claim before Trial.confirm(_, number, time) {
    action == :got(number) and time == datagram.arrived_at
  }

  // So is a pong, and a device's hold on its seat.
  claim before Check.pong(_, link, number, time) {
    action == :pong(link, number) and time == datagram.arrived_at
  }

  claim before Seats.sit(_, _, _, time) { time == datagram.arrived_at }

  // A staircase is given the choice that the button sent.
  claim before Session.answer(_, pair_number, choice, _) { action == :answer(pair_number, choice) }

  if @seats.holder(action.role()) != datagram.device { return }
  arrived_at = datagram.arrived_at

  // Neither reply keeps a seat. A confirmation is as late as its touch, and anyone can find out
  // when a seat falls free.
  if action is not :got(_) | :pong(_, _) {
    _ = @seats.sit(action.role(), datagram.device, arrived_at)
    @heard_at = max(@heard_at, arrived_at)
  }

  match action {
    :touch(number) => @session.touch(datagram.as_touch(number))
    :got(number) => @session.confirm(number, arrived_at)
    :answer(pair_number, choice) => @answer(pair_number, choice, arrived_at, edit output)
    :pong(link, number) => @session.pong(link, number, arrived_at)
  }
}

fn Bench.answer(
  edit self,
  pair_number: u32,
  choice: Position,
  now: MonotonicTime,
  edit output: Output,
) {
  pair = @session.answer(pair_number, choice, now) else return
  output.report(report.answered(@name, pair_number, pair, choice, @session.link_lag()))
  if @session.experiment.is_finished() {
    output.report(report.finished(@name, @session.experiment, @session.total()))
  }
}

spec fn addressed_to(holder: net.Peer?, datagrams: [List<u8>]) -> [Outgoing] {
  device = holder else return []
  datagrams.map(bytes => Outgoing { device, bytes })
}

fn release_touches(
  edit session: Session,
  feedback: net.Peer?,
  now: MonotonicTime,
  edit output: Output,
) {
  claim output.datagrams == (old output).datagrams + addressed_to(feedback, (old session).due(now))
  claim session.due(now).size == 0 and identical(output.reports, (old output).reports)
  claim session.has_touches_like(old session)
  claim session.experiment == (old session).experiment and session.check == (old session).check
  claim session.schedule == (old session).schedule
    and session.both_hit() == (old session).both_hit()

  while session.release(now) is some(touch) {
    invariant output.datagrams + addressed_to(feedback, session.due(now))
      == (old output).datagrams + addressed_to(feedback, (old session).due(now))

    if feedback is some(device) { output.send(device, touch) }
  }
}

// Does whatever is due.
pub fn Bench.advance(edit self, now: MonotonicTime, edit output: Output) {
  // It sends the touches that are due to the feedback device, then any new cue to the button, then
  // any ping, and nothing else.
  claim output.datagrams
    == (old output).datagrams
      + (old self).touches_due(now)
      + @cue_after((old self).sent_cue, output)
      + @pings_after(old self)

  // It sends a touch only if the cue so far is a trial's.
  claim if (old @session).schedule.phase is not :trial(_) {
    output.datagrams
      == (old output).datagrams + @cue_after((old self).sent_cue, output) + @pings_after(old self)
  }

  // The button isn't told `done` while any of this session's reports has yet to be written.
  claim every datagram in @cue_after((old self).sent_cue, output) {
    datagram.bytes != "done\n".bytes
      or every unwritten in output.reports { unwritten.session() != @name }
  }

  // No report follows the session's finding.
  claim if (old @session).schedule.phase is :done {
    identical(output.reports, (old output).reports)
  }

  // A check or a pair begins just when nothing else is under way and all three devices are present.
  spec ended = (old @session).schedule_at(now)
  spec begins = ended.phase is :waiting and (old @seats).is_everyone_present(now)
  claim @session.schedule
    == if not begins {
      ended
    } else if ended.needs_check {
      ended.next_check(now)
    } else {
      ended.next_pair(now)
    }

  // A pair that ends with no question gets one `missed` line, and nothing else does.
  spec misses = (old @session).schedule.is_playing() and not ended.has_pair()
  claim output.miss_count() == (old output).miss_count() + Int(misses)

  claim @session.touch_counts()
    == if begins and not ended.needs_check { (0, 0) } else { (old @session).touch_counts() }

  claim @session.spoiled_trials()
    == if begins and not ended.needs_check {
      (false, false)
    } else {
      (old @session).spoiled_trials()
    }

  // A ping is sent just if it's due, and the cue is `check`.
  spec check = if begins and ended.needs_check {
    (old @session).check.next(now)
  } else {
    (old @session).check
  }

  claim @session.check
    == if @session.schedule.phase is :checking { check.after_ping(now) } else { check }

  release_touches(edit @session, @seats.holder(:feedback), now, edit output)
  match @session.advance(now) {
    some(:missed(trial)) => output.report(report.missed(@name, trial))
    some(:checked) => {
      @report_link(:sensor, edit output)
      @report_link(:feedback, edit output)
    }
    none => {}
  }

  // This step and the next two only make the proof quicker.
  prove @session.schedule == ended and @session.check == (old @session).check
  if @seats.is_everyone_present(now) {
    if not @has_started { output.report(report.started(@name, @session.experiment)) }

    @has_started = true
    if @session.begin_check(now) { @pinged = proof_only(@seats) }
    @session.begin_pair(now)
  }

  prove @session.check == check
  prove output.datagrams == (old output).datagrams + (old self).touches_due(now)
  cue = @cue(output)
  if cue != @sent_cue and @seats.holder(:button) is some(device) {
    output.send(device, cue.bytes)
    @sent_cue = cue
  }

  // After a stall more may be due. Each then gets a call of its own, and so a fresh time.
  if @session.ping(now) is some(number) {
    @send_ping(:sensor, number, edit output)
    @send_ping(:feedback, number, edit output)
  }
}

fn Bench.report_link(self, link: Link, edit output: Output) {
  output.report(report.checked(@name, link, @session.check.quality(link, @session.schedule.plan)))
}

fn Bench.send_ping(self, link: Link, number: u32, edit output: Output) {
  device = @seats.holder(protocol.role_of(link)) else return
  output.send(device, protocol.ping(link, number).bytes)
}

// If a ping's number has been used up since `earlier`, each of the two devices is sent that ping.
spec fn Bench.pings_after(self, earlier: Bench) -> [Outgoing] {
  number = earlier.session.check.next_number()
  if @session.check.next_number() == number { return [] }
  addressed_to(@holder(:sensor), [protocol.ping(:sensor, number).bytes])
    + addressed_to(@holder(:feedback), [protocol.ping(:feedback, number).bytes])
}

// The last question stays on show until the session's results have been written.
fn Bench.cue(self, output: Output) -> Text {
  schedule = @session.schedule
  if schedule.phase is :done and output.has_reports_of(@name) { return schedule.question() }
  schedule.cue()
}

spec fn Bench.touches_due(self, now: MonotonicTime) -> [Outgoing] {
  addressed_to(@seats.holder(:feedback), @session.due(now))
}

spec fn Bench.cue_after(self, sent_cue: Text?, output: Output) -> [Outgoing] {
  device = @seats.holder(:button) else return []
  cue = @cue(output)
  if cue == sent_cue { [] } else { [Outgoing { device, bytes: cue.bytes }] }
}

// When the session is forgotten, unless one of its devices is heard from first.
pub fn Bench.expiry(self) -> MonotonicTime {
  has_answers = @session.experiment.answer_count() > 0
  @heard_at + if has_answers { longest_break } else { seats.silence_limit }
}

pub fn Bench.next_event(self) -> MonotonicTime {
  claim result <= @expiry()

  min(@session.next_event() else @expiry(), @expiry())
}

// Call this before the session is forgotten.
pub fn Bench.close(self, edit output: Output) {
  if @has_started and not @is_finished() {
    output.report(report.abandoned(@name, @session.experiment))
  }
}
