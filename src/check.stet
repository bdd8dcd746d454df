// One check of the links: it numbers the pings, and times their replies.
import ./link { Link, Quality, judge }
import ./plan { Plan }

const ping_count = 20
const ping_interval = 50ms

// Both devices are sent each ping at once. This has the round trip of each that has replied.
type Ping { sent_at: MonotonicTime, sensor: Duration? = none, feedback: Duration? = none }

fn Ping.round_trip(self, link: Link) -> Duration? {
  match link {
    :sensor => @sensor
    :feedback => @feedback
  }
}

pub type Check { began_at: MonotonicTime, first_number: u32 = 1, pings: List<Ping> = [] }
  claim @pings.size <= 20

pub fn Check.new(now: MonotonicTime) -> Check { Check { began_at: now } }

// The check after this one. Its numbers follow on, so a late reply can't count for it.
pub fn Check.next(self, now: MonotonicTime) -> Check {
  claim result.pings.is_empty() and result.next_number() == @next_number()

  Check { began_at: now, first_number: @next_number() }
}

pub fn Check.next_number(self) -> u32 { @first_number +% u32(@pings.size) }

pub fn Check.next_ping(self) -> MonotonicTime? {
  if @pings.size < ping_count { @began_at + ping_interval * @pings.size } else { none }
}

// A check has 20 pings, which fall due 50 ms apart. Each is timed from when it's sent.
pub spec fn Check.after_ping(self, now: MonotonicTime) -> Check {
  if @pings.size >= 20 or now < @began_at + 50ms * @pings.size { return self }
  Check { ..self, pings: @pings + [Ping { sent_at: now }] }
}

// Returns the number of the next ping to send, if it's due.
pub fn Check.ping(edit self, now: MonotonicTime) -> u32? {
  claim self == (old self).after_ping(now)
  claim result == if self == old self { none } else { (old self).next_number() }

  if now < try @next_ping() { return none }
  number = @next_number()
  @pings.push(Ping { sent_at: now })
  number
}

// Ignores a number that this check hadn't sent when the reply arrived, and any copy of a reply.
pub fn Check.pong(edit self, link: Link, number: u32, arrived_at: MonotonicTime) {
  // A ping is timed by the first reply with its own number, from its sending to that one's arrival.
  claim @pings.size == (old @pings).size and @next_number() == (old self).next_number()
  claim every i, was in old @pings {
    is_reply = number == (@first_number + i) % (1 << 32) and arrived_at >= was.sent_at
    @pings[i].sent_at == was.sent_at and every timed: Link {
      @pings[i].round_trip(timed)
        == if is_reply and timed == link and was.round_trip(link) is none {
          arrived_at - was.sent_at
        } else {
          was.round_trip(timed)
        }
    }
  }

  edit ping = @pings.get(Int(number -% @first_number)) else return
  if arrived_at < ping.sent_at or ping.round_trip(link) is not none { return }
  match link {
    :sensor => ping.sensor = arrived_at - ping.sent_at
    :feedback => ping.feedback = arrived_at - ping.sent_at
  }
}

fn Check.round_trips(self, link: Link) -> List<Duration> {
  @pings.filter_map(ping => ping.round_trip(link))
}

pub fn Check.quality(self, link: Link, plan: Plan) -> Quality {
  judge(@round_trips(link), plan.max_link, plan.tolerance)
}

// The median round trips of a check that passed.
pub data Medians { sensor: Duration, feedback: Duration }

// The time from the sensor to the relay and on to the feedback device, if each link is equally fast
// both ways.
pub fn Medians.lag(self) -> Duration { (@sensor + @feedback) / 2 }

// Returns none unless both links are `ok`.
pub fn Check.passed(self, plan: Plan) -> Medians? {
  spec of_sensor = @quality(:sensor, plan)
  spec of_feedback = @quality(:feedback, plan)
  claim (result is not none) == (of_sensor.verdict is :ok and of_feedback.verdict is :ok)
  claim if result is some(medians) {
    medians.sensor == of_sensor.spread?.median and medians.feedback == of_feedback.spread?.median
  }

  (sensor, feedback) = (@quality(:sensor, plan), @quality(:feedback, plan))
  if sensor.verdict != :ok or feedback.verdict != :ok { return none }
  Medians { sensor: try sensor.spread?.median, feedback: try feedback.spread?.median }
}
