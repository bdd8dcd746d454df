// What the operator is told, as one line of JSON for each event. None of it is sent to a device,
// and a pair's delays appear only after it's answered, so that whoever watches can't give them
// away.
import json { Json }
import ./experiment { Experiment, Pair, Position }
import ./link { Link, Quality, Verdict }
import ./session { MissedTrial }
import ./staircase { Direction }
import ./threshold { Limit }

type Milliseconds = Decimal(3)

fn in_ms(time: Duration) -> Milliseconds { Milliseconds.units(time.micros()) }

pub type Report =
  | started(Started)
  | checked(Checked)
  | missed(Missed)
  | answered(Answered)
  | finished(Finished)
  | abandoned(Abandoned)

pub Report is Json { tag = :member("event") }

pub fn Report.session(self) -> Str {
  match self {
    :started(report) => report.session
    :checked(report) => report.session
    :missed(report) => report.session
    :answered(report) => report.session
    :finished(report) => report.session
    :abandoned(report) => report.session
  }
}

// This has all that the sequence of delays depends on, apart from the answers.
pub data Started {
  session: Text,
  seed: Int,
  min_delay_ms: Milliseconds,
  max_delay_ms: Milliseconds,
  pairs: Int,
}

pub fn started(session: Str, experiment: Experiment) -> Report {
  plan = experiment.plan
  :started(Started {
    session,
    seed: experiment.seed,
    min_delay_ms: in_ms(plan.min_delay),
    max_delay_ms: in_ms(plan.max_delay),
    pairs: plan.pairs,
  })
}

pub data Checked {
  session: Text,
  role: Link,
  verdict: Verdict,
  replies: Int,
  min_ms: Milliseconds?,
  median_ms: Milliseconds?,
  max_ms: Milliseconds?,
}

pub fn checked(session: Str, link: Link, quality: Quality) -> Report {
  :checked(Checked {
    session,
    role: link,
    verdict: quality.verdict,
    replies: quality.replies,
    min_ms: quality.spread.map(spread => in_ms(spread.min)),
    median_ms: quality.spread.map(spread => in_ms(spread.median)),
    max_ms: quality.spread.map(spread => in_ms(spread.max)),
  })
}

pub data Missed { session: Text, pair: Int, trial: Int, reason: Text, error_ms: Milliseconds? }

pub fn missed(session: Str, trial: MissedTrial) -> Report {
  reason = match trial.miss {
    :unchecked => "unchecked"
    :no_touch => "no_touch"
    :too_many_touches => "too_many_touches"
    :out_of_sequence => "out_of_sequence"
    :unconfirmed => "unconfirmed"
    :off_target(_) => "off_target"
  }

  error_ms = if trial.miss is :off_target(error) { in_ms(error) } else { none }
  :missed(Missed {
    session,
    pair: trial.pair_number,
    trial: trial.position.number,
    reason,
    error_ms,
  })
}

pub data Answered {
  session: Text,
  pair: Int,
  staircase: Direction,
  delay_ms: Milliseconds,
  delayed: Int,
  choice: Int,
  link_ms: Milliseconds?,
}

pub fn answered(
  session: Str,
  pair_number: u32,
  pair: Pair,
  choice: Position,
  link_lag: Duration? = none,
) -> Report {
  :answered(Answered {
    session,
    pair: pair_number,
    staircase: pair.staircase,
    delay_ms: in_ms(pair.delay),
    delayed: pair.delayed.number,
    choice: choice.number,
    link_ms: link_lag.map(in_ms),
  })
}

pub data Finished {
  session: Text,
  finding: Text,
  threshold_ms: Milliseconds? = none,
  total_ms: Milliseconds? = none,
  near_limit: Limit? = none,
}

pub fn finished(session: Str, experiment: Experiment, total: Duration? = none) -> Report {
  require experiment.is_finished()

  // It has a number just if the answers show a threshold, and then it has that one.
  claim result is :finished(report) and match threshold.of(experiment) {
    :threshold(delay) => report.finding == "threshold" and report.threshold_ms == in_ms(delay)
    else => report.finding != "threshold" and report.threshold_ms is none
  }

  // The same goes for the total.
  claim result is :finished(report)
    and report.total_ms == if report.threshold_ms is none { none } else { total.map(in_ms) }

  // Only a threshold has a warning: if it's over half of the longest delay, or else under twice the
  // shortest.
  spec plan = experiment.plan
  claim result is :finished(report) and match threshold.of(experiment) {
    :threshold(delay) if delay > plan.max_delay / 2 => report.near_limit == :max
    :threshold(delay) if delay < plan.min_delay * 2 => report.near_limit == :min
    else => report.near_limit is none
  }

  :finished(match threshold.of(experiment) {
    :threshold(delay) => Finished {
      session,
      finding: "threshold",
      threshold_ms: in_ms(delay),
      total_ms: total.map(in_ms),
      near_limit: threshold.near_limit(delay, experiment.plan),
    }
    :too_hard => Finished { session, finding: "too_hard" }
    :too_easy => Finished { session, finding: "too_easy" }
    :unsettled => Finished { session, finding: "unsettled" }
  })
}

pub data Abandoned { session: Text, answers: Int }

pub fn abandoned(session: Str, experiment: Experiment) -> Report {
  :abandoned(Abandoned { session, answers: experiment.answer_count() })
}
