import ./helpers { usual_plan }
import ./plan { Plan }
import ./trial { Miss }

test "a start has all that's needed to replay the session" {
  plan = Plan { ..usual_plan, min_delay: 4001us, max_delay: 60s, pairs: 21 }
  expect json.encode(started("ann", Experiment.new(plan, (1 << 53) - 1)))
    == `{"event":"started","session":"ann","seed":9007199254740991,"min_delay_ms":4.001,"max_delay_ms":60000.000,"pairs":21}`
}

test "a link's line has its verdict and its round trips" {
  quality = link.judge(List.filled(18, 12ms) + [13_250us, 11_500us], 50ms, 4ms)
  expect json.encode(checked("ann", :feedback, quality))
    == `{"event":"checked","session":"ann","role":"feedback","verdict":"ok","replies":20,"min_ms":11.500,"median_ms":12.000,"max_ms":13.250}`
}

test "a miss says which trial it was in, and why" {
  (miss, ending): (Miss, Str) = each(
    (:no_touch, `"reason":"no_touch"}`),
    (:too_many_touches, `"reason":"too_many_touches"}`),
    (:out_of_sequence, `"reason":"out_of_sequence"}`),
    (:unconfirmed, `"reason":"unconfirmed"}`),
    (:off_target(-1us), `"reason":"off_target","error_ms":-0.001}`),
  )
  expect json.encode(missed("ann", MissedTrial { pair_number: 9, position: :second, miss }))
    == `{"event":"missed","session":"ann","pair":9,"trial":2,` + ending
}

test "an answer has the delayed trial and the one that was chosen" {
  (delayed, choice) = (each(Position.all), each(Position.all))
  pair = Pair { staircase: :descending, delay: 285_714us, delayed }
  expect json.encode(answered("ann", 9, pair, choice))
    == `{"event":"answered","session":"ann","pair":9,"staircase":"descending","delay_ms":285.714,`
      + "\"delayed\":{delayed.number},\"choice\":{choice.number}\}"
}

// The limits are too far apart for these staircases to meet.
test "an unsettled session has no threshold" {
  var experiment = Experiment.new(Plan { ..usual_plan, max_delay: 60s, pairs: 20 }, 7)
  while not experiment.is_finished() {
    pair = experiment.pair()
    experiment = experiment.after(if pair.delay > 50ms { pair.delayed } else { :first })
  }

  expect json.encode(finished("ann", experiment))
    == `{"event":"finished","session":"ann","finding":"unsettled"}`
}

test "a session that's too hard has no total" {
  var experiment = Experiment.new(Plan { ..usual_plan, max_link: 50ms }, 7)
  while not experiment.is_finished() {
    experiment =
      experiment.after(if experiment.pair().delayed == :first { :second } else { :first })
  }

  expect json.encode(finished("ann", experiment, total: 409ms))
    == `{"event":"finished","session":"ann","finding":"too_hard"}`
}

// The `finished` line of a volunteer who is right just if the delay is over `threshold`.
fn finished_line(threshold: Duration, total: Duration? = none) -> Text {
  var experiment = Experiment.new(usual_plan, 7)
  while not experiment.is_finished() {
    pair = experiment.pair()
    wrong: Position = if pair.delayed == :first { :second } else { :first }
    experiment = experiment.after(if pair.delay > threshold { pair.delayed } else { wrong })
  }

  json.encode(finished("ann", experiment, total))
}

test "a threshold near a limit ends its line with a warning, and no other finding does" {
  (threshold, ending): (Duration, Str) = each(
    (250ms, `"threshold_ms":300.515,"near_limit":"max"}`),
    (7ms, `"threshold_ms":7.650,"near_limit":"min"}`),
    (60ms, `"threshold_ms":60.972}`),
    (400ms, `"finding":"too_hard"}`),
    (4ms, `"finding":"too_easy"}`),
  )
  expect finished_line(threshold).ends_with(ending)
}

test "the warning comes after the total, and doesn't go by it" {
  expect finished_line(7ms, total: 250ms).ends_with(`7.650,"total_ms":250.000,"near_limit":"min"}`)
}
