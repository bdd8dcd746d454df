# Notes

## Open questions about the spec
- **What is repeated after a miss?** The spec says the trial. The relay repeats its whole pair, with the same delays in the same order, and asks nothing about the pair that missed. Repeating one trial would single it out, and drawing a new order would make the sequence depend on the network. The cost is that a volunteer feels that pair twice before answering. Also, a short stall of the relay makes only the undelayed trial miss, so someone who can cause one learns the order from whether the pair is repeated.
- **Between which points is a delay measured?** The devices share no clock, so it runs from when a touch reaches the relay's machine to when the feedback device's confirmation does. Time spent on the sensor's link, or inside either device, isn't seen, so the threshold is of *added* delay.
- **Must every lost touch be noticed?** A loss shows only in the next touch's number. So a pair still counts if its last touch, or a sensor's first, is lost or too long, as long as each trial had another. The alternative is a new message, in which the sensor says how many it has sent.
- **Which threshold?** The delay at which three answers in four are right, which is halfway between guessing and certainty.
- **Who may dial in?** The spec has no sign-in, so anyone who can reach the port may take a free seat. One address can also fill all 64 sessions with 13 joins a second, or make trials miss with a flood. The relay belongs on the bench's own network. The alternative is a key for each bench.
- **Should all sessions share `--seed`?** They do, so they all have the same order of delayed trials, and one session gives away every other's. That suits a replay. The alternative is to mix in the session's name.

## Rules that must always hold
1. Nothing in the packets tells a device, or the volunteer, which trial was delayed.
2. A trial whose measured delay missed its target is repeated, and never moves a staircase.
3. The same seed and answers always give the same sequence of delays.
4. No delay is ever set outside the limits that the operator chose.
5. A right answer shortens the delay and a wrong one lengthens it, and each answer counts once, for the pair that it was about.
6. A threshold is reported only if the answers show one.
7. No device can feed, answer or disturb a session in which it has no seat.
8. Every touch that's carried is sent after its trial's `trial` cue and before its `rest` cue, whatever its delay.
9. Whether a touch is carried never depends on which trial is delayed, or by how much.
10. No volunteer is told `done` for a session whose results weren't written.

## Other rules that a user would notice
- A session has a fixed number of pairs, and the volunteer is never told whether an answer was right, or the threshold.
- A step is a ratio of 1.4 for the first fifth of a staircase, 1.2 until halfway, and 1.1 after that.
- The finding is judged on the second half of both staircases. It's `too_hard` or `too_easy` if a tenth of those answers pushed past that limit, and `too_hard` if that's so of both. It's `unsettled` if under 60% or over 90% were right, or if one staircase's median is over three times the other's.
- A question stays open for as long as the session lasts, and a pair is repeated for as long as it misses.
- One late, lost or unconfirmed touch makes its trial miss, and so does having none. A copy of the sensor's latest touch is dropped.
- A touch is in time if it arrives less than `--trial-time` after its cue, however late it's read. If that's after `rest` was sent, it's dropped, and its trial misses as `unconfirmed`.
- A sensor at a new address may start from any number, and spoils a pair whose trials have begun. One that starts again at its old address seems to be out of sequence, which costs one repeat.
- A device that's silent for 5 seconds has left, and confirmations don't count, since their times would show the delay. Another may take its seat, and no new pair begins until it or another is back.
- One address may play several roles, but each role in only one session, which is the last that it joined.
- A session whose devices are all silent is kept for 10 minutes if it's partway through its answers, and otherwise for 5 seconds. After that its name starts a new session, even if it had finished. A restart of the relay forgets every session.
- Once a line is lost, nothing more is written, so the sessions that it stops get no `abandoned` report.
- There are at most 64 sessions at once.
- A pair's delay isn't reported until it's answered, so that the operator can't give it away.
- Each time among the options is from 1ms to 60s. A bad option exits with 2.
