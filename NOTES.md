# Notes

## Open questions about the spec
None.

## Rules that must always hold
1. Nothing in the packets tells a device, or the volunteer, which trial was delayed. The limit is that a repeat shows that its pair missed, and keeps the order. So a device that knows when the sensor was tapped can make a repeat show the order, and so can whoever knows just when a link or the relay failed.
2. A trial whose measured delay missed its target is repeated, and never moves a staircase.
3. The same seed and answers always give the same sequence of delays.
4. No delay is ever set outside the limits that the operator chose.
5. A right answer shortens the delay and a wrong one lengthens it, and each answer counts once, for the pair that it was about.
6. A threshold is reported only if the answers show one.
7. No device can feed, answer or disturb a session in which it has no seat.
8. Every touch that's carried is sent after its trial's `trial` cue and before its `rest` cue, or the cue that stops its pair, whatever its delay.
9. Whether a touch is carried never depends on which trial is delayed, or by how much.
10. No volunteer is told `done` for a session whose results weren't written.
11. With `--max-link`, an answer counts only if both its trials ran between the two devices that passed the session's latest check, with every touch in that check's window.
12. Checks, and the links' lag, never change the sequence of delays for a seed and its answers.
13. No ping or cue shows which trial was delayed, within the limit of rule 1.
14. A stopped pair is reported as missed exactly once, and is never asked about.
15. A pair that would have counted is never stopped, and its cues keep their times.
16. Until a pair's second rest ends, no cue or its time depends on that pair's delay, its order or its confirmations. This outranks any time that a stop would save.
17. With `--results`, no line that's already in the file is erased or overwritten, and `done` still waits for the session's lines.

## Other rules that a user would notice
- A miss repeats its whole pair, with the same delays in the same order, and nothing is asked about the pair that missed.
- A delay runs from a touch's arrival at the relay's machine to its confirmation's.
- A pair still counts if its last touch, or a sensor's first, was lost unseen or too long, as long as each trial had another. No message says how many were sent.
- The threshold is the delay at which three answers in four are right.
- There's no sign-in, so anyone who can reach the port may take a free seat. The relay belongs on the bench's own network, where nobody floods it or stalls it on purpose.
- All sessions share a given `--seed`, which is for replays and not for a study's volunteers.
- A session has a fixed number of pairs, and the volunteer is never told whether an answer was right, or the threshold.
- A step is a ratio of 1.4 for the first fifth of a staircase, 1.2 until halfway, and 1.1 after that.
- The finding is judged on the second half of both staircases. It's `too_hard` or `too_easy` if a tenth of those answers pushed past that limit, and `too_hard` if that's so of both. It's `unsettled` if under 60% or over 90% were right, or if one staircase's median is over three times the other's.
- A question stays open for as long as the session lasts, and a pair is repeated for as long as it misses.
- One late, lost or unconfirmed touch makes its trial miss, and so does having none. A copy of the sensor's latest touch is dropped.
- A touch is in time if it arrives less than `--trial-time` after its cue, however late it's read. If that's in the trial's rest, it's dropped, and counts as unconfirmed.
- A sensor at a new address may start from any number, and spoils a pair whose trials have begun. One that starts again at its old address seems to be out of sequence, which costs one repeat.
- A device that's silent for 5 seconds has left, and confirmations don't count, since their times would show the delay. Another may take its seat, and no new pair begins until it or another is back.
- One address may play several roles, but each role in only one session, which is the last that it joined.
- A session whose devices are all silent is kept for 10 minutes if it has any answers, and otherwise for 5 seconds. After that its name starts a new session, even if it had finished. A restart of the relay forgets every session.
- While a finished session's results wait to be written, its cue stays the last `ask`, and further answers are ignored.
- A reader that never reads doesn't end the relay. Sessions go on, their lines wait in memory without a limit, and nobody is sent `done`.
- If the `--results` file ends partway through a line, the next one starts on a line of its own.
- If that file is replaced or removed just as a line is written, the line is written again, unless the new file ends with it.
- The relay takes that file's `flock` for each line, so several relays can share one. A lock that another program holds is like a slow reader, and at the start it's a bad option after five seconds.
- Once a line is lost, nothing more is written, so the sessions that it stops get no `abandoned` report.
- A check that starts again goes on from the last ping's number, which wraps at 2^32. Its cue hasn't changed, so `check` isn't sent again. A new device doesn't cut `poor` short.
- A check runs to its end even if a device leaves, unless another takes the sensor's or the feedback seat. Checks are repeated for as long as they fail.
- A stall doesn't lengthen a check. Overdue pings are sent at once and timed from then, or never if the check is over, so a stall can make a good link seem `lossy`.
- A pong that arrived before its ping was sent isn't a reply.
- Half of `--tolerance` is rounded down to a microsecond.
- An empty seat doesn't stop a pair by itself, since the reason isn't known until a touch fails or a device takes the seat.
- If more goes wrong while a stop waits, `unchecked` is reported first, and then the sensor's first fault.
- A device that joins another session and comes back is new. One that was only silent, and whose seat nobody took, isn't.
- The `error_ms` of a touch that's in the window, but was held too long, is how long past its target it was held.
- There are at most 64 unfinished sessions at once, and any number of finished ones. A session is finished from its last answer, even while its lines wait to be written.
- A pair's delay isn't reported until it's answered, so that the operator can't give it away.
- Each time among the options is from 1ms to 60s. A bad option exits with 2.
