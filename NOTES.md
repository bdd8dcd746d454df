# Notes

## Open questions about the spec
None.

## Rules that must always hold
1. **The secret.** Nothing in the packets, be it a cue, a ping or a reply, tells a device or the volunteer which trial was delayed. Whether a touch is carried never depends on which trial is delayed, or by how much. Until a pair's second rest ends, no cue or its time depends on that pair's delay, its order or its confirmations, and this outranks any time that a stop would save. The limit is that a repeat shows that its pair missed, and keeps the order. So a device that knows when the sensor was tapped can make a repeat show the order, and so can whoever knows just when a link or the relay failed.
2. **Misses.** A trial whose measured delay missed its target is repeated, and never moves a staircase. With `--max-link`, an answer counts only if both its trials ran between the two devices that passed the session's latest check, with every touch in that check's window.
3. **The sequence.** The same seed and answers always give the same sequence of delays, whatever the checks and the links' lag.
4. **The limits.** No delay is ever set outside the limits that the operator chose.
5. **Answers.** A right answer shortens the delay and a wrong one lengthens it, and each answer counts once, for the pair that it was about.
6. **The threshold.** One is reported only if the answers show one.
7. **Seats.** No device can feed, answer or disturb a session in which it has no seat.
8. **Touches.** Every touch that's carried is sent after its trial's `trial` cue and before its `rest` cue, or the cue that stops its pair, whatever its delay.
9. **Stops.** A pair that would have counted is never stopped, and its cues keep their times. A stopped pair is reported as missed exactly once, and is never asked about.
10. **The record.** No volunteer is told `done` for a session whose results weren't written. With `--results`, no line that's already in the file is erased or overwritten.

## Other rules that a user would notice
These are the ones that neither SPEC.md nor README.md gives.

### Sessions and seats
- The volunteer is never told whether an answer was right, or the threshold.
- A pair is repeated for as long as it misses, and a check for as long as it fails.
- A session is finished from its last answer, even while its lines wait to be written, and further answers are ignored.
- A restart of the relay forgets every session.
- One address may play several roles. It plays each in the last session that it joined for that role.
- A device that joins another session and comes back is new. One that was only silent, and whose seat nobody took, isn't.

### Staircases
- A step is a ratio of 1.4 for the first fifth of a staircase, 1.2 until halfway, and 1.1 after that.
- If a tenth of the answers in the staircases' second halves pushed past a limit, the finding is `too_hard` for the upper one and `too_easy` for the lower. It's `too_hard` if that's so of both.

### Touches and stops
- A touch is in time if it arrives less than `--trial-time` after its cue, however late it's read. One that's read only in the trial's rest isn't sent, and counts as unconfirmed.
- A sensor at a new address may start from any number, and spoils a pair whose trials have begun. One that starts again at its old address, from neither its latest number nor the next, seems to be out of sequence, which costs one repeat.
- An empty seat doesn't stop a pair by itself, since the reason isn't known until a touch fails or a device takes the seat.
- If more goes wrong while a stop waits, the sensor's first fault is the one that's reported, unless the pair is `unchecked`.

### Checks
- A check that starts again goes on from the last ping's number, which wraps at 2^32. Its cue hasn't changed, so `check` isn't sent again. A new device doesn't cut `poor` short.
- A check runs to its end even if a device leaves, unless another takes the sensor's or the feedback seat.
- A stall doesn't lengthen a check. Overdue pings are sent at once and timed from then, or never if the check is over, so a stall can make a good link seem `lossy`.
- A pong that arrived before its ping was sent isn't a reply.
- Half of `--tolerance` is rounded down to a microsecond.

### Results
- A pair's delay isn't reported until it's answered, so that the operator can't give it away.
- The `error_ms` of a touch that's in the window, but was held too long, is how long past its target it was held.
- A reader that never reads doesn't end the relay, and there's no limit on the lines that wait for it.
- If the `--results` file ends partway through a line, the next one starts on a line of its own.
- If that file is replaced or removed just as a line is written, the line is written again, unless the new file ends with it.
- The relay takes that file's `flock` for each line, so several relays can share one. A lock that another program holds is like a slow reader, and at the start it's a bad option after five seconds.
- Once a line is lost, nothing more is written, so the sessions that it stops get no `abandoned` report.
