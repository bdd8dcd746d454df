# Reviews

## 2027-01-08, at eb9beba
No bug was found beyond the gaps that README.md and NOTES.md already name. Those that could hurt a study are listed below. **The first goes against SPEC.md as it's written,** and the third against the ticket.

### What was tried
All of it was on the built program, over loopback.
- The ticket's seven cases, touches that were swapped, copied or lost, the wrap of their numbers, and devices that leave during a pair.
- 64 sessions at once, with and without `--max-link`, with lost confirmations, repeated answers, binary payloads, a stranger, and stalls of 30 and 700 ms. Each pair was either missed once or asked about and answered once. All 5,376 answered pairs had their delays, as timed at the devices. Every step, finding, threshold and total matched a separate calculation.
- Trials of 10,000 and 10,001 touches of about 512 bytes, a delay of 20 s, odd options, and a port that's in use.
- Results sent to a paused terminal, a full pipe and a full socket, with and without SIGTERM, and to a closed descriptor, a full disk and a file at its size limit. No line was doubled, or lost without a warning.

### For the owner to decide
The worst is first. Options are the defaults unless given, and all three devices join at 0 ms and every second. Pair 1 has 400 ms of delay, in trial 1 with `--seed 2` and in trial 2 with `--seed 1`.

1. **The cues can show which trial is delayed.** SPEC.md and rules 1 and 13 in NOTES.md say that they never do, while README.md allows it under "Limits".
   - Input: touches at 800 and 3000 ms. The feedback link is down from 200 to 700 ms after each, so both trials are treated alike.
   - By the spec, the button gets the same cues for both seeds. It did before pairs were stopped (8754ac5).
   - With seed 2 it now gets `ready 2` at 1205 ms. With seed 1 it gets `rest 1 1` and `trial 1 2`, and then `ready 2` at 3405. So the trial that's cut short is the delayed one, and the repeat has the same order.
   - A device can also bring this about on purpose, and could before stops too. In each pair's first try, it sends `got N` 4 ms after trial 1's touch, without waiting for it, and answers 1 if the pair is repeated and otherwise 2. With delays of 10 to 40 ms and a tolerance of 8 ms, that got 40 of 40 right from the cues alone.
   - Is that acceptable? If so, those rules should say it.
2. **A pair counts although the volunteer's last taps gave no feedback.** With seed 2, send touches at 800 and 3000 ms, two of 600 bytes at 3300 and 3600, which the relay ignores as if they were lost, and then `answer 1 2`. Two of trial 2's three taps weren't felt, yet the answer counts, as wrong. It's pair 2, which lost nothing, that's stopped as `out_of_sequence`.
3. **A pair that has lost a device still plays its second trial.** Touch at 800 ms, and have the sensor join another session at 1300. Nothing can now make the pair count, and the ticket says to stop it as early as can be. The button gets `rest 1 1` at 2609 and `trial 1 2` at 2909, and `wait` only at 4409. The second trial also begins if the feedback device leaves, with `--max-link 50ms`.
4. **Five seconds of silence after `done` starts the volunteer again.** Finish a session, silence its devices for 5.5 s, and let them go on joining. A whole new session is played, and the results have two `finished` lines under one name.
5. **A miss's reason can tell the operator the order, and hide a slow link.** Confirm every touch after 6 ms. With seed 1 every repeat is `off_target`, with its `error_ms`. With seed 2 every repeat is `unconfirmed`, although each touch was confirmed, so the operator never sees the sign for which README.md advises `--max-link`. This is the second open question in NOTES.md.
6. **A stranger can answer for a button that's silent.** The button joins only at 0 ms, and pair 1 is played. At 5300 ms another address sends `join ann button` and `answer 1 2`. That answer counts, and nothing in the results shows that the button changed.

Also seen, and not counted as bugs:
- SIGHUP, as from a closed terminal, ends the relay with no `abandoned` lines. SIGINT and SIGTERM write them.
- One swap can cost two repeats. Touches 1, 3 and 2 stop pair 1, and touch 4 then stops pair 2.
