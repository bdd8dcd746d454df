# Reviews

## 2027-01-08, at eb9beba
No bug was found beyond the gaps that README.md and NOTES.md already name. Those that could hurt a study are listed below. **The first goes against SPEC.md as it's written,** and the third against the ticket.

### What was tried
All of it was on the built program, over loopback.
- The ticket's seven cases, touches that were swapped, copied or lost, the wrap of their numbers, and devices that leave during a pair.
- 64 sessions at once, with and without `--max-link`, with lost confirmations, repeated answers, binary payloads, a stranger, and stalls of 30 and 700 ms. Each pair was either missed once or asked about and answered once. All 5,376 answered pairs had their delays, as timed at the devices. Every step, finding, threshold and total matched a separate calculation.
- Trials of 10,000 and 10,001 touches of about 512 bytes, a delay of 20 s, odd options, and a port that's in use.
- Results sent to a paused terminal, a full pipe and a full socket, with and without SIGTERM, and to a closed descriptor, a full disk and a file at its size limit. No line was doubled, or lost without a warning.

### For the owner to decide
The worst is first. Options are the defaults unless given, and all three devices join at 0 ms and every second. Pair 1 has 400 ms of delay, in trial 1 with `--seed 2` and in trial 2 with `--seed 1`.

1. **The cues can show which trial is delayed.** SPEC.md and rules 1 and 13 in NOTES.md say that they never do, while README.md allows it under "Limits".
   - Input: touches at 800 and 3000 ms. The feedback link is down from 200 to 700 ms after each, so both trials are treated alike.
   - By the spec, the button gets the same cues for both seeds. It did before pairs were stopped (8754ac5).
   - With seed 2 it now gets `ready 2` at 1205 ms. With seed 1 it gets `rest 1 1` and `trial 1 2`, and then `ready 2` at 3405. So the trial that's cut short is the delayed one, and the repeat has the same order.
   - A device can also bring this about on purpose, and could before stops too. In each pair's first try, it sends `got N` 4 ms after trial 1's touch, without waiting for it, and answers 1 if the pair is repeated and otherwise 2. With delays of 10 to 40 ms and a tolerance of 8 ms, that got 40 of 40 right from the cues alone.
   - Is that acceptable? If so, those rules should say it.
2. **A pair counts although the volunteer's last taps gave no feedback.** With seed 2, send touches at 800 and 3000 ms, two of 600 bytes at 3300 and 3600, which the relay ignores as if they were lost, and then `answer 1 2`. Two of trial 2's three taps weren't felt, yet the answer counts, as wrong. It's pair 2, which lost nothing, that's stopped as `out_of_sequence`.
3. **A pair that has lost a device still plays its second trial.** Touch at 800 ms, and have the sensor join another session at 1300. Nothing can now make the pair count, and the ticket says to stop it as early as can be. The button gets `rest 1 1` at 2609 and `trial 1 2` at 2909, and `wait` only at 4409. The second trial also begins if the feedback device leaves, with `--max-link 50ms`.
4. **Five seconds of silence after `done` starts the volunteer again.** Finish a session, silence its devices for 5.5 s, and let them go on joining. A whole new session is played, and the results have two `finished` lines under one name.
5. **A miss's reason can tell the operator the order, and hide a slow link.** Confirm every touch after 6 ms. With seed 1 every repeat is `off_target`, with its `error_ms`. With seed 2 every repeat is `unconfirmed`, although each touch was confirmed, so the operator never sees the sign for which README.md advises `--max-link`. This is the second open question in NOTES.md.
6. **A stranger can answer for a button that's silent.** The button joins only at 0 ms, and pair 1 is played. At 5300 ms another address sends `join ann button` and `answer 1 2`. That answer counts, and nothing in the results shows that the button changed.

Also seen, and not counted as bugs:
- SIGHUP, as from a closed terminal, ends the relay with no `abandoned` lines. SIGINT and SIGTERM write them.
- One swap can cost two repeats. Touches 1, 3 and 2 stop pair 1, and touch 4 then stops pair 2.

## 2027-01-08, at d46bba0
A second review of the same code, which looked where the first didn't. It found one small bug, and five more gaps that could hurt a study. The six above are still open.

### What was tried
All of it was on the built program, over loopback. It behaved as documented, except as listed below.
- Over 800 whole sessions of simulated volunteers with fresh seeds, with thresholds inside the limits, near them and beyond them. Some only guessed, or always answered 1. The delayed trial was picked fairly.
- Checks with one and two lost or late pongs, slow links, and pongs that were copied, early, stale, a stranger's or from the wrong seat. Answers and confirmations from the wrong seat.
- Breaks of 598 and 602 seconds, one bench moved between three volunteers and back, a stall of over 7 s under a stream of touches, and a kill and restart while busy.
- A reported seed replayed with other timings, `--max-link` and misses. It gave the same delays and threshold.
- Every time but `--tolerance` at 59 or 60 s, IPv6, `localhost`, datagrams of 0 and 65,507 bytes, odd names and spacing, and payloads that look like messages.
- Sensors that stream. 64 sessions at 250 Hz for two minutes had 6 misses and 1,466 answers, in about 5 MB. At 1 kHz they take a whole core, and four pairs in five are reported missed.

### The bug
**Thresholds near `--max-delay` come out too low, with no warning.**
- Input: the default options, and 128 sessions of the tests' typical volunteer with a threshold of 300 ms. At a delay of d ms, that volunteer is right with a chance of 0.5 + 0.49 × (1 − 0.5^((d/300)²)).
- The right answer is thresholds that center on 300 ms, which is within the limits. README.md says, "With the defaults, simulated volunteers' thresholds are unbiased."
- The program reported 87 thresholds, with **a median of about 250 ms,** and none over 331. The other sessions were `too_hard` (31) or `unsettled` (10). So averaging more sessions doesn't remove the error.
- For comparison, the median was 59 ms for a volunteer of 60, 184 for one of 200, and 285 for the one of 300 with `--max-delay 1500ms`.
- No proved rule is broken. What fails is README.md's promise, which the tests try only up to 150 ms.

### For the owner to decide
The worst is first.

1. **Lag on the sensor's link after a check gives wrong results, with no miss or warning.** README.md names this under "Limits". Both inputs use `--seed 1 --pairs 20 --max-delay 100ms --trial-time 150ms --gap 50ms --max-link 50ms`.
   - The sensor's link takes 2 ms each way during the check, and 80 ms from `ready 1` on. The volunteer is right just if the trials differ by over 30 ms. There's no second check, and `total_ms` is 36.9, while the lag from tap to feedback was 115.5 ms.
   - After a clean check, each touch takes a random 0 to 60 ms to reach the relay. The volunteer always picks the trial that really lagged more. Eight of the 40 answers count as wrong, and a threshold of 14.9 ms is reported. On a steady link, that volunteer gets `too_easy`.
2. **Results can be lost while the volunteer is told `done`.** README.md counts a line as written once the system accepts it, but rule 10 suggests more. In both cases the relay that ran the session gave no warning, and exited with 0.
   - Start it with `> results.jsonl`, as README.md shows. After 8 of 40 answers, save that file with a tool that replaces it, such as `sed -i`. The other 32 answers and the finding never reach the file.
   - Or run that same command again by mistake. The second relay exits since the port is in use, but the shell has emptied the file. The seed and the first 8 answers are gone, and the file then starts with 1,004 zero bytes, which aren't JSON. With `>>`, a second start loses nothing.
3. **A question is asked about a pair whose trials the button never showed.** The sensor sends a touch every 100 ms, and the button's link is down for 12 s from just after `ready 1`. The next cue that it gets is `ask 1`. The volunteer can only guess which trial was which, yet the answer counts, and the results show nothing amiss.
4. **A stall of 25 ms shows the order in the cues.** Pause the relay for that long around a touch at 800 ms. With seed 1 the button gets `ready 2` at 1208 ms, and with seed 2 it gets `rest 1 1` and `trial 1 2`. This is the reverse of the first review's first gap, since here it's the undelayed trial that's cut short. README.md names it.
5. **Abandoned sessions can lock out every new volunteer for ten minutes.** Give 64 sessions a few answers each, and switch their devices off. A new session is `refused full` after 10 s and after 590 s, and is let in after 602.

Also seen, and not counted as bugs:
- A sensor that sends `touch 1`, starts again at its old address and sends `touch 1` again has that tap dropped as a copy. The pair is still asked about, and not repeated.
- If SIGTERM comes along with the last answer, the finding is written, but the button stays at `ask`.
