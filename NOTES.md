# Notes

## Open questions about the spec
- **What is repeated after a miss?** The spec says the trial. The relay repeats its whole pair, with the same delays in the same order, and asks nothing about the pair that missed. Repeating one trial would single it out, and drawing a new order would make the sequence depend on the network. The cost is that a volunteer feels that pair twice before answering.
- **Between which points is a delay measured?** The devices share no clock, so it runs from when a touch reaches the relay's machine to when the feedback device's confirmation does. Time spent on the sensor's link, or inside either device, isn't seen, so the threshold is of *added* delay.
- **Which threshold?** The delay at which three answers in four are right, which is halfway between guessing and certainty.
- **Who may dial in?** The spec has no sign-in, so anyone who can reach the port may take a free seat. The relay belongs on the bench's own network.

## Rules that must always hold
1. Nothing in the packets tells a device, or the volunteer, which trial was delayed.
2. A trial whose measured delay missed its target is repeated, and never moves a staircase.
3. The same seed and answers always give the same sequence of delays.
4. No delay is ever set outside the limits that the operator chose.
5. A right answer shortens the delay and a wrong one lengthens it, and each answer counts once, for the pair that it was about.
6. A threshold is reported only if the answers show one.
7. No device can feed, answer or disturb a session in which it has no seat.
