# Notes

## Open questions
- **Should a second change of dots keep the first dot out too?** A second of input with a change in it may follow no one dot plainly. So a person who leaves a dot, follows another, and within 2 s changes to a third can still get the first, which rule 7 doesn't foresee. With exact input on a shared orbit, it fired over 1.2 s after they left it in 28 of 8,000 such visits, at most a second after the last change. It's left so, to keep to one simple rule. Comparing the last half second as well stopped 27 of the 28, but delayed some followers whose circles are flattened.

## Rules that must always hold
1. I get the choice whose dot I follow, even if I'm a little behind it and the tracker is noisy.
2. It doesn't matter where the tracker thinks I am, or what units it uses: shifting or uniformly scaling all my positions gives the same choice.
3. If I keep still, nothing is selected.
4. If it's nearly a tie between two choices, neither is selected. The limits on that are for opposite dots (below) and for equal turns between close dots (README.md).
5. Nothing that I did before a selection counts toward the next one.
6. No two dots move so alike that following one could be taken for following the other.
7. Once I have plainly been following another dot for a second, I don't get the one that I left, however close the orbits are.

## Other rules
- A pause of more than 500 ms in the samples discards the evidence, and confidence shows as 0. A shorter one, such as a blink, doesn't, and counts as at most 100 ms of following.
- A choice that was nearly selected can still fire just after the input stops, but never after 400 ms if it's exactly still. Speeds below 60 degrees a second are refused, since noise would hide a stop for too long.
- A sample with the same time as the one before it is ignored.
- Confidence stays at 0 until there's a full window of input. It grows only for the clear leader, while the newest input keeps pace with its dot. It fades twice as fast once the choice stops leading, or the input has been far from the rest of the window for over 100 ms, and every choice's is 0 after a selection.
- A choice doesn't lead while the input is more like a point between the next slower and next faster dots than like its own dot. That's a near tie between those two.
- A choice doesn't lead while the last second of input plainly follows another dot better than its own. "Plainly" means that the other dot, at any lag up to `max_lag`, leaves under a quarter as much of that second's motion unexplained. It takes about half a second of samples to tell. The choice's own dot may also be matched at the lag that the whole window shows, so being always a little late or early isn't taken for a change.
- That rule can delay a follower whose circles are flattened, or whose pace swings, since a second of their input can be more like a faster or a slower dot.
- A sample far from the rest of the window is left out of the match. While over a third of the window is like that, no choice leads.
- "Distinct" means a distinct combination of speed, direction and starting angle. Up to four choices share a speed, two each way and on opposite sides of their circles. No two share a starting angle.
- A negative factor isn't a uniform scaling. It turns the input by half a turn, so it can select the opposite dot.
- Following a dot all over again is fresh evidence, with no need to look away, so a choice repeats like a key that's held down.
- Input that's nearly halfway between two opposite dots isn't a tie, and may select the nearer one. Their motions cancel, so it traces a small copy of that dot's path.
- There's no limit on the number of choices, and having none is allowed. A choice's motion depends on its place in the list, the number of choices and the options.
- If `max_lag` covers more than 120 degrees at the fastest speed, no two dots share both a speed and a direction, so more than four choices take longer.
- "Clockwise" is for a display whose y axis points down, and angles start from its positive x axis.
