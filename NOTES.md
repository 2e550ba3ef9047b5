# Notes

## Open questions
None.

## Rules that must always hold
README.md gives the limits on rules 1, 3, 4, 6 and 7.

1. I get the enabled choice whose dot I follow, even if I'm a little behind it and the tracker is noisy.
2. It doesn't matter where the tracker thinks I am, or what units it uses: shifting or uniformly scaling all my positions gives the same choice.
3. If I keep still, nothing is selected. Keeping exactly still cancels a choice that I had nearly selected.
4. If it's nearly a tie between two choices, neither is selected.
5. Nothing that I did before a selection counts toward the next one.
6. I never get a choice whose dot I didn't follow. No two dots move so alike that following one could be taken for following the other, and I don't get a choice by looking from button to button, by changing my lag or by switching between two other dots.
7. Once I have plainly been following another dot for a second, I don't get the one that I left while I stay with the new one, however close the orbits are.
8. I never get a choice that's removed or disabled, or one that has been enabled on the menu for less than a window plus the hold. One that has turned around counts as new.
9. While my choice stays enabled, changes to the others never alter its dot, its confidence or when I get it, unless another is selected first.
10. A dot never goes against the direction that its choice asks for.

## Other rules

### Judging the input
- Confidence stays at 0 until there's a full window of input, and then grows only while the newest input keeps pace with the leader's dot.
- A sample far from the rest of the window is a stray, and is left out of the match. If the newest samples are strays when the input is judged, the time that they cover isn't gained. While over a third of the window is strays, no choice leads.
- The choice with the best score doesn't lead while other dots could explain the input, in any of these ways:
  - The input is more like a point between the next slower and the next faster dots.
  - `max_lag` is long, and every part of the window that keeps pace with the choice is within that lag of one other dot, give or take 20 degrees.
  - Another dot, at some lag up to `max_lag`, leaves under a quarter as much of the last second's motion unexplained. That takes about half a second of samples to tell. The choice's own dot may also be matched at the lag that the whole window shows, so being always a little late or early isn't taken for a switch.
  - Some moment cuts the window into two runs that, taken together, are more like other dots.
- The last two of those can delay a follower whose circles are flattened or whose pace or lag swings, and the second dot after a switch.

### Motions
- "Distinct" means a distinct combination of speed, direction and starting angle. Up to four choices share a speed, two each way and on opposite sides of their circles. If `max_lag` covers more than 120 degrees at the fastest speed, only two do, one each way, so room for more than four choices takes longer.
- Angles start from the display's positive x axis.
- The motions and the window depend on the room and the options alone. With a long `max_lag`, the window is long enough for dots at neighboring speeds to separate by 87 degrees more than that lag covers.
- Starting choices count as new. Motions that were never used are given out first, by number. Those that one change frees are tied, and go by the lowest number, but two changes aren't tied even with no sample between them.

### Lists
- There's no limit on the room, and having no choices is allowed.
- A disabled choice needs its own id and a good orbit, like any other.
- If a list has several faults, the reason is its first repeated id or bad orbit, then the room, and then the first choice that's left with no motion going its way.
