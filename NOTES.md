# Notes

## Open questions
None.

## Rules that must always hold
1. I get the enabled choice whose dot I follow, even if I'm a little behind it and the tracker is noisy. If my eyes jump with it to a new orbit, that can take longer, and if it keeps jumping or scrolls, I may not get it (README.md).
2. It doesn't matter where the tracker thinks I am, or what units it uses: shifting or uniformly scaling all my positions gives the same choice.
3. If I keep still, nothing is selected.
4. If it's nearly a tie between two choices, neither is selected. The limits on that are for opposite dots (below) and for equal turns between close dots (README.md).
5. Nothing that I did before a selection counts toward the next one.
6. No two dots move so alike that following one could be taken for following the other.
7. Once I have plainly been following another dot for a second, I don't get the one that I left while I stay with the new one, however close the orbits are. Changing to a third dot starts that second again, and the first may fire within it (README.md).
8. I never get a choice that's removed or disabled, or one that has been enabled on the menu for less than a window plus the hold. One that has turned around counts as new.
9. While my choice stays enabled, changes to the others never alter its dot, its confidence or when I get it, unless another is selected first.
10. A dot never goes against the direction that its choice asks for.
11. Looking from button to button selects nothing, within the limits that README.md gives.
12. Within those limits, neither a changing lag nor a change of dot gets me a choice that I never followed.
13. Keeping exactly still cancels a choice that I had nearly selected.

## Other rules
- A pause of more than 500 ms in the samples discards the evidence, and confidence shows as 0. A shorter one, such as a blink, doesn't, and counts as at most 100 ms of following.
- A choice that was nearly selected can still fire just after the input stops, but never after 400 ms if it's exactly still. Speeds below 60 degrees a second are refused, since noise would hide a stop for too long.
- A sample with the same time as the one before it is ignored.
- Confidence stays at 0 until there's a full window of input. It grows only for the clear leader, while the newest input keeps pace with its dot. It fades twice as fast once the choice stops leading, or the input has been far from the rest of the window for over 100 ms, or exactly still for 400 ms apart from strays. Every choice's is 0 after a selection.
- A choice doesn't lead while the input is more like a point between the next slower and next faster dots than like its own dot. That's a near tie between those two.
- If `max_lag` covers more than 75 degrees at the fastest speed, a choice doesn't lead while every part of the window that keeps pace with it is within that lag of one other dot, give or take 20 degrees. The window is then long enough for a dot to gain 87 degrees more than that lag on one at the next speed.
- A choice doesn't lead while the last second of input plainly follows another dot better than its own. "Plainly" means that the other dot, at any lag up to `max_lag`, leaves under a quarter as much of that second's motion unexplained. It takes about half a second of samples to tell. The choice's own dot may also be matched at the lag that the whole window shows, so being always a little late or early isn't taken for a change.
- That rule can delay a follower whose circles are flattened, or whose pace swings, since a second of their input can be more like a faster or a slower dot.
- A choice doesn't lead while some moment cuts the window into two runs that, taken together, are more like other dots than like its own. That can delay the second dot a little after a change, and a follower whose lag swings.
- A sample far from the rest of the window is left out of the match. If the newest samples are like that when the input is judged, the time that they cover isn't gained. While over a third of the window is like that, no choice leads.
- "Distinct" means a distinct combination of speed, direction and starting angle. Up to four choices share a speed, two each way and on opposite sides of their circles. No two share a starting angle.
- A negative factor isn't a uniform scaling. It turns the input by half a turn, so it can select the opposite dot.
- Following a dot all over again is fresh evidence, with no need to look away, so a choice repeats like a key that's held down.
- Input that's nearly halfway between two opposite dots isn't a tie, and may select the nearer one. Their motions cancel, so it traces a small copy of that dot's path.
- There's no limit on the room, and having no choices is allowed. The motions and the window depend on the room and the options alone.
- New choices that ask for a direction take free motions first, in the list's order, and then the other new ones do. Starting choices count as new, and so does one that asks to turn around. Each takes the motion that has been free the longest, among those that suit it.
- Motions that were never used come first, by number. Those that one change frees are tied, and go by the lowest number, but two changes aren't tied even with no sample between them.
- A selector never adds room by itself, even if that would let a list's directions fit.
- A disabled choice takes up room, and needs its own id and a good orbit. It can ask for a direction like any other.
- If a list has several faults, the reason is its first repeated id or bad orbit, then the room, and then the first choice that's left with no motion going its way.
- A sample that's refused or ignored doesn't start the wait of a choice that's new or enabled again.
- A reset keeps the order in which free motions are given out.
- If `max_lag` covers more than 120 degrees at the fastest speed, no two dots share both a speed and a direction, so room for more than four choices takes longer.
- "Clockwise" is for a display whose y axis points down, and angles start from its positive x axis.
