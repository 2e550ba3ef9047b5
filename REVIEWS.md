# Reviews
Each review describes the code at its own commit. Bugs 1 to 4 have since been fixed, and so has moving off after an exact stop.

## 2027-01-09, at 00147f3
I tried the package through callers that aren't committed. All people are simulated. Below, `menu(n)` is `Selector.new` with the ids "0" to "n-1" and a radius of 1, and "hand" is README.md's `Options { slowest: 90, fastest: 180, max_lag: 700ms }`.

These showed nothing wrong:
- 18,000 random lists against a model written from the ticket, with room for up to 29, generated options, and disabled and turning choices. The motions, the refusals and the way that each dot is drawn all agreed.
- Input halfway between two dots, or split 55 to 45, under the default and the hand options, with up to 24 choices. Opposite dots are the exception, below.
- Circles flattened to 0.43, and followers who start late, rest, jump or scroll. None got a wrong choice.
- 200 choices, 1,000 samples a second, a change of 200,000 choices, and times at both ends of a Duration. None was slow or panicked.
- README.md's three programs, through `stet add`. The benchmark matched README.md as far as I ran it, which was into the single moves.

### Bug 1: a follower whose lag changes, within `max_lag`, gets another choice
Samples come every 20 ms from time 0, with no noise, and each is exactly where the one followed dot was `lag` earlier. The lag changes evenly from time 0, and then stays.

| Selector | Follows | Lag | First selection |
|-|-|-|-|
| `menu(8)`, hand | "7" | 0 to 700 ms over 6 s | **"2"** at 6.12 s |
| `menu(8)`, `Options { max_lag: 600ms }` | "2" | 600 to 100 ms over 4.5 s | **"7"** at 4.78 s |
| `menu(12)`, `Options { max_lag: 1s }` | "5" | 100 to 500 ms over 7 s | **"10"** at 7.48 s |

The right answer is the followed choice, or nothing yet. SPEC.md allows for lag, README.md says that `max_lag` is how far the input may trail and to set it generously, and rule 6 in NOTES.md says that following one dot can't be taken for following another. Nothing says that the lag has to be steady.

Over every choice and 60 starting times, the rows went wrong in 40 of 480, 62 of 480 and 88 of 720 runs. With 12 choices, `max_lag: 1s` and a person who catches up from 700 to 100 ms over 7 s, it was 372 of 720. I saw none with the default options and lag within 250 ms, or with up to 4 choices.

### Bug 2: a hand that changes dots can get a third, which it never followed
Use `menu(12)` with the hand options, and one center for all. README.md says that a hand which circles in one place acts like that with any layout. The input is 100 ms behind.
- With no noise, at 25 samples a second from time 0, follow "2" until 8 s and then "0", with every y multiplied by 0.8. **"7"** is selected at 12.76 s. Without the flattening, it's "0" at 15.84 s.
- With round circles, at 30 samples a second, follow "10" from 25 s and "8" from 31.9 s, through `with_noise(inputs, 0.2, 2)` of tests/visitor.tests. **"3"** is selected at 36.2 s. Of 100 seeds, 18 selected a third dot.

The right answer is the second dot, by rule 1 in NOTES.md. README.md warns that the first may still fire, but says "never a third however close they are", for up to 12 choices.

It's rare over all changes: at most 3 in 600 between dots that go the same way, with noise of 0.2 to 0.5 radii, and 8 to 24 choices. I saw none with the default options.

### For the owner to decide
README.md or NOTES.md names each of these gaps, or one like it, and each could hurt a user.
- **A near tie between opposite dots selects one.** With `menu(8)`, a point 50.1% of the way from dot "4" to dot "0" selects "0" at 2.32 s. SPEC.md says that a near tie selects nothing.
- **Equal turns on a shared orbit can select.** With `menu(8)` and turns of 800 ms, 6 of the 28 pairs selected one of the two within 12 s.
- **Input that's too late or too early gets the opposite dot.** With `menu(8)`, following "1" from 500 ms behind selects "5". So does being 250 ms ahead, or just 130 ms ahead with `max_lag: 400ms`. README.md doesn't mention being ahead.
- **Keeping still can select, if the tracker smooths its noise heavily,** despite rule 3. With `menu(8)` at 60 Hz, noise that went twice through `p = 0.9 * p + 0.1 * sample` selected 3 times in 3 hours, and 29 times with 0.95 and 0.05. Noise that wasn't smoothed never did.
- **A dot that was left can fire long after,** on a shared orbit with noise of 0.2 radii: up to 9.2 s in the benchmark. About three quarters of those who stop on the slowest dot, while its confidence grows, still get it.
- **A direction can be refused though the menu fits its room.** `Selector.new` refuses a lone choice that asks for counterclockwise, and two that ask for clockwise. After `Selector.new` with two choices, neither can turn around alone. This is the open question in NOTES.md.

## 2027-01-09, at 20db60c
This looks where the review above didn't: at layouts, unequal radii and the ways that trackers deliver samples. The callers aren't committed, all people are simulated, and `menu(n)` and "hand" are as above. The bugs' numbers carry on from there.

These showed nothing wrong:
- 40,000 changes of dot with exact input, between orbits with different radii or centers, with a different lag on each dot, or with a blink at 10 samples a second. None got a third dot, or the first over 1.2 s late.
- 6,000 noisy followers under generated options, with `max_lag` up to 2 s and `min_score` down to 0.5. All got their choice, and no other.
- Followers with uneven sample times, samples in bursts, repeated readings, a blink every 2 s, a far reading during blinks, or x squeezed by up to half, as in a wide screen's 0 to 1 coordinates.
- Whole pixels divided by 1,920. That changed no choice in 6,000 runs, though it moved a selection's time in 6, all with orbits of 1 or 2 pixels.
- Keeping still behind a tracker that gives whole pixels, and looking at random among buttons in a row.

### Bug 3: looking at each button of a round menu in turn selects one
Use the default options and eight choices, "0" to "7", with a radius of 1. Choice `i` has its center at 10 × (cos 45i°, sin 45i°). Samples come every 20 ms from time 0. They're exactly at the center of "0" for 300 ms, then at that of "1" for 300 ms, and so on, once around. The eyes only rest and jump, and never follow a dot.

The right answer is nothing. SPEC.md chooses the control whose marker a person is following, and README.md says that looking around selects nothing with the default options. It gives no warning about a layout.

**"0"** is selected at 2.32 s, while the person is looking at "7".

It doesn't take an even pace. These have 60 samples a second, noise of 0.3 radii and random starting times.

| The person | Selected something |
|-|-|
| Looks at the middle of that ring for 3 s, and then once around it, for 200 to 400 ms a button | 422 of 1,000 |
| Looks twice around it, at that pace | 725 of 1,000 |
| The same, with `min_score: 0.95` | 425 of 1,000 |
| The same, with `hold: 1.5s` in its place | 392 of 1,000 |
| Looks clockwise around two rows of three buttons, 10 radii apart, for 4 s, at 210 to 390 ms a button | 76 of 200 |
| Keeps going to either neighbor at random in a ring of six, at 150 to 600 ms a button | 19 times in an hour |

I saw none in a grid that's read row by row. At 200 to 400 ms a button, I saw none in a ring of 10 or 12, or with the hand options.

### Bug 4: a follower never gets their choice if stray readings come at a regular interval
Use `menu(8)`, and follow "5" exactly, 100 ms behind, for 60 s from time 0. Replace every nth sample, starting with the first, by the point (-40, 0).

| Samples a second | n | Selection | With those samples left out | With as many strays at random, the slowest of 50 |
|-|-|-|-|-|
| 100 | 4 | **none** | "5" at 2.33 s | 3.12 s |
| 250 | 10 | **none** | "5" at 2.32 s | 2.52 s |
| 1,000 | 40 | **none** | "5" at 2.32 s | 2.44 s |

The right answer is "5", by rule 1 in NOTES.md, which only gives up when over a third of the window is strays. README.md says that a follower gets their choice despite stray readings. The first row is the test "nor do they when they're a quarter of the input", in tests/following.tests, at 100 samples a second in place of 60. With that test's noise, the confidence stays at 0 for the whole minute.

It also happened with every 4th sample at 90 a second, every 5th at 120 and every 8th at 200. Each time, it was for just one of the n samples that the strays could start on.

### For the owner to decide
- **Halfway between two dots selects the one with the larger orbit.** With 8 choices, 10 apart, where "1" has a radius of 2 and the rest 1, a point exactly halfway between dots "0" and "1" selects "1" at 2.32 s. The larger won in 32 of the 56 pairs, and in all of them with a radius of 3. Its motion is most of the input's, so that may be fair. But README.md says that halfway selects neither, and rule 4 doesn't list this limit.
- **In a big room, stopping doesn't cancel, and moving off can finish the selection.** With `menu(24)` and the hand options, at 50 samples a second, follow "0" from 100 ms behind until 20.3 s, and keep exactly still for 2 s. Its confidence is still 0.97. Then move in a straight line toward (1, -1) at 1 radius a second, and "0" is selected at 22.84 s. NOTES.md only warns of firing just after a stop. It's rare: 10 of 441 after a rest of 1 s, 3 after 2 s, and none with the default options.
- **A tremor can select at README.md's lowest rate.** With `menu(8)` at 10 samples a second, an oval tremor in one place selected within 20 s at most frequencies from 9.1 to 10.9 Hz. Sampled so slowly, it looks like an orbit. At 15, 30 and 60 samples a second, none from 3 to 13.9 Hz did, so README.md could ask for more than 10.
